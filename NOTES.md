# Notes

## Open questions about the spec
1. **Which false-accept probability is meant?** It's taken as the population's: the chance that a unit picked at random is both out of tolerance and passed (JCGM 106's global consumer's risk). It isn't the chance that one passed unit is bad, which can be much higher.
2. **When is a target out of reach?** On paper, narrow enough limits meet any target. So each quantity also states its resolution, limits move in steps of that, and a quantity is unable to meet its target when even the narrowest limits miss it.
3. **What does the spread describe?** It's taken as the standard deviation of the units' true values, which are normal and centered in the tolerance. The measurement uncertainty isn't subtracted from it. For a population that's off center, the stated probability can be too low. One-sided tolerances aren't supported.
4. **Is the target for a quantity or for an instrument?** One target is given for the run, and each quantity has to meet it separately. An instrument's risk over all of its quantities can be higher.
5. **What do stations export?** The spec gives no format, so README.md defines one. It has no count of readings, so a file that's cut short at the end of a line can't be told from a whole one, and a failing reading could be lost that way. Can stations write a count, or an end mark?

## Rules that must always hold
1. Acceptance limits lie within the tolerance limits, and the lower never exceeds the upper.
2. The false-accept probability at the chosen limits is at most the target, or else the quantity is reported as unable to meet it.
3. A reading is marked pass only when it lies inside its acceptance limits.
4. Readings are parsed exactly from their decimal text, and are never rounded toward passing.
5. An instrument passes only when every quantity has been read, and every reading passes.
6. Drafts are written only into the folder that the module was handed.

## Other rules
- Limits include their ends. The guard band is the same on both sides, and is a whole number of steps of the resolution.
- A reading on a limit may have been rounded from half a step beyond it, and the probability counts that.
- The probability is rounded up to four significant digits, and to at least 1e-100 and at most 1, before it's compared with the target. A target is above 0 and below 1.
- Each reading is judged by itself, and never averaged. A quantity or an instrument has the worst verdict of its parts. A quantity with no readings is indeterminate.
- Numbers have a decimal point and may have an exponent. A limit, resolution, reading or target that's written with more than 100 digits on either side of the point, counting the exponent, is refused. An uncertainty or a spread is read as the nearest float, and is from 1e-100 to 1e100. A tolerance's lower limit is below its upper.
- Cells are trimmed, and blank rows and other columns are ignored. So are plain files and hidden folders among the exports.
- An export is refused whole for any bad number, repeated or unknown quantity, or row with the wrong number of cells. It's also refused if a file doesn't end with a line break or has a zero byte in it, since a reading may have been cut short or lost, or if a link leads out of the exports.
- A quoted cell may have a line break, unless that row's cells have enough commas in them to be another row. Then the export is refused, since stray quotes may have swallowed a reading.
- The draft for the export NAME is NAME.txt, and each run replaces it whole. A refused export, or one whose draft would be over 16 MiB, gets a draft that gives the reason and no verdict. If a draft can't be saved, the old one is removed, or else the error says that it's still there. The other exports go ahead. A draft whose export is gone is left alone.
- If the verdicts can't be printed, as after `| head`, every draft is still written, and the exit code is 2.
- The exports and the drafts folder can't be inside each other. A missing drafts folder is created as the program starts, even if the run is then refused.
