# Notes

## Open questions about the spec
1. **Should an export be refused as soon as its draft is sure to be too large?** A file within 16 MiB is read and assessed whole, and can still be costly. One with 4 million readings takes about 23 s and up to 1.8 GB before its draft is refused. Each quantity takes about 1.3 ms, so a quantities.csv at the limit would take over 10 minutes.

## Rules that must always hold
1. Acceptance limits lie within the tolerance limits, and the lower never exceeds the upper.
2. The false-accept probability at the chosen limits is at most the target, or else the quantity is reported as unable to meet it.
3. A reading is marked pass only when it lies inside its acceptance limits.
4. Readings are parsed exactly from their decimal text, and are never rounded toward passing.
5. An instrument passes only when every quantity has been read, and every reading passes.
6. Drafts are written only into the folder that the module was handed.
7. The command never removes anything among the exports.
8. Each line of readings.csv, other than the header and blank rows, is a reading in the draft, or else the export is refused.
9. An export that states a count gets a verdict only if its draft has exactly that many readings.
10. No draft has a verdict without a model, a serial and a date.

## Other rules
- The false-accept probability is the population's joint one: the chance that a unit picked at random is both out of tolerance and passed (JCGM 106's global consumer's risk). It isn't the chance that one passed unit is bad, which can be much higher.
- The spread is the standard deviation of the units' true values, which are normal and centered in the tolerance. No measurement uncertainty is subtracted from it. The stated probability can be too low for a population that's off center, or a station that cuts digits off in place of rounding. One-sided tolerances aren't supported.
- One target covers the run, and each quantity meets it separately. An instrument's risk over all of its quantities can be higher.
- Each quantity has to state its resolution. It's unable to meet the target when even the narrowest limits, in steps of that, miss it.
- Limits include their ends. The guard band is the same on both sides, and is a whole number of steps of the resolution.
- A reading on a limit may have been rounded from half a step beyond it, and the probability counts that.
- The probability is rounded up to four significant digits, and to at least 1e-100 and at most 1, before it's compared with the target. A target is above 0 and below 1.
- Each reading is judged by itself, and never averaged. A quantity or an instrument has the worst verdict of its parts. A quantity with no readings is indeterminate.
- Numbers have a decimal point and may have an exponent. A limit, resolution, reading or target that's written with more than 100 digits on either side of the point, counting the exponent, is refused. An uncertainty or a spread is read as the nearest float, and is from 1e-100 to 1e100. A tolerance's lower limit is below its upper.
- Cells are trimmed, and blank rows and other columns are ignored. So are plain files and hidden folders among the exports.
- An export is refused whole for any bad number, repeated or unknown quantity, row with the wrong number of cells, or cell of over 131,072 characters. It's also refused if a file doesn't end with a line break or has a zero byte in it, since a reading may have been cut short or lost, or if a link leads out of the exports.
- An export is refused if any cell of its files has a line break (LF, CR or CRLF), even in a header, an unused column or a blank row. The reason names the file and the line where that row begins.
- The reason for a blank model, serial or date names that column. Trimming removes only white space, so any other text, even a zero-width character, is copied as written. The date's form isn't checked.
- A `reading_count` that's blank, has anything but the digits 0 to 9, or is in two columns refuses the export, with `reading_count` in the reason. So does one that's too high or too low, and then the reason has both numbers.
- A file of over 16 MiB refuses its export promptly and in little memory, whatever else is wrong with it. The reason names the file and has `16 MiB`.
- The draft for the export NAME is NAME.txt, and each run replaces it whole. A refused export, or one whose draft would be over 16 MiB, gets a draft that gives the reason and no verdict. If a draft can't be saved, the old one is removed, or else the error says that it's still there. The other exports go ahead. A draft whose export is gone is left alone. A run that's killed leaves the old drafts of the exports that it hadn't reached, and may leave a hidden .tmp file.
- If the verdicts can't be printed, as after `| head`, every draft is still written, and the exit code is 2.
- The exports and the drafts folder can't be inside each other. A missing drafts folder is created, even if it's then refused. So `--drafts EXPORTS/new` leaves an empty folder, which later runs report as a bad export until someone removes it.
