# Notes

## Open questions about the spec
None.

## Rules that must always hold
1. Acceptance limits lie within the tolerance limits, and the lower never exceeds the upper.
2. For the population that the draft describes, the false-accept probability at the chosen limits is at most the target. Or else no reading of that quantity passes, and it's reported as unable to meet the target, or as having too little history.
3. A reading is marked pass only when it lies inside its acceptance limits.
4. Readings are parsed exactly from their decimal text, and are never rounded toward passing.
5. An instrument passes only when every quantity has been read, and every reading passes.
6. Drafts are written only into the folder that the module was handed.
7. The command never removes anything among the exports.
8. Each line of readings.csv, other than the header and blank rows, is a reading in the draft, or else the export is refused.
9. An export that states a count gets a verdict only if its draft has exactly that many readings.
10. No draft has a verdict without a model, a serial and a date.
11. A calibration's own readings never change its own acceptance limits, even if it's corrected during the run.
12. Nothing in the history is changed or removed. The owner accepts one exception: `--history past --drafts past/new` is refused, but leaves the empty folder past/new if it was missing. The command doesn't remove it, and later runs report it as a bad past export.
13. Every acceptance limit is a whole multiple of its quantity's resolution, counted from zero.
14. Where both tolerance limits are such multiples, rounding changes nothing in the quantity's verdicts or its part of the draft.
15. A draft's verdict comes from one export, as it stood at one moment.
16. An earlier run never replaces a later run's draft.

## Other rules
- The false-accept probability is the population's joint one: the chance that a unit picked at random is both out of tolerance and passed (JCGM 106's global consumer's risk). It isn't the chance that one passed unit is bad, which can be much higher.
- A stated spread is the standard deviation of the units' true values, which are normal and centered in the tolerance. No measurement uncertainty is subtracted from it, or from one that's learned from history. With a stated spread, the probability can be too low for a population that's off center. It can always be too low for a station that cuts digits off in place of rounding. One-sided tolerances aren't supported.
- One target covers the run, and each quantity meets it separately. An instrument's risk over all of its quantities can be higher.
- Each quantity has to state its resolution. It's unable to meet the target when even the narrowest limits, in steps of that, miss it.
- Limits include their ends. Acceptance limits start from the tolerance limits, each rounded inward to a multiple of the resolution, since rounding outward would break rule 1. They're then narrowed by one step on both sides at a time, so the two guard bands may differ, by less than a step.
- If no multiple of the resolution is within tolerance, the quantity is unable to meet any target, and the draft says why in place of a probability. If it has too little history as well, the draft says that instead.
- A reading between two steps is judged as written. So one that's between a rounded limit and the tolerance limit is indeterminate.
- Acceptance limits are written with as many places as the resolution needs. Tolerance limits get the most that either of them or the resolution needs.
- A reading on a limit may have been rounded from half a step beyond it, and the probability counts that.
- The probability is rounded up to four significant digits, and to at least 1e-100 and at most 1, before it's compared with the target. A target is above 0 and below 1.
- Each reading is judged by itself, and never averaged. A quantity or an instrument has the worst verdict of its parts. A quantity with no readings is indeterminate.
- Numbers have a decimal point and may have an exponent. A limit, resolution, reading or target that's written with more than 100 digits on either side of the point, counting the exponent, is refused. An uncertainty or a stated spread is read as the nearest float, and is from 1e-100 to 1e100. A tolerance's lower limit is below its upper.
- Cells are trimmed, and blank rows and other columns are ignored. So are plain files and hidden folders among the exports.
- An export is refused whole for any bad number, repeated or unknown quantity, row with the wrong number of cells, or cell of over 131,072 characters. It's also refused if a file doesn't end with a line break or has a zero byte in it, since a reading may have been cut short or lost, or if a link leads out of the exports.
- An export is refused if any cell of its files has a line break (LF, CR or CRLF), even in a header, an unused column or a blank row. The reason names the file and the line where that row begins.
- The reason for a blank model, serial or date names that column. Trimming removes only white space, which includes the separators U+001C to U+001F. Any other text, even a zero-width space, is kept. The date's form isn't checked.
- In a draft, each control character, such as a tab, and each direction mark or line or paragraph separator is shown as U+FFFD. The history compares the text as it was written.
- A `reading_count` that's blank, has anything but the digits 0 to 9, or is in two columns refuses the export, with `reading_count` in the reason. So does one that's too high or too low, and then the reason has both numbers.
- A file of over 16 MiB refuses its export promptly and in little memory, whatever else is wrong with it. The reason names the file and has `16 MiB`.
- An export or a past export that changes while it's being read is refused, with `changed` in the reason, and isn't read again. It counts as a change if the folder or one of its three files is moved, replaced, rewritten or touched, even to the same contents, or if any file is added to the folder or removed from it.
- The draft for the export NAME is NAME.txt, and each run replaces it whole. A refused export, or one whose draft would be over 16 MiB, gets a draft that gives the reason and no verdict. If a draft can't be saved, the old one is removed, or else the error says that it's still there. The other exports go ahead. A draft whose export is gone is left alone. A run that's killed leaves the old drafts of the exports that it hadn't reached, and may leave a hidden .tmp file.
- An export that has been listed is gone if, before it's been read, its name comes to hold nothing or a plain file, or the whole exports folder is moved away. It's reported with `gone` in the reason and gets no verdict, no draft is written or changed for it, the others go ahead, and the exit code is 2. A folder that lacks a file, or a broken link, isn't gone, and is refused. A past export that's gone is left out and reported.
- A run waits for its drafts folder for as long as it takes, even behind one that's suspended. Only its options are checked first. If the folder is there but can't be locked, the run is refused, with exit code 2, and no draft is changed.
- If the verdicts can't be printed, as after `| head`, every draft is still written, and the exit code is 2.
- The exports and the drafts folder can't be inside each other. A missing drafts folder is created, even if it's then refused. So `--drafts EXPORTS/new` leaves an empty folder, which later runs report as a bad export until someone removes it.
- With `--history`, a quantity's values are chosen in this order. Take the past exports of the same model that have a reading for the same quantity, unit and tolerance limits, comparing trimmed text exactly and limits by value. Leave out those with both the assessed export's serial and its date. Of those that share a serial and a date, keep the first by folder name. Take each one's first reading. Leave out a value that's further outside the tolerance than the tolerance is wide.
- So a second export with the same serial and date counts for a quantity that the first didn't read, but doesn't stand in for a value that's too far out. Folder names go by character code, so `B` is before `a`, and `10` before `9`. Dates aren't put in order, so a later calibration counts too.
- With 20 values or more, the population is normal, with their mean and sample standard deviation, and the stated spread isn't used, though a bad one still refuses the export. A learned spread under half the assessed quantity's resolution is raised to that, and the draft shows the raised one. With fewer values, the stated spread is used, centered, and is never raised.
- The exports are listed before the history is read, so one that arrives later is left for the next run. With `--history`, one that changes in any way between then and its turn is refused, with `changed` in the reason, since a correction can't be told from a new calibration. Without it, an export is assessed as it stands at its turn.
- A `spread` may be blank only with `--history`. If there are too few values as well, the quantity has no acceptance limits, and that isn't an error.
- A learned mean and spread are shown with two more places than the tolerance limits, rounded to nearest with halves away from zero. A mean that rounds to zero has no sign. The probability uses them unrounded.
- A past export that would be refused for its files is left out whole, so it doesn't hide a later one with its serial and date. It's reported once, as `history: NAME: reason`, and the run goes on and exits with 2. If the history is EXPORTS itself, it's also reported as an export. The cap on drafts doesn't apply to a past export, and its links can't lead out of the history.
- If the history can't be listed, or either it or the drafts folder is inside the other, no draft is written, the error has `history`, and the exit code is 2. A history with no exports is fine.
