# Notes

## Open questions about the spec
None.

## Rules that must always hold
1. Acceptance limits lie within the tolerance limits, and the lower never exceeds the upper.
2. Every acceptance limit is a whole multiple of its quantity's resolution, counted from zero.
3. For the population that the draft describes, the false-accept probability at the chosen limits is at most the target. Or else no reading of that quantity passes, and it's reported as unable to meet the target, or as having too little history.
4. A reading is marked pass only when it lies inside its acceptance limits.
5. Readings are parsed exactly from their decimal text, and are never rounded toward passing.
6. An instrument passes only when every quantity has been read, and every reading passes.
7. An export gets a verdict only if its draft has a reading for each line of readings.csv, other than the header and blank rows, and exactly as many as any count that it states.
8. No draft has a verdict without a model, a serial and a date.
9. A draft's verdict comes from one export, as it stood at one moment.
10. A calibration's own readings never change its own acceptance limits, even if it's corrected during the run.
11. Drafts are written only into the folder that the module was handed.
12. Nothing among the exports or in the history is changed or removed. The owner accepts one exception, which is the empty folder that a refused `--drafts` can leave (see "Folders and drafts").
13. An earlier run never replaces a later run's draft.

## Other rules
These are the ones that neither SPEC.md nor README.md gives.

### The probability
- It's JCGM 106's global consumer's risk, for a unit that's picked at random. It isn't the chance that one passed unit is bad, which can be much higher.
- With a stated spread, it can be too low for a population that's off center. It can always be too low for a station that cuts digits off in place of rounding.
- One target covers the run, and each quantity meets it separately. An instrument's risk over all of its quantities can be higher.
- The probability is rounded up to four significant digits, and to at least 1e-100 and at most 1, before it's compared with the target.

### Limits and verdicts
- A tolerance's lower limit is below its upper, and one-sided tolerances aren't supported. Limits include their ends.
- If no multiple of the resolution is within tolerance, the draft says so in place of a probability. If the quantity has too little history as well, the draft says that instead.
- Acceptance limits are written with as many places as the resolution needs. Tolerance limits get the most that either of them or the resolution needs.
- Each reading is judged by itself, and never averaged. A quantity or an instrument has the worst verdict of its parts. A quantity with no readings is indeterminate.

### Reading an export
- Numbers have a decimal point and may have an exponent. A limit, resolution, reading or target that's written with more than 100 digits on either side of the point, counting the exponent, is refused. An uncertainty or a stated spread is read as the nearest float, and is from 1e-100 to 1e100.
- Blank rows and other columns are ignored, and so are plain files and hidden folders among the exports.
- Cells are trimmed of white space, which includes the separators U+001C to U+001F. Any other text, even a zero-width space, is kept. The date's form isn't checked.
- An export is refused whole for any bad number, repeated or unknown quantity, row with the wrong number of cells, or cell of over 131,072 characters. It's also refused if a file doesn't end with a line break or has a zero byte in it, since a reading may have been cut short or lost, or if a link leads out of the exports.
- A line break in a cell (LF, CR or CRLF) refuses the export even in a header, an unused column or a blank row. The reason names the file and the line where that row begins.
- The reason for a blank model, serial or date names that column.
- A `reading_count` that's blank, has anything but digits or is in two columns refuses the export, with `reading_count` in the reason. If it's too high or too low, the reason also has both numbers.
- A file of over 16 MiB refuses its export promptly and in little memory, whatever else is wrong with it. The reason names the file and has `16 MiB`.

### The history
- A quantity's values are chosen in this order. Take the past exports of the same model that have a reading for the same quantity, unit and tolerance limits, comparing trimmed text exactly as it was written, and limits by value. Leave out those with both the assessed export's serial and its date. Of those that share a serial and a date, keep the first by folder name. Take each one's first reading, and leave it out if it's too far outside the tolerance.
- So a second export with the same serial and date counts for a quantity that the first didn't read, but doesn't stand in for a value that's too far out. Folder names go by character code, so `B` is before `a`, and `10` before `9`. Dates aren't put in order, so a later calibration counts too.
- No measurement uncertainty is subtracted from a learned spread. If it's raised to half the resolution, that's the assessed quantity's, and the draft shows the raised spread. A stated spread is never raised, and a bad one refuses the export even if it isn't used.
- A blank `spread` with too few values isn't an error.
- A learned mean and spread are shown with two more places than the tolerance limits, rounded to nearest with halves away from zero. A mean that rounds to zero has no sign. The probability uses them unrounded.
- A past export that's left out is left out whole, so it doesn't hide a later one with its serial and date. It's reported once, as `history: NAME: reason`, and also as an export if the history is EXPORTS itself. The cap on drafts doesn't apply to a past export, and its links can't lead out of the history.

### Folders and drafts
- The drafts folder can't be inside the exports or the history, and neither of those can be inside it. Such a run is refused, and so is one whose history can't be listed. No draft is written, the exit code is 2, and the error has `history` if that's at fault.
- A missing drafts folder is created, even if it's then refused. So one among the exports or in the history is left there empty, and later runs report it as a bad export until someone removes it.
- The draft for the export NAME is NAME.txt, and each run replaces it whole. A refused export, or one whose draft would be over 16 MiB, gets a draft that gives the reason and no verdict. If a draft can't be saved, the old one is removed, or else the error says that it's still there. The other exports go ahead. A draft whose export is gone is left alone. A run that's killed leaves the old drafts of the exports that it hadn't reached, and may leave a hidden .tmp file.
- A draft shows line and paragraph separators as U+FFFD, as it does tabs and other control characters.
- If the verdicts can't be printed, as after `| head`, every draft is still written, and the exit code is 2.

### Changing exports and locking
- An export or a past export that changes while it's being read is refused, with `changed` in the reason, and isn't read again. It counts as a change if the folder or one of its three files is moved, replaced, rewritten or touched, even to the same contents, or if any file is added to the folder or removed from it.
- The exports are listed before the history is read, so one that arrives later is left for the next run. With `--history`, one that changes in any way between then and its turn is refused, with `changed` in the reason, since a correction can't be told from a new calibration. Without it, an export is assessed as it stands at its turn.
- An export that has been listed is gone if, before it's been read, its name comes to hold nothing or a plain file, or the whole exports folder is moved away. It's reported with `gone` in the reason and gets no verdict, no draft is written or changed for it, the others go ahead, and the exit code is 2. A folder that lacks a file, or a broken link, isn't gone, and is refused. A past export that's gone is left out and reported.
- A run waits for its drafts folder for as long as it takes, even behind one that's suspended. Only its options are checked first. If the folder is there but can't be locked, the run is refused, with exit code 2, and no draft is changed.
