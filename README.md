# guardband

guardband is a command for a calibration lab. It reads the export folders that test stations leave behind, and writes a certificate draft for each instrument, with a verdict of pass, fail or indeterminate.

A reading just inside a tolerance can still come from an instrument that's really out of it. So the command accepts only readings within narrower limits, and the margin between those and the tolerance is the *guard band*. You give it a target for the *false-accept probability*, which is the chance that a unit is both out of tolerance and passed. It narrows each quantity's acceptance limits until that probability is at most your target.

## Running it
Build it with `stet build`, which needs Python 3.11 or later and a C compiler. That makes the program tmp/main and the folder tmp/main.foreign, which has to stay beside it. The command line is:

    tmp/main EXPORTS --drafts DIR --target P [--history DIR]

| Argument | What it is |
|-|-|
| `EXPORTS` | The folder that holds the exports, with one folder for each instrument. |
| `--drafts DIR` | The folder to write the drafts in. |
| `--target P` | The highest false-accept probability to allow, above 0 and below 1. |
| `--history DIR` | A folder of past exports, to learn each quantity's mean and spread from. |

From the top of the project, this runs it on the sample exports:

    $ tmp/main testdata/exports --drafts tmp/drafts --target 0.02
    dmm-1042: indeterminate
    gauge-7: fail
    resistor-88: pass

Here's part of the draft that it wrote in tmp/drafts/dmm-1042.txt:

    Quantity                    DC 10 V
      Unit                      V
      Standard uncertainty      0.0012
      Past spread               0.004
      Resolution                0.0001
      Tolerance limits          9.9950 to 10.0050
      Acceptance limits         9.9956 to 10.0044
      False-accept target       0.02
      False-accept probability  at most 0.01885
      Quantity verdict          indeterminate
      Reading 10.0012           pass
      Reading 10.0049           indeterminate

The command exits with 0 if every instrument passes, with 1 if any fails or is indeterminate, and with 2 if anything went wrong. An option that's given twice is refused, even with the same value, and no draft is changed.

## Verdicts and limits
A reading is **pass** inside the acceptance limits, **fail** outside the tolerance, and otherwise **indeterminate**. If even the narrowest limits miss the target, the draft says that the quantity is unable to meet it, and none of its readings pass.

Each acceptance limit is a whole multiple of the resolution, so the display can show it. The tolerance limits are rounded inward to such multiples, and then narrowed by one step on both sides at a time, so the two guard bands may differ by less than a step. With a resolution of 0.001, a tolerance of 9.9986 to 10.0014 starts from 9.999 to 10.001. A reading between two steps is judged as written, so under those limits 10.0004 passes, and 10.0012 is indeterminate. A tolerance that holds no multiple is unable to meet any target.

The probability is worked out for a normal population of units, which is centered in the tolerance unless it's learned from history. It allows for a reading on a limit having been rounded from half a step beyond it. NOTES.md lists its other assumptions.

**A spread that's far too large, or a history that's mostly out of tolerance, can remove the guard band,** since so few of that population's units would pass that the target is met without one.

## The exports
Each folder inside the one that you name is one instrument's export. It has three CSV files in UTF-8, each with a header row, and each of at most 16 MiB (16,777,216 bytes). A cell may be quoted, but can't have a line break in it. testdata/exports has samples.

| File | Columns | Rows |
|-|-|-|
| instrument.csv | `model`, `serial`, `date`, and optionally `reading_count` | one |
| quantities.csv | `quantity`, `unit`, `lower`, `upper`, `resolution`, `standard_uncertainty`, `spread` | one for each quantity |
| readings.csv | `quantity`, `reading` | one for each reading |

**Other files and folders inside an export are ignored, even a failing retest.**

`model`, `serial` and `date` are copied as written, except that a draft shows control characters and direction marks as U+FFFD (�), there and in any other text. If one is blank, the export is refused.

`lower` and `upper` are the tolerance limits, and `resolution` is the smallest step between two readings. `standard_uncertainty` is for k = 1. `spread` is the standard deviation of the units' true values, which are taken to be normal and centered in the tolerance. No uncertainty is subtracted from it, so if you give the spread of past readings instead, the stated probability can be too low. All are in the quantity's unit, and all are required, except that `spread` may be blank with `--history`.

`reading_count` is the number of readings in readings.csv, over all quantities, not counting the header or blank rows. Write it in the digits 0 to 9, with leading zeros if you like. If it's wrong, the export is refused.

**Have your stations write the count if they can.** Without it, a readings.csv that's cut short at the end of a line can't be told from a whole one, so a failing reading can be lost unnoticed, and the instrument can pass. The count doesn't cover quantities.csv: if a quantity's row is lost and it has no readings, nothing shows that.

## Learning from past calibrations
Instruments drift. With `--history DIR`, each quantity's mean and spread come from the past exports in DIR, which have the same form as above. DIR may be the exports folder itself, or hold none. It's only read, and it and the drafts folder can't be inside each other.

This uses the sample exports as their own history. They're too few to learn from, so the verdicts are the same, and each quantity's past calibrations are shown as `0, too few`:

    $ tmp/main testdata/exports --drafts tmp/drafts --target 0.02 --history testdata/exports
    dmm-1042: indeterminate
    gauge-7: fail
    resistor-88: pass

With enough history, a draft has lines like these:

      Past calibrations         24
      Past mean                 10.001250
      Past spread               0.003912

Each past calibration of the same model, quantity, unit and tolerance limits gives one value, its first reading. The calibration that's being assessed doesn't count, and nor does a value that's further outside the tolerance than the tolerance is wide. NOTES.md has the exact rules.

| Values | The population |
|-|-|
| 20 or more | is normal, with their mean and sample standard deviation, or half the resolution if that's larger. The stated `spread` isn't used. |
| fewer | is centered, with the stated `spread`. |
| fewer, and `spread` is blank | is unknown. There are no acceptance limits, so each reading is indeterminate, or fails if it's out of tolerance. |

**History gives only an estimate, so the true risk can be higher than the draft says.** A few dozen values can understate the spread or the drift by chance, the units may not be normal, and they may have drifted since. The probability makes no allowance for any of that.

**One unit's 20 calibrations can be the whole population,** since nothing checks that the values come from different units.

**A date that's spelled two ways counts as two calibrations, so one can be in its own history.** Write each date in one form, and not as both 2027-01-06 and 2027-1-6.

A past export that would be refused for its files is left out and reported. The run goes on, and exits with 2.

## While the stations are working
An export that's moved, replaced or rewritten while it's being read is refused, with `changed` in the reason, and so is a past export. With `--history`, so is an export that changes at any time before its turn, since the history may hold its readings under an old serial or date. Run the command again.

An export that's moved away before its turn is reported as `gone`, and its draft is left as it was.

**An export that stands half rewritten throughout its reading can't be told from a whole one,** so one instrument's serial can still meet another's readings. Have your stations write each export under a hidden name, and rename it when it's whole. Changes are found by the files' contents, and by their times and their folder's. So one that's undone again during the reading can be missed, if it's within one tick of the disk's clock, or is to a link that another link leads through.

Runs that share a drafts folder, by whatever path, take turns. One that has to wait says `waiting` once on standard error, and reads no export or history until its turn. A killed run holds nobody up. Linux serves waiting runs in the order that they came, but one that's suspended while it waits, or started within a moment of another's end, can be out of place. It still reads the exports as they are at its turn.

**On a network folder, such as NFS or SMB, runs may wait only for those on the same machine,** so use each drafts folder from one machine. And a network folder's cache can hide a station's latest changes to an export.

## What it costs
These are rough figures from one machine. The only limit on an export is the 16 MiB for each file, and one that's within it is read and assessed whole, even if its draft then turns out to be too large.

| Input | Cost |
|-|-|
| A history of 5,000 exports, of 40 quantities each | 7 s to read |
| Each quantity that's assessed | about 1.3 ms if its limits are narrowed, and up to twice that with a learned mean, or with guard bands that differ |
| A readings.csv at the limit, with 4 million readings | about 20 s and up to 1.8 GB, whether it's assessed or in the history |
| A quantities.csv at the limit | over 10 minutes to assess, or 25 s and over 800 MB to read as history |

## What's proved, and what's only tested
A Python module, legacy/benchcert.py, reads the exports and saves the drafts, and the rest is written in Stet. The proofs start at what the Python module returns, and end at what's printed and the text that Python is given to save. They don't rule out a panic, which stops the run with exit code 101.

### Proved
Limits and verdicts:
- Acceptance limits lie within the tolerance limits, and the lower never exceeds the upper. The search for them always ends.
- Each acceptance limit is a whole multiple of the resolution. They start from the outermost multiples within tolerance, and both move in by the same whole number of steps. So if both tolerance limits are multiples, the two guard bands are equal.
- The computed false-accept probability at the chosen limits is at most the target, and if they were narrowed, one step wider would miss it. It counts half a step beyond each limit, and is never above 1.
- A quantity is unable to meet the target only if its narrowest limits miss it, or no multiple of the resolution is within tolerance.
- A reading passes exactly when it's inside its acceptance limits, and fails exactly when it's out of tolerance. An instrument fails exactly when one of its readings does. It passes exactly when it has quantities, each has a reading, and every reading passes.

Exports:
- Limits, resolutions and readings keep exactly the value of their sign, digits and exponent, and are compared exactly. Uncertainties and stated spreads are floats.
- Every quantity and reading that Python returns is assessed, with no columns mixed up, against the target on the command line. One bad number refuses the whole export. A limit, resolution or reading is too long only if it has over 100 digits on a side of its point.
- If Python returns a `reading_count`, the export is assessed only if that's all digits, and is exactly the number of readings that are assessed.
- An instrument gets a verdict only if its model, serial and date aren't blank once trimmed.

Each step of learning from history, taken by itself:
- With `--history`, every past export that Python lists is tried before any draft is written. One that Python returns goes into the history exactly if its numbers, count, model, serial and date pass the same checks as an export's.
- A past calibration gives at most one value for a model, quantity, unit and tolerance: its first reading, unless that's too far out. Where several exports with that reading share a serial and a date, the first to be read is kept.
- A quantity's past values are exactly those of the other calibrations. Readings under its own serial and date aren't among them.
- With `--history`, an export gets a verdict only if Python gives it the same stamp, a fingerprint of its files, as it did before any history was read.
- With 20 values or more, their mean and sample variance are exact, and a spread under half the resolution is raised to that. With fewer, or with no history, the population is centered, with the stated spread, and if that's blank there are no acceptance limits.

Drafts and the run:
- Nothing is listed or read until Python says that it has locked the drafts folder, or that there's no such folder.
- A draft has the instrument's model, serial, date and verdict, each quantity's acceptance limits and verdict, and a line for each reading with its verdict.
- Every export that Python lists is tried, unless the whole run is refused. The verdict that's printed for it is its instrument's, and is printed only once Python says that its draft is saved. For a refused export, Python is asked to replace the old draft. For one that Python says is gone, it's asked to save nothing.
- The exit code is 2 if the run is refused or finds no exports, an export has a problem, a past export is left out or a verdict can't be printed. Otherwise it's 0 if every instrument passes, and 1 if not.

### Checked as it runs
- The kernel's sandbox lets Python write only in the drafts folder. A test has a hostile module try 14 ways to change files elsewhere, including the history. A hard link that someone puts in the drafts folder counts as inside it, so there it's the module that keeps the other file safe, by replacing the link.
- The uncertainties and spreads that Python returns are positive and finite, and a spread is blank only with `--history`. The module refuses other exports itself, so the program panics if one gets through.
- An export's name from Python can't lead out of its folder, and a draft over 16 MiB isn't handed to Python. The sandbox doesn't limit how much Python writes.

### Only tested
Limits and verdicts:
- The computed probability is the true one, rounded up. It's tested against high-precision values, two other ways of integrating and a simulated lab, centered or not and with equal guard bands or not.
- The probability falls as the limits narrow, which makes the chosen limits the widest that meet the target.

Exports:
- The Python module finds every export, returns every row, and finds the `reading_count` column. It refuses damaged or oversized files, line breaks in cells and links that lead out. An exception in it spoils only one export.
- The right spellings count as numbers.
- An export is read as it stood at one moment, or else refused, while a station moves, replaces or rewrites it. One that's gone is told from one that's damaged.
- Nothing sound is refused, whether it's a run, an export or a past export with a blank spread.

History:
- The proved steps are joined up correctly. That covers reading the past exports in the order of their names, gathering them into one history, turning the mean and variance into floats, and **choosing the acceptance limits for the population that those steps give**.
- An export's stamp changes when it's corrected.

Drafts and the run:
- The exports and the history are each read from the folder that you named, and neither overlaps the drafts folder.
- The lock on the drafts folder keeps other runs out.
- Python saves each draft whole, or else removes the old one.
- A draft's values are written out correctly, and so are the lines that aren't proved to be there, including the probability and the past mean and spread. A refused export's draft gives the reason and no verdict.
- The printed lines and the messages for problems are worded correctly.
- An option that's given twice is refused.

## Working on it
`stet prove --thorough` checks the proofs, and `stet test --thorough --scripts` runs all the tests. NOTES.md has the rules that must always hold.

| Where | What it has |
|-|-|
| src/main.stet | The command line, and the order of a run. |
| src/certificates.stet, past.stet | Certifying each export, and reading the history's folder. |
| src/bench.stet, bench.py | The port to legacy/benchcert.py. |
| src/record.stet, calibration.stet, assessment.stet, draft.stet | The way from an export's text to its verdicts and its draft. |
| src/acceptance.stet, risk.stet | Choosing the limits, and working out their probability. |
| src/history.stet, sample.stet | Choosing the past values, and their mean and spread. |
| test/ | Scripts that try the built program and the Python module. Each one's name starts with its subject, and lab.py has the helpers that they share. |
