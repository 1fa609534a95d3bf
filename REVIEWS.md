# Reviews
The bugs and gap 15 below have since been fixed, apart from the second review's bug 4, where the documents were changed instead. The owner has accepted the other gaps.

## 2027-01-07, at 8ae3d29
One bug was found.

### What was tried
- 958 generated quantities at targets from 0.5 to 1e-60, against exact fractions and an mpmath integral. They had tolerances on and off the steps, of up to a billion steps, with and without history, and means inside and outside the tolerance. Every limit and probability was right.
- Odd spellings of numbers, control characters in serials, odd folder names, and folders that overlap through links and `..`.
- Closed and full outputs, three runs at once into one drafts folder, signals while reading history and while writing drafts, and a killed Python process.
- 12,000 exports as their own history (34 s), a history of 80,000 different tolerances (2 s), 450,000 readings (2 s) and a readings.csv at the size limit (13 s, then refused for its draft's size).
- An export that's replaced during a run, which is the bug below.

### Bug: an export that's replaced while it's being read can pass on another instrument's readings
**Input.** A station moves its finished export out of the exports folder, and moves the next one in under the same name. Both are whole and sound, and state their counts. Serial BAD reads 5 against a tolerance of ±1, and serial GOOD reads 0. The blank rows only slow the reading down, so that the timing is easy to hit. Run this in an empty folder, with PROGRAM set to the built program:

    mk() { mkdir -p $1
      printf 'model,serial,date,reading_count\nM1,%s,2027-01-06,1\n' $2 >$1/instrument.csv
      { echo quantity,unit,lower,upper,resolution,standard_uncertainty,spread
        echo V,mV,-1,1,0.01,0.125,0.25; yes '' | head -16000000; } >$1/quantities.csv
      printf 'quantity,reading\nV,%s\n' $3 >$1/readings.csv; }
    mk exports/bench1 BAD 5; mk next GOOD 0
    (sleep 1; mv exports/bench1 done; mv next exports/bench1) &
    $PROGRAM exports --drafts drafts --target 0.02

**The right answer** is BAD with fail, GOOD with pass, or a refusal. BAD's only reading is out of tolerance, and at no moment did any folder hold its serial with a passing reading (NOTES.md, rules 5 and 8).

**The program** printed `bench1: pass`, gave no warning and exited with 0. The draft has `Serial BAD`, `Instrument verdict pass` and `Reading 0 pass`.

It happens with two-line files too. With the two folders swapped atomically every 2 ms, 55 of 200 runs passed BAD, and 30 failed GOOD. With files that small, the replacement has to land in a very short moment, so it will be rare, and it needs a station that reuses a folder's name.

### Known gaps that could hurt a user, for the owner to decide
README.md or NOTES.md names each of these, and earlier tickets accepted several. Unless a line says otherwise, the tolerance is ±1, the resolution 0.01, the uncertainty 0.125, the spread 0.25 and the target 0.02.

1. **An old pass can stay in the drafts.** After a passing export's reading was changed to 5, a run with a mistyped `--history` exited with 2 and left the passing draft. When the folder was then renamed, the next run wrote a failing draft beside the passing one, for the same serial and date, and didn't mention it. A killed run also leaves old drafts. Nothing in a draft says which run wrote it.
2. **A lost last line can turn into a pass.** Readings of 0 and 5 with no count pass once the 5 is lost. A column named `Reading_Count` is ignored without a word, so a count of 2 with one reading passes. Losing the row of an unread quantity turns indeterminate into pass, even with a right count.
3. **A calibration can count in its own history, if its date is spelled two ways.** With a blank spread and 19 other values, a reading of 0.99 dated 2027-01-06 is indeterminate. When the history's copy of it is dated 2027-1-6, it's the twentieth value, and it passes.
4. **A very bad history gives no guard band.** With 20 past values near 1.5, all out of tolerance, the limits are the whole tolerance and 0.99 passes, at "at most 0.0001434". That's the right joint probability, since almost nothing passes, but by that population a unit that does pass is almost surely bad. With 20 past values of 3.5, all are left out, and the draft says only `0, too few`.
5. **Twenty values can understate the risk.** For 200 simulated histories of 20 readings (true spread 0.6, uncertainty 0.25, target 0.005), the true risk at the chosen limits was over the target in 49, and at worst 0.022.
6. **A stated spread is taken as centered.** If the units really average 0.8, the draft says "at most 0.00002261", and the true risk is 0.045.
7. **A station that cuts digits off has a higher risk than its draft says.** With resolution 0.1, uncertainty 0.02 and spread 0.6, the draft says "at most 0.01531", and the true risk is 0.029.
8. **A serial that's only a zero-width space passes,** with a draft whose serial looks blank.

## 2027-01-07, second review, at 5846c38
Four more bugs were found. The first three need an export to change during a run, and the last is small. No code has changed since the review above, so its bug is still open too.

### What was tried
- 4,800 generated quantities, with and without history, against exact fractions and a separate integral. Their tolerances, resolutions, uncertainties and spreads ran from 1e-100 to 1e99, in unrelated sizes, at targets from 1e-100 to just under 1. Every limit, count and probability was right, and nothing panicked.
- Rule 14 of NOTES.md, against a build from before the last ticket. For 2,100 quantities, with and without history, the drafts were the same byte for byte.
- Options in other orders and given twice, paths through links and missing folders, other locales and umasks, and an empty environment. A drafts folder that's the home folder, or holds the program, is refused with a clear message.
- An export inside another, a file joined to itself, a name that's too long for a draft, zero spelled four ways in a history, and invisible characters in an instrument's identity.
- Exports that are retested, corrected or moved during a run, and the exports or drafts folder replaced during one.
- 5,000 exports of 40 quantities as their own history. That took 4 minutes, which agrees with README.md's cost for each quantity.

### Bugs
Run each script in an empty folder, with PROGRAM set to the built program, after this:

    mk() { mkdir -p $1  # folder, serial, reading, number of quantities
      printf 'model,serial,date\nM1,%s,2027-01-06\n' $2 >$1/instrument.csv
      { echo quantity,unit,lower,upper,resolution,standard_uncertainty,spread
        seq -f 'Q%g,mV,-1,1,0.001,0.25,0.6' $4; } >$1/quantities.csv
      { echo quantity,reading; seq -f "Q%g,$3" $4; } >$1/readings.csv; }
    run() { $PROGRAM exports --drafts drafts --target 0.02 "$@"; }

#### 1. An earlier run can put its old pass over a later run's fail
**Input.** While one run is assessing an export, a retest replaces it with one that fails, and a second run is started. Each run reads a whole, sound export, so this isn't the bug above.

    mk exports/a S1 0 4000
    run &
    sleep 1; rm -r exports/a; mk exports/a S1 5 1
    run; wait; grep Instrument drafts/a.txt

**The right answer** is a draft that says fail, or an error from one of the runs. The export's only reading is 5, against a tolerance of ±1, and the latest run said fail and had saved that.

**The program** printed `a: fail` and then `a: pass`, with no warning. The failing draft was lost, and the one that's left has `Instrument verdict pass`. Someone who started only the second run sees `fail` and exit code 1, and is left with a passing certificate.

The second run has to overtake the first within that export, so it will be rare with small ones. With 1,000 quantities, where the only change was one failing reading added just before the second run, 3 of 20 tries ended in a pass. It also happened when the first run was suspended, and resumed after the second.

#### 2. Archiving an export during a run destroys its finished draft
**Input.** An export already has its draft, and is moved away while a later run is busy with the exports before it.

    for n in $(seq 100 199); do mk exports/$n S$n 0 40; done
    run
    (sleep 1; mv exports/199 archived) &
    run; wait; cat drafts/199.txt

**The right answer** is that drafts/199.txt stays as it was. NOTES.md says "A draft whose export is gone is left alone."

**The program** replaced the 490-line draft with `Not assessed  instrument.csv: No such file or directory`. It reported that reason and exited with 2, but didn't say that a draft was lost, and no later run brings it back unless the export is put back. The timing is easy to hit, since any moment before the export's turn will do. When the whole exports folder was moved away, every export that hadn't been reached lost its draft.

#### 3. A calibration whose serial is corrected during a run passes on its own reading
**Input.** The exports are their own history, and a mistyped serial is corrected before that export's turn. Export 0 is of another model, and only takes up time.

    mk exports/0 S0 0 4000; sed -i s/M1/M2/ exports/0/instrument.csv
    for n in $(seq 10 28); do mk exports/$n S$n 0 1; done
    mk exports/z TYPO 0.99 1
    (sleep 1; sed -i s/TYPO/S99/ exports/z/instrument.csv) &
    run --history exports; wait; grep -E 'Past|Acceptance' drafts/z.txt

**The right answer** is `z: indeterminate`, with `19, too few` and limits of ±0.979, or a refusal. That's what a run gives both before the correction and after it. A calibration's own readings never change its own limits (NOTES.md, rule 11).

**The program** printed `z: pass`, gave no warning and exited with 0. The draft has 20 past calibrations, a mean of 0.04950, which is z's own 0.99 over 20, and limits of ±1.000. Unlike gap 3 above, the calibration was only ever in one folder.

#### 4. Some characters in a model, serial or date aren't copied as written
**Input.** The date has invisible left-to-right marks (U+200E), as a date that's pasted from Windows can.

    mk exports/a S1 0 1
    printf 'model,serial,date\nM1,S1,\342\200\2162027-\342\200\21601-\342\200\21606\n' >exports/a/instrument.csv
    run; grep Date drafts/a.txt

**The right answer** is the date as written. README.md says so, and NOTES.md adds "even a zero-width character".

**The program** wrote `�2027-�01-�06` on a passing draft, with no warning. The same happens to a right-to-left mark in a Hebrew model's name, a tab inside a cell, and a barcode's group separator (U+001D) inside a serial. That separator is dropped at either end of a cell. The owner may well want such characters replaced, and then it's the two documents that are wrong.

### More gaps that could hurt a user, for the owner to decide
The numbers go on from the list above. The tolerance is ±1, the resolution 0.01 and the target 0.02. README.md or NOTES.md gives the rule behind each, except for 14 and 15.

9. **One instrument can be the whole population.** With uncertainty 0.25 and a stated spread of 0.6, a reading of 0.99 is indeterminate. Add a history of one reference unit, read near 0 on 20 days, and it passes with no guard band, at "at most 1e-100". The learned spread is 0.0083, so the reading is over 100 spreads from the mean, and nothing remarks on that.
10. **A spread that's far too large removes the guard band.** With that spread given as 600, in µV where mV was meant, 0.99 passes at "at most 0.000136".
11. **Lost history can turn into a pass.** With uncertainty 0.125, a stated spread of 0.25 and 20 past values that average 0.8, a reading of 0.99 is indeterminate. If one past export is cut short, it passes. The run exits with 2, but the draft says only `19, too few`. It also passes, with `0, too few` and exit code 0, if the unit is `µV` with the micro sign in the history, and with the Greek letter in the export.
12. **An instrument's risk can be well over the target.** With five independent quantities (uncertainty 0.25, spread 0.6), each "at most 0.01955", 5% of simulated instruments were both bad and passed. That's 11% of those that passed.
13. **Failing readings can be skipped without a word.** With a reading of 5 in a packed export (exports/z.tgz), and a passing export beside it, the run exits with 0. And since other columns are ignored, `V,1,5` with a decimal comma passes as 1 if the header ends in a comma.
14. **So can anything else in an export's folder.** exports/a passed, with exit code 0, though it held a failing export in exports/a/retest and a failing reading in readings-2.csv.
15. **An option that's given twice keeps only the last.** `--history past --history empty` ignored the first folder without a word, and turned the indeterminate of gap 11 into a pass. `--target` does the same.
