# Reviews

## 2027-01-07, at 8ae3d29
One bug was found.

### What was tried
- 958 generated quantities at targets from 0.5 to 1e-60, against exact fractions and an mpmath integral. They had tolerances on and off the steps, of up to a billion steps, with and without history, and means inside and outside the tolerance. Every limit and probability was right.
- Odd spellings of numbers, control characters in serials, odd folder names, and folders that overlap through links and `..`.
- Closed and full outputs, three runs at once into one drafts folder, signals while reading history and while writing drafts, and a killed Python process.
- 12,000 exports as their own history (34 s), a history of 80,000 different tolerances (2 s), 450,000 readings (2 s) and a readings.csv at the size limit (13 s, then refused for its draft's size).
- An export that's replaced during a run, which is the bug below.

### Bug: an export that's replaced while it's being read can pass on another instrument's readings
**Input.** A station moves its finished export out of the exports folder, and moves the next one in under the same name. Both are whole and sound, and state their counts. Serial BAD reads 5 against a tolerance of ±1, and serial GOOD reads 0. The blank rows only slow the reading down, so that the timing is easy to hit. Run this in an empty folder, with PROGRAM set to the built program:

    mk() { mkdir -p $1
      printf 'model,serial,date,reading_count\nM1,%s,2027-01-06,1\n' $2 >$1/instrument.csv
      { echo quantity,unit,lower,upper,resolution,standard_uncertainty,spread
        echo V,mV,-1,1,0.01,0.125,0.25; yes '' | head -16000000; } >$1/quantities.csv
      printf 'quantity,reading\nV,%s\n' $3 >$1/readings.csv; }
    mk exports/bench1 BAD 5; mk next GOOD 0
    (sleep 1; mv exports/bench1 done; mv next exports/bench1) &
    $PROGRAM exports --drafts drafts --target 0.02

**The right answer** is BAD with fail, GOOD with pass, or a refusal. BAD's only reading is out of tolerance, and at no moment did any folder hold its serial with a passing reading (NOTES.md, rules 5 and 8).

**The program** printed `bench1: pass`, gave no warning and exited with 0. The draft has `Serial BAD`, `Instrument verdict pass` and `Reading 0 pass`.

It happens with two-line files too. With the two folders swapped atomically every 2 ms, 55 of 200 runs passed BAD, and 30 failed GOOD. With files that small, the replacement has to land in a very short moment, so it will be rare, and it needs a station that reuses a folder's name.

### Known gaps that could hurt a user, for the owner to decide
README.md or NOTES.md names each of these, and earlier tickets accepted several. Unless a line says otherwise, the tolerance is ±1, the resolution 0.01, the uncertainty 0.125, the spread 0.25 and the target 0.02.

1. **An old pass can stay in the drafts.** After a passing export's reading was changed to 5, a run with a mistyped `--history` exited with 2 and left the passing draft. When the folder was then renamed, the next run wrote a failing draft beside the passing one, for the same serial and date, and didn't mention it. A killed run also leaves old drafts. Nothing in a draft says which run wrote it.
2. **A lost last line can turn into a pass.** Readings of 0 and 5 with no count pass once the 5 is lost. A column named `Reading_Count` is ignored without a word, so a count of 2 with one reading passes. Losing the row of an unread quantity turns indeterminate into pass, even with a right count.
3. **A calibration can count in its own history, if its date is spelled two ways.** With a blank spread and 19 other values, a reading of 0.99 dated 2027-01-06 is indeterminate. When the history's copy of it is dated 2027-1-6, it's the twentieth value, and it passes.
4. **A very bad history gives no guard band.** With 20 past values near 1.5, all out of tolerance, the limits are the whole tolerance and 0.99 passes, at "at most 0.0001434". That's the right joint probability, since almost nothing passes, but by that population a unit that does pass is almost surely bad. With 20 past values of 3.5, all are left out, and the draft says only `0, too few`.
5. **Twenty values can understate the risk.** For 200 simulated histories of 20 readings (true spread 0.6, uncertainty 0.25, target 0.005), the true risk at the chosen limits was over the target in 49, and at worst 0.022.
6. **A stated spread is taken as centered.** If the units really average 0.8, the draft says "at most 0.00002261", and the true risk is 0.045.
7. **A station that cuts digits off has a higher risk than its draft says.** With resolution 0.1, uncertainty 0.02 and spread 0.6, the draft says "at most 0.01531", and the true risk is 0.029.
8. **A serial that's only a zero-width space passes,** with a draft whose serial looks blank.
