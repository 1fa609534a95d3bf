#!/bin/sh
# Runs the built program, $PROGRAM, on the sample exports, as README.md does.
set -eu
cp -R "$(dirname "$0")/../testdata/exports" exports

# Runs the program, saves what it prints in the files out and err, and checks its exit code.
expect_exit() {
  expected_code=$1
  shift
  code=0
  "$PROGRAM" "$@" > out 2> err || code=$?
  if [ "$code" != "$expected_code" ]; then
    echo "$*: expected exit code $expected_code, but got $code: $(cat err)"
    exit 1
  fi
}

expect_text() {
  grep -qF -- "$2" "$1" || { echo "expected '$2' in $1, but got: $(cat "$1")"; exit 1; }
}

expect_exit 1 exports --drafts drafts --target 0.02
printf 'dmm-1042: indeterminate\ngauge-7: fail\nresistor-88: pass\n' | diff - out
test "$(ls -A drafts | tr '\n' ' ')" = 'dmm-1042.txt gauge-7.txt resistor-88.txt '
expect_text drafts/dmm-1042.txt 'Acceptance limits         9.9956 to 10.0044'
expect_text drafts/dmm-1042.txt 'Reading 10.0049           indeterminate'
expect_text drafts/dmm-1042.txt 'none: unable to meet the target'

expect_exit 1 exports --drafts drafts --target 0.02 --history exports
printf 'dmm-1042: indeterminate\ngauge-7: fail\nresistor-88: pass\n' | diff - out
expect_text drafts/dmm-1042.txt 'Past calibrations         0, too few'

rm -r exports/dmm-1042 exports/gauge-7
expect_exit 0 exports --drafts drafts --target 0.02

# A stricter target replaces the draft.
expect_exit 1 exports --drafts drafts --target 1e-9
expect_text drafts/resistor-88.txt 'Instrument verdict          indeterminate'

expect_exit 2 exports --drafts drafts --target 2
expect_text err '--target has to be a probability'
expect_exit 2 exports --drafts drafts
expect_text err '--target is needed'
expect_exit 2 missing --drafts drafts --target 0.02
expect_text err 'missing: No such file or directory'
expect_exit 2 exports/resistor-88 --drafts drafts --target 0.02
expect_text err 'no export folders'
