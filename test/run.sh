#!/bin/sh
# Tries the built program, $PROGRAM, on the files in examples/.
set -eu
cp "$(dirname "$0")"/../examples/* .

# Checks a job, saves what's printed in the file out, and compares the exit code and one line.
expect_report() {
  code=0
  "$PROGRAM" --table "$table" "$1" > out 2>&1 || code=$?
  if [ "$code" != "$2" ] || ! grep -qF -- "$3" out; then
    echo "$1: expected exit code $2 and '$3', but got $code: $(cat out)"
    exit 1
  fi
}

table=table.txt
expect_report water.xyz 0 'water.xyz:1: ok'
expect_report methanol.xyz 1 'every bond is plausible with units=bohr'
expect_report mistakes.xyz 1 'mistakes.xyz:11: error: overlap: I2 (line 11) and I3 (line 12)'
expect_report missing.xyz 2 'no such file or folder'

table=gaussian.txt
expect_report water.gjf 0 'water.gjf:13: ok'
expect_report ghosts.gjf 0 'ghosts.gjf:1: ok'
