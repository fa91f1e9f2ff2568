#!/bin/sh
# Runs the built program, $PROGRAM, on a block of 10,000 atoms, as it should be and badly scaled.
set -eu
table=$(dirname "$0")/../examples/table.txt

symbol=Si
fragments=1

# Takes the spacing of the atoms, and the expected exit code, number of lines and text in the last.
check_block() {
  awk -v step="$1" -v symbol="$symbol" -v fragments="$fragments" 'BEGIN {
    if (length(step) > 12) OFMT = "%.17g"  # Digits past the tenth place take another path.
    print 10000
    print "charge=0 unpaired=0 fragments=" fragments
    for (i = 0; i < 10000; i++) print symbol, i % 20 * step, int(i / 20) % 20 * step, int(i / 400) * step
  }' > block.xyz
  code=0
  "$PROGRAM" --table "$table" block.xyz > out || code=$?
  if [ "$code" != "$2" ] || [ "$(wc -l < out)" -ne "$3" ] || ! tail -1 out | grep -qF -- "$4"; then
    echo "spacing $1: got exit code $code and $(wc -l < out) lines, ending in: $(tail -1 out)"
    exit 1
  fi
}

check_block 2.35 0 1 'block.xyz:1: ok'
check_block 4.441 1 1 'plausible with units=bohr'
check_block 0.235 1 1 'plausible with units=nm'
check_block 0.23500000000001234 1 1 'plausible with units=nm'
check_block 0 1 9999 'overlap: Si1 (line 3) and Si10000 (line 10002)'
check_block 7 1 9999 'nothing else is bonded to Si10000 (line 10002)'

# Each of these atoms is in close contact with the ones beside it.
symbol=H
fragments=10000
check_block 0.9 1 28600 'close contact: H9999 (line 10001) and H10000 (line 10002)'
