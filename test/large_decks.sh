#!/bin/sh
# Runs the built program, $PROGRAM, on a deck of 10,000 atoms, and on one of 50,000 jobs.
set -eu
table=$(dirname "$0")/../examples/table.txt

# Takes a deck, and the expected exit code, number of lines and text in the last.
check_deck() {
  code=0
  "$PROGRAM" --table "$table" "$1" > out || code=$?
  if [ "$code" != "$2" ] || [ "$(wc -l < out)" -ne "$3" ] || ! tail -1 out | grep -qF -- "$4"; then
    echo "$1: got exit code $code and $(wc -l < out) lines, ending in: $(tail -1 out)"
    exit 1
  fi
}

# The block as a deck, with its connectivity, and a later step whose basis doesn't cover one atom.
# Takes what to put after the name of every second atom.
write_block() {
  awk -v suffix="$1" 'BEGIN {
    print "%chk=block\n# hf/def2-svp geom=connectivity\n\nBlock\n\n0 1"
    for (i = 0; i < 10000; i++) {
      name = (i < 9999 ? "Si" : "Sn") (i + 1) (i % 2 ? suffix : "")
      printf "%s 0 %.2f %.2f %.2f\n", name, i % 20 * 2.35, int(i / 20) % 20 * 2.35, int(i / 400) * 2.35
    }
    print ""
    for (i = 1; i < 10000; i++) print i, i + 1, "1.0"
    print "\n--Link1--\n%chk=block\n# hf/6-31g* geom=allcheck\n"
  }'
}

write_block "" > block.gjf
check_deck block.gjf 1 2 "cover Sn10000 (line 10006)"
write_block -Bq > ghosts.gjf
check_deck ghosts.gjf 1 2 "cover Sn10000-Bq (line 10006)"

# Each of 50,000 steps takes its atoms from the one before it.
awk 'BEGIN {
  print "%chk=0\n# hf/sto-3g\n\nHydrogen\n\n0 1\nH 0 0 0\nH 0 0 0.74\n"
  for (i = 1; i < 50000; i++) print "--Link1--\n%oldchk=" i - 1 "\n%chk=" i "\n# hf/sto-3g geom=allcheck\n"
}' > chain.gjf
check_deck chain.gjf 0 50000 'chain.gjf:250003: ok'
