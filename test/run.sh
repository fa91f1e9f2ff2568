#!/bin/sh
# Tries the built program, $PROGRAM, on the files in examples/.
set -eu
examples=$(dirname "$0")/../examples

"$PROGRAM" --table "$examples/table.txt"
