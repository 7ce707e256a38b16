#!/bin/sh
# Runs the built program, $PROGRAM, on the demo week.
set -eu

demo=$(dirname "$0")/../demo
code=0
"$PROGRAM" "$demo/week.json" > out || code=$?
diff "$demo/week.txt" out
test "$code" = 1
