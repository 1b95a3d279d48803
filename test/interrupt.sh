#!/bin/sh
# Ctrl-C ends a search that would take days, and prints the best maze so far.
set -eu

printf 'map\nS.L\n...\n...\n\nroute S L\n\nwall bar 1\n##\n' > yard
code=0
timeout --foreground --preserve-status -s INT -k 30 3 "$PROGRAM" yard -n 1000000000000 > out 2> err || code=$?
[ "$code" = 130 ]
grep -qx 'Score: 6 (2 with no walls)' out
grep -q '^detour: stopped after [0-9,]* trials$' err
