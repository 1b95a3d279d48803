#!/bin/sh
# Runs the built program, $PROGRAM, for its full default search.
set -eu

printf 'map\nS....\n.....\n.....\n.....\n....L\n\nroute S L\n\nwall fence 2\n####\n' > yard
"$PROGRAM" yard > first
grep -qx 'Score: 16 (8 with no walls)' first

# The threads may finish in any order, but the maze is the same.
"$PROGRAM" < yard > second
diff first second

# A stock of very many shapes takes a second or so to read.
{
  cat yard
  awk 'BEGIN { for (i = 0; i < 300000; i++) printf "\nwall shape%d 1\n#\n", i }'
} > catalog
timeout 30 "$PROGRAM" catalog --trials 0 > third
grep -q ', 0 of 1 shape299999$' third
