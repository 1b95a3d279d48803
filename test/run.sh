#!/bin/sh
# Runs the built program, $PROGRAM, for its full default search.
set -eu

printf 'map\nS....\n.....\n.....\n.....\n....L\n\nroute S L\n\nwall fence 2\n####\n' > yard
"$PROGRAM" yard > first
grep -qx 'Score: 16 (8 with no walls)' first

# The threads may finish in any order, but the maze is the same.
"$PROGRAM" < yard > second
diff first second
