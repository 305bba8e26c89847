#!/bin/sh
# Traces a small program with the built command, $PROGRAM.
set -e

printf 'program /true\n  sys exit, 0\nend\n' > machine
"$PROGRAM" trace -m machine /true > out
grep -qF '[1 /true] exit(0) = 0' out
