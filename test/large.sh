#!/bin/sh
# Learns and checks a run that uses 200,000 files. Work that grew with the square of the number of
# files or rules wouldn't finish.
set -eu
. "$(dirname "$0")/helpers.sh"

cat > machine <<END
folder /cache
program /many             # makes /NNNNNN/out and /cache/NNNNNN for each of 100,000 numbers
next:
$(write_six_digits folder+1 output+1 cached+7)
  sys mkdir, folder
  sys open, output, WRITE|CREATE
  sys close, r0
  sys open, cached, WRITE|CREATE
  sys close, r0
  add r2, 1
  jlt r2, 100000, next
  sys exit, 0

folder: text "/000000"
output: text "/000000/out"
cached: text "/cache/000000"
end
END

"$PROGRAM" learn -m machine /many > policy
grep -qF '# 300,004 rules' policy
grep -qF '# 100,000 names used' policy

"$PROGRAM" check -p policy -m machine /many > report
grep -qF '# 0 of 500,001 calls' report

grep -v '^write /054321/out ' policy > narrower
exit_code=0
"$PROGRAM" check -p narrower -m machine /many > report || exit_code=$?
test "$exit_code" = 1
grep -qF '# 1 of 500,001 calls' report
grep -qF 'refused: write /054321/out ' report
