#!/bin/sh
# Learns trees from 100,000 subfolders, and from paths of the greatest length. Work that grew with
# the square of the number of subfolders, or of a path's depth, would take minutes.
set -eu
. "$(dirname "$0")/helpers.sh"

# The program makes FOLDER/NNNNNN/out for each of COUNT numbers.
write_machine() {
  cat > machine <<END
folder $1
program /many
next:
$(write_six_digits folder+${#1}+1 output+${#1}+1)
  sys mkdir, folder
  sys open, output, WRITE|CREATE
  sys close, r0
  add r2, 1
  jlt r2, $2, next
  sys exit, 0

folder: text "$1/000000"
output: text "$1/000000/out"
end
END
}

write_machine /wide 100000
"$PROGRAM" learn -m machine --tree-at 100000 /many > policy
grep -qF '# 5 rules' policy
grep -qF '# 100,000 subfolders used' policy
"$PROGRAM" check -p policy -m machine /many > report
grep -qF '# 0 of 300,001 calls' report

"$PROGRAM" learn -m machine --tree-at 2 --private /wide/054321/key /many > policy
grep -qF '# 300,002 rules' policy

# Each output's path has 4,095 bytes.
deep=$(printf '/a%.0s' $(seq 2042))
write_machine "$deep" 3000
"$PROGRAM" learn -m machine --tree-at 2 /many > policy
grep -qF '# 5 rules' policy
grep -qF "write $deep/** " policy
"$PROGRAM" check -p policy -m machine /many > report
grep -qF '# 0 of 9,001 calls' report
