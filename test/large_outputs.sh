#!/bin/sh
# Learns from 30,000 output folders, each with a page that's left alone. Work that grew with the
# square of their number would take minutes.
set -eu
. "$(dirname "$0")/helpers.sh"

awk 'BEGIN { for (n = 0; n < 30000; n++) printf "file /out/%06d/old \"\"\n", n }' > machine
cat >> machine <<END
program /bin/many         # stats /out/NNNNNN/old and makes /out/NNNNNN/new, for each number
next:
$(write_six_digits old+5 new+5)
  sys stat, old
  sys open, new, READ|WRITE|CREATE
  sys close, r0
  add r2, 1
  jlt r2, 30000, next
  sys exit, 0

old: text "/out/000000/old"
new: text "/out/000000/new"
end

program /bin/reader
  sys open, "/out/012345/old", READ
  sys exit, 0
end
END

"$PROGRAM" learn -m machine --tree-at 2 --output /out /bin/many > policy
grep -qF '# 5 rules' policy
grep -qF 'create /out/** ' policy

"$PROGRAM" learn -m machine --tree-at 2 --output /out /bin/many /bin/reader > policy
grep -qF '# 30,004 rules' policy
