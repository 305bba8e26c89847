#!/bin/sh
# Learns from 30,000 output folders, each with a page that's left alone. Work that grew with the
# square of their number would take minutes.
set -eu

awk 'BEGIN { for (n = 0; n < 30000; n++) printf "file /out/%06d/old \"\"\n", n }' > machine
cat >> machine <<'END'
program /bin/many         # stats /out/NNNNNN/old and makes /out/NNNNNN/new, for each number
next:
  set r3, r2
  set r4, 6
digit:
  set r5, r3
  rem r5, 10
  add r5, 0x30
  storeb r5, r4+old+4
  storeb r5, r4+new+4
  div r3, 10
  sub r4, 1
  jne r4, 0, digit

  sys stat, old
  sys open, new, READ|WRITE|CREATE
  sys close, r0
  add r2, 1
  jlt r2, 30000, next
  sys exit, 0

old: text "/out/000000/old"
new: text "/out/000000/new"
end

program /bin/reader
  sys open, "/out/012345/old", READ
  sys exit, 0
end
END

"$PROGRAM" learn -m machine --tree-at 2 --output /out /bin/many > policy
grep -qF '# 5 rules' policy
grep -qF 'create /out/** ' policy

"$PROGRAM" learn -m machine --tree-at 2 --output /out /bin/many /bin/reader > policy
grep -qF '# 30,004 rules' policy
