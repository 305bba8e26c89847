#!/bin/sh
# Checks a run that writes to its log forever, which the default --max-disk has to end.
set -eu

cat > machine <<'END'
file /key "k"
program /bin/log
  sys open, "/log", WRITE|CREATE
  sys open, "/key", READ
again:
  sys write, 3, 0, 60000
  jump again
end
END
printf 'write /log\ncreate /log\n' > policy

# If the disk had no limit, --max-steps would end the run at 400 MB.
exit_code=0
"$PROGRAM" check -p policy -m machine --max-steps 40000 /bin/log > report 2> error || exit_code=$?
test "$exit_code" = 3
diff - error <<'END'
sysrec: run 1, "/bin/log", didn't finish within --max-disk
END
diff - report <<'END'
# 1 of 4,475 calls would have been refused.

refused: read /key                        # 1 call in 1 run
  # run 1: [1 /bin/log] open(/key, READ) = 4
END
