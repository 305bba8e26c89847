#!/bin/sh
# Kills the built command, $PROGRAM, while a run hangs. What it printed has to have got out by then.
set -eu

cat > machine <<'END'
program /spin
  sys open, "/spin", READ
again: jump again
end
END

# A line may take one second, and a busy machine gets another to start the command.
until_killed() { timeout -s KILL 2 "$PROGRAM" "$@" -m machine || test $? = 137; }

# Leaves what reached a file in `file`, and what reached a pipe in `piped`.
capture() {
  until_killed "$@" | cat > piped &
  until_killed "$@" > file
  wait
}

# The output so far has to be just standard input.
prints() {
  cat > expected
  capture "$@"
  diff expected file
  diff expected piped
}

prints trace /spin <<'END'
[1 /spin] open(/spin, READ) = 3
END
