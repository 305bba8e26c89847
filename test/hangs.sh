#!/bin/sh
# Kills the built command, $PROGRAM, while a run hangs. What it printed has to have got out by then.
set -eu

cat > machine <<'END'
program /spin
  sys open, "/spin", READ
again: jump again
end

program /late             # makes a burst of calls after many turns
pause:
  add r2, 1
  jlt r2, 100000, pause
more:
  sys close, 9
  add r3, 1
  jlt r3, 5000, more
  sys exec, "/spin", ""
end

program /family           # one child crashes, and another spins while its parent waits
  sys fork
  jeq r0, 0, 40000
  sys fork
  jeq r0, 0, again
  sys wait, r0
again: jump again
end

program /crash
  div r0, 0
end

program /chatter          # passes a byte to and fro, so that no turn is ever used up
  sys pipe, 999
  sys pipe, 999
  sys fork
  jeq r0, 0, child
parent:
  sys write, 4, 999, 1
  sys read, 5, 999, 1
  jump parent
child:
  sys read, 3, 999, 1
  sys write, 6, 999, 1
  jump child
end
END

# A line may take one second, and a busy machine gets another to start the command.
until_killed() { timeout -s KILL 2 "$PROGRAM" "$@" -m machine || test $? = 137; }

# What reaches a file, and what reaches a pipe, has to be just standard input.
prints() {
  cat > expected
  until_killed "$@" | cat > piped &
  until_killed "$@" > file
  wait
  diff expected file
  diff expected piped
}

prints trace /spin <<'END'
[1 /spin] open(/spin, READ) = 3
END

{
  yes '[1 /late] close(9) = BAD_HANDLE' | head -n 5000
  echo '[1 /late] exec(/spin, "") = 0'
  echo '[1 /spin] open(/spin, READ) = 3'
} | prints trace /late

prints trace /crash /family <<'END'
[1] crashed: division by zero at 0x0000
# run 1, "/crash", exited with 255
[1 /family] fork() = 2
[1 /family] fork() = 3
[2] crashed: bad instruction at 0x9c40
END

# A later run's hang mustn't hide what learn and check have said of an earlier one.
: > policy
for command in learn 'check -p policy'; do
  prints $command /crash /chatter <<'END'
# run 1, "/crash", exited with 255
# run 1 had 1 crash, the first in [1 /crash]: division by zero at 0x0000
END
done
