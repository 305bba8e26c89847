#!/bin/sh
# Takes the built command, $PROGRAM, through the README's example.
set -eu
. "$(dirname "$0")/helpers.sh"
examples=$(dirname "$0")/../examples

on_desktop() {
  command=$1
  shift
  "$PROGRAM" "$command" -m "$examples/desktop.machine" "$@"
}

on_desktop trace "/bin/make /work/lib" > trace
grep -qF '[3 /bin/cc] write(1</work/lib/out, from 1:4>' trace

on_desktop learn "/bin/make /work/app" "/bin/make /work/lib" > policy
without_comments policy | grep -E '^(read|write) /' > file_rules
diff - file_rules <<END
read /etc/make.conf
read /usr/include/*
read /work/app/src/*
read /work/lib/src/log.c
write /work/app/out
write /work/lib/out
END

"$PROGRAM" tree -p policy > tree
grep -qF 'usr/include/  [allow any name]' tree

on_desktop check -p policy "/bin/make /work/app" "/bin/make /work/lib" > report

exit_code=0
on_desktop check -p policy -m "$examples/update.machine" "/bin/make /work/app" > report || exit_code=$?
test "$exit_code" = 1
without_comments report > refusals
diff - refusals <<END
refused: read /home/ann/.ssh/key
refused: connect 203.0.113.9:443
refused: write /etc/make.conf
END
