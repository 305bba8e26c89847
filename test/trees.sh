#!/bin/sh
# Takes the built command, $PROGRAM, through the README's example of trees and private paths.
set -eu
. "$(dirname "$0")/helpers.sh"
examples=$(dirname "$0")/../examples

with_packages() {
  command=$1
  shift
  "$PROGRAM" "$command" -m "$examples/packages.machine" "$@"
}

with_packages learn /bin/bundle > policy
grep -qF 'read /deps/zip/manifest ' policy
grep -qF 'read /etc/* ' policy

with_packages learn --tree-at 3 --private /etc/shadow /bin/bundle > policy
without_comments policy > rules
diff - rules <<END
call close
call exit
chdir /deps/**
list /deps
read /deps/**
read /etc/group
read /etc/hosts
read /etc/passwd
END

with_packages check -p policy -m "$examples/new_package.machine" /bin/bundle > report

exit_code=0
with_packages check -p policy "/bin/bundle /etc/shadow" > report || exit_code=$?
test "$exit_code" = 1
test "$(without_comments report)" = 'refused: read /etc/shadow'
