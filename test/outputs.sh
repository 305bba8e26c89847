#!/bin/sh
# Takes the built command, $PROGRAM, through the README's example of an output folder.
set -eu
. "$(dirname "$0")/helpers.sh"
examples=$(dirname "$0")/../examples

with_docs() {
  command=$1
  shift
  "$PROGRAM" "$command" -m "$examples/docs.machine" "$@" /bin/doc
}

with_docs learn > policy
exit_code=0
with_docs check -p policy -m "$examples/new_page.machine" > report || exit_code=$?
test "$exit_code" = 1
without_comments report > refusals
diff - refusals <<END
refused: write /out/news
refused: create /out/news
failed: stat /out/index
failed: stat /out/install
failed: stat /out/usage
failed: stat /out/news
END

with_docs learn --output /out > policy
without_comments policy > rules
diff - rules <<END
call close
call exit
chdir /src
list /src
stat /out/license
read /src/*
write /out/*
create /out/*
END

with_docs check -p policy -m "$examples/new_page.machine" > report
