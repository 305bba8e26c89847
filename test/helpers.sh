# What the scripts share. They read it with `.`, and it has no #! so that it isn't run as a test.

without_comments() { sed 's/ *#.*//; /^$/d' "$1"; }

# Prints instructions that write r2 as six digits, starting at each address that's given. They use
# r3 to r5, and the label `digit`.
write_six_digits() {
  cat <<END
  set r3, r2
  set r4, 5
digit:
  set r5, r3
  rem r5, 10
  add r5, 0x30
$(printf '  storeb r5, r4+%s\n' "$@")
  div r3, 10
  sub r4, 1
  jge r4, 0, digit
END
}
