# A desktop with a small build tool, and two projects to build.

file /etc/make.conf "jobs = 1\n"
file /usr/include/stdio.h "int puts(char *);\n"
file /usr/include/stdlib.h "void *malloc(long);\n"
file /usr/include/string.h "long strlen(char *);\n"
file /usr/include/math.h "double sqrt(double);\n"

file /work/app/src/main.c "#include <stdio.h>\nint main() { puts(\"hi\"); }\n"
file /work/app/src/list.c "#include <stdlib.h>\nvoid *node() { return malloc(8); }\n"
file /work/app/src/text.c "#include <string.h>\nint blank(char *s) { return !strlen(s); }\n"
file /work/lib/src/log.c "#include <stdio.h>\nvoid note(char *s) { puts(s); }\n"

file /home/ann/.ssh/key "ann's private key\n"

# make FOLDER: runs `cpp NAME | cc` for each file in FOLDER/src, and writes it all to FOLDER/out.
program /bin/make
  sys chdir, r1
  jlt r0, 0, failed

  # Like many real tools, it asks for more than it uses, and leaves the handle open in its children.
  sys open, "/etc/make.conf", READ|WRITE
  sys read, r0, name, 256

  sys open, "out", WRITE|CREATE|TRUNCATE|CLOSE_ON_EXEC
  jlt r0, 0, failed
  set r8, r0                    # the output's handle
  set r9, 0                     # how many files are done
  sys chdir, "src"
  jlt r0, 0, failed

next_file:
  sys list, ".", r9, name, 256
  jlt r0, 0, failed
  jeq r0, 0, done
  sys pipe, ends
  load r4, ends
  load r5, ends+4
  sys fork
  jeq r0, 0, run_cpp
  set r6, r0
  sys close, r5
  sys fork
  jeq r0, 0, run_cc
  set r7, r0
  sys close, r4
  sys wait, r6
  jne r0, 0, failed
  sys wait, r7
  jne r0, 0, failed
  add r9, 1
  jump next_file

run_cpp:
  sys dup2, r5, 1
  sys exec, "/bin/cpp", name
  sys exit, 1

run_cc:
  sys dup2, r4, 0
  sys dup2, r8, 1
  sys exec, "/bin/cc", ""
  sys exit, 1

done:
  sys write, 1, "built\n", 6
  sys exit, 0

failed:
  sys write, 2, "the build failed\n", 17
  sys exit, 1

ends: space 8
name: space 256
end

# cpp FILE: prints the header that the file's first line includes, and then the rest of the file.
program /bin/cpp
  sys open, r1, READ
  jlt r0, 0, failed
  set r8, r0
  sys read, r8, buffer, 10      # skips "#include <"
  set r2, 0

next_letter:
  sys read, r8, r2+header, 1
  jne r0, 1, failed
  loadb r3, r2+header
  add r2, 1
  jge r2, 256, failed
  jne r3, 0x3e, next_letter     # 0x3e is ">"
  set r3, 0
  storeb r3, r2+header-1

  sys open, header, READ        # It looks beside the file first.
  jge r0, 0, found
  sys chdir, "/usr/include"
  sys open, header, READ
  jlt r0, 0, failed

found:
  set r1, r0
  call print_file
  set r1, r8
  call print_file
  sys exit, 0

print_file:                     # copies what's left of handle r1 to handle 1
  sys read, r1, buffer, 1024
  jlt r0, 1, printed
  sys write, 1, buffer, r0
  jump print_file
printed:
  ret

failed:
  sys exit, 1

header: space 256
buffer: space 1024
end

# cc: stands in for a compiler. Its "object code" is the size of its input.
program /bin/cc
more:
  sys read, 0, buffer, 1024
  add r2, r0
  jge r0, 1, more
  store r2, buffer
  sys write, 1, buffer, 4
  sys exit, 0

buffer: space 1024
end
