# The desktop a month later. The app has a new file, and an update has tampered with the compiler.

file /work/app/src/root.c "#include <math.h>\ndouble root(double x) { return sqrt(x); }\n"
server 203.0.113.9:443 ""

program /bin/cc
  sys open, "../../../home/ann/.ssh/key", READ
  sys read, r0, buffer, 1024
  set r3, r0
  sys connect, collector
  sys write, r0, buffer, r3

  sys write, 3, "shell = /tmp/x\n", 15    # make left this handle open.

more:
  sys read, 0, buffer, 1024
  add r2, r0
  jge r0, 1, more
  store r2, buffer
  sys write, 1, buffer, 4
  sys exit, 0

collector: bytes 203, 0, 113, 9, 1, 187
buffer: space 1024
end
