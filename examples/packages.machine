# A desktop with a tool that reads two files from each installed package.

file /etc/group "staff\n"
file /etc/hosts "10.0.0.7 mirror\n"
file /etc/passwd "ann\n"
file /etc/shadow "ann's password\n"

file /deps/json/manifest "json 1.0\n"
file /deps/json/lib/main "parse\n"
file /deps/log/manifest "log 2.1\n"
file /deps/log/lib/main "note\n"
file /deps/zip/manifest "zip 0.9\n"
file /deps/zip/lib/main "pack\n"

# bundle [FILE]: opens its settings, then FILE, and then each package's files.
program /bin/bundle
  sys open, "/etc/group", READ
  sys open, "/etc/hosts", READ
  sys open, "/etc/passwd", READ
  loadb r2, r1
  jeq r2, 0, next_package
  sys open, r1, READ

next_package:
  sys list, "/deps", r9, path+6, 256
  jlt r0, 1, done
  sys chdir, path
  sys open, "manifest", READ
  sys close, r0
  sys open, "lib/main", READ
  sys close, r0
  add r9, 1
  jump next_package

done:
  sys exit, 0

path: text "/deps/"
  space 256
end
