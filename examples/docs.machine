# A desktop with a documentation tool that writes only the pages that are missing.

file /src/index "Welcome\n"
file /src/install "Unpack it\n"
file /src/usage "Run it\n"
file /src/license "Free\n"

file /out/license "Free\n"

# doc: copies each file in /src to /out, unless `stat` finds it there already.
program /bin/doc
  sys chdir, "/src"

next_page:
  sys list, "/src", r9, page+5, 256
  jlt r0, 1, done
  add r9, 1
  sys stat, page
  jge r0, 0, next_page

  sys open, page+5, READ
  sys open, page, WRITE|CREATE|TRUNCATE
  sys read, 3, buffer, 256
  sys write, 4, buffer, r0
  sys close, 3
  sys close, 4
  jump next_page

done:
  sys exit, 0

page: text "/out/"
  space 256
buffer: space 256
end
