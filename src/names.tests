fn resolved(working_folder: Str, path: Str) -> Text { resolve(working_folder, path).utf8_lossy() }

test resolved {
  "/home", "a.c"                 => "/home/a.c"
  "/", "a.c"                     => "/a.c"
  "/home", "/etc//./hosts/"      => "/etc/hosts"
  "/home/ann", "../../../../etc" => "/etc"
  "/home", ".."                  => "/"
  "/home", "..."                 => "/home/..."
}

table Piece | text: Str {
  slash     | "/"
  dot       | "."
  letter    | "a"
}

test "a resolved path has one spelling" (pieces: List<Piece>) {
  path = resolved("/a/a", pieces.map(piece => piece.text).join(""))
  expect resolved("/elsewhere", path) == path
  expect path == "/" or path[1..].split('/').all(name => name is not "" | "." | "..")
}

expect folder_of("/usr/include/a.h") == "/usr/include/".bytes
expect folder_of("/a") == "/".bytes
expect folder_of("/") is none and folder_of("pipe") is none
expect show("/a b/*#%\n.c") == "/a%20b/%2A%23%25%0A.c"
