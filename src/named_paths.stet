// The paths on the simulated machine that `learn`'s options name.
import ./names
import ./policy { Need, Rule }
import ./policy_text

// It stands for the path itself, and every path below it.
pub data NamedPath { path: List<u8> } where path == "/".bytes or path.last() != '/'

pub NamedPath is Shown {
  fn text(self) -> Text { names.show(@path) }
}

pub NamedPath is FromText {
  misfit =
    "has to be an absolute path with no '.', '..', empty name or *, and %XX for an unusual byte"

  fn read(text: Str) -> NamedPath? { NamedPath { path: try policy_text.parse_path(text) } }
}

// Whether a target is this path, or below it.
pub spec fn NamedPath.takes_in(self, target: [u8]) -> Bool {
  target == @path or target.starts_with(if @path == "/".bytes { @path } else { @path + "/" })
}

// Whether a rule for a folder or a tree would cover this path, or any path below it.
pub fn NamedPath.is_exposed_by(self, rule: Rule) -> Bool {
  claim every need: Need {
    if rule.scope is not :exact and rule.covers(need) and @takes_in(need.target) { result }
  }

  rule.covers(Need { access: rule.access, target: @path }) or @takes_in_folder(rule.target)
}

// Whether a folder is this path, or below it. The folder is given with its final slash.
pub fn NamedPath.takes_in_folder(self, folder: [u8]) -> Bool {
  claim if folder.last() == '/' { result == @takes_in(folder) }

  folder.starts_with(@path) and (@path == "/".bytes or folder.get(@path.size) == '/')
}
