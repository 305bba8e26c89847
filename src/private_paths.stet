// Paths that no learned wildcard may reach.
import ./names
import ./policy { Need, Rule }
import ./policy_text

// It fences off the path itself, and every path below it.
pub data PrivatePath { path: List<u8> } where path == "/".bytes or path.last() != '/'

pub PrivatePath is Shown {
  fn text(self) -> Text { names.show(@path) }
}

pub PrivatePath is FromText {
  misfit =
    "has to be an absolute path with no '.', '..', empty name or *, and %XX for an unusual byte"

  fn read(text: Str) -> PrivatePath? { PrivatePath { path: try policy_text.parse_path(text) } }
}

// Whether a target is the private path, or below it.
pub spec fn PrivatePath.takes_in(self, target: [u8]) -> Bool {
  target == @path or target.starts_with(if @path == "/".bytes { @path } else { @path + "/" })
}

// Whether a rule for a folder or a tree would cover the private path, or any path below it.
pub fn PrivatePath.is_exposed_by(self, rule: Rule) -> Bool {
  claim every need: Need {
    if rule.scope is not :exact and rule.covers(need) and @takes_in(need.target) { result }
  }

  rule.covers(Need { access: rule.access, target: @path })
    or @path == "/".bytes
    or (rule.target.starts_with(@path) and rule.target.get(@path.size) == '/')
}
