// What a policy means: the permissions that calls need, and the rules that grant them.
import ./names

// The kinds of access. None of them implies another. `widens` is whether the recorder may turn a
// few such uses into a rule for their folder, which it does only for the use of plain files.
// Those that are for folders can earn a whole tree, as those that widen can, but never a `*`.
pub table Access | widens: Bool | is_for_folders: Bool {
  call           | false        | false
  exec           | false        | false
  connect        | false        | false
  chdir          | false        | true
  list           | false        | true
  stat           | true         | false
  read           | true         | false
  write          | true         | false
  create         | true         | false
  delete         | true         | false
  mkdir          | false        | true
  rmdir          | false        | true
}

// One permission that a call needs. The target is a resolved path, a network address, the name of
// a call, "pipe" or "console".
pub data Need { access: Access, target: List<u8> }

// A rule is for one target, for all that's directly in a folder, or for all that's below a folder
// at any depth.
pub type Scope = exact | folder | tree

// The target of a folder or a tree ends in a slash.
pub data Rule { access: Access, target: List<u8>, scope: Scope }

pub fn Need.exact_rule(self) -> Rule { Rule { access: @access, target: @target, scope: :exact } }

// The `*` that would cover this need, if its kind of access can earn one and it's in a folder.
pub fn Need.folder_rule(self) -> Rule? {
  claim if result is some(rule) { rule.scope is :folder and rule.covers(self) }

  if not @access.widens { return none }
  Rule { access: @access, target: try names.folder_of(@target), scope: :folder }
}

// A policy's order is by kind of access, and then by target. That puts all that's below a folder
// together, straight after the folder's own rules, which the binary searches rely on.
fn sort_key(access: Access, target: [u8]) -> (Int, [u8]) { (Int(access), target) }

pub fn Rule.sort_key(self) -> (Int, [u8]) { sort_key(@access, @target) }
pub fn Need.sort_key(self) -> (Int, [u8]) { sort_key(@access, @target) }

pub fn Rule.covers(self, need: Need) -> Bool {
  // The other claims all rest on this. A rule covers one kind of access, and either its own target,
  // one more name after its folder, or for a tree anything more after its folder.
  claim result
    == (@access == need.access and match @scope {
      :exact => need.target == @target
      :folder => @target.last() == '/'
        and need.target.strip_prefix(@target) is some(name)
        and not name.is_empty()
        and not name.has('/')
      :tree => @target.last() == '/'
        and need.target.strip_prefix(@target) is some(rest)
        and not rest.is_empty()
    })

  @access == need.access and match @scope {
    :exact => need.target == @target
    :folder => names.folder_of(need.target) == @target[..]
    :tree => names.is_below(need.target, @target)
  }
}

// Whether a need is a use of this tree's direct subfolder with that name: of anything in it, or
// with a call that takes a folder, of the subfolder itself.
pub spec fn Rule.has_in_subfolder(self, name: [u8], need: Need) -> Bool {
  not name.has('/')
    and (need.target.starts_with(@target + name + "/")
      or (need.access is :chdir | :list | :mkdir | :rmdir and need.target == @target + name))
}

// This defines what a list of rules allows.
pub spec fn is_allowed(rules: [Rule], need: Need) -> Bool {
  any rule in rules { rule.covers(need) }
}

// A plain search. The decision tree gives the same answers faster.
pub fn allows(rules: [Rule], need: Need) -> Bool {
  claim result == is_allowed(rules, need)

  rules.any(rule => rule.covers(need))
}

// By kind of access, and then by target.
pub spec fn is_in_order(rules: [Rule]) -> Bool {
  every later in 0..rules.size {
    every earlier in 0..later {
      Int(rules[earlier].access) < Int(rules[later].access)
        or (rules[earlier].access == rules[later].access
          and not rules[later].target.less(rules[earlier].target))
    }
  }
}
