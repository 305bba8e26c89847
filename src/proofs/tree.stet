// Why a tree allows just what its rules do. Each node stands for the rules that begin with a
// prefix.
part of tree

spec data Prefix { access: Access, bytes: List<u8> }

spec fn Prefix.followed_by(self, more: [u8]) -> Prefix { Prefix { ..self, bytes: @bytes + more } }

spec fn Prefix.begins(self, rule: Rule) -> Bool {
  rule.access == @access and @bytes.is_prefix_of(rule.target)
}

spec fn Prefix.is_all_of(self, rule: Rule) -> Bool {
  rule.access == @access and rule.target == @bytes
}

spec fn has_roots(prefixes: [Prefix]) -> Bool {
  every access: Access { prefixes.get(Int(access)) == Prefix { access, bytes: [] } }
}

// The node that `prefix` leads to decides rightly, and its children are led to by one more byte.
spec fn is_built(
  node: Node,
  prefix: Prefix,
  rules: [Rule],
  labels: [u8],
  branch_bytes: [u8],
  prefixes: [Prefix],
) -> Bool {
  if not node.label_start <= node.label_end <= labels.size { return false }
  if not node.children_start <= node.children_end <= branch_bytes.size == prefixes.size {
    return false
  }

  here = prefix.followed_by(labels[node.label_start..node.label_end])
  branches = branch_bytes[node.children_start..node.children_end]
  decides(node, prefix, here, branches, rules)
    and every child in node.children_start..node.children_end {
      prefixes[child] == here.followed_by([branch_bytes[child]])
    }
}

// Each rule that reaches the node has its label, and then either ends `here` or has a branch.
spec fn decides(node: Node, prefix: Prefix, here: Prefix, branches: [u8], rules: [Rule]) -> Bool {
  node.allows_exact == (any rule in rules { here.is_all_of(rule) and rule.scope is :exact })
    and node.allows_folder == (any rule in rules { here.is_all_of(rule) and rule.scope is :folder })
    and node.allows_tree == (any rule in rules { here.is_all_of(rule) and rule.scope is :tree })
    and every rule in rules {
      if prefix.begins(rule) {
        here.begins(rule)
          and (rule.target.size == here.bytes.size or branches.has(rule.target[here.bytes.size]))
      }
    }
}

spec fn Builder.is_right_so_far(self, sorted: [Rule]) -> Bool {
  @nodes.size <= @prefixes.size and every index, node in @nodes {
    is_built(node, @prefixes[index], sorted, @labels, @branch_bytes, @prefixes)
  }
}

// These are the nodes that a byte leads to, but that haven't been built.
spec fn Builder.is_waiting_for(self, waiting: [Pending], sorted: [Rule]) -> Bool {
  @nodes.size + waiting.size == @prefixes.size == @branch_bytes.size
    and every index, pending in waiting {
      is_group(pending, @prefixes[@nodes.size + index], sorted)
    }
}

// The pending rules are just those that begin with the prefix.
spec fn is_group(pending: Pending, prefix: Prefix, sorted: [Rule]) -> Bool {
  pending.start <= pending.end <= sorted.size
    and pending.depth == prefix.bytes.size
    and every index, rule in sorted {
      prefix.begins(rule) == (pending.start <= index < pending.end)
    }
}

proof fn order_is_ignored(
  node: Node,
  prefix: Prefix,
  sorted: [Rule],
  rules: [Rule],
  labels: [u8],
  branch_bytes: [u8],
  prefixes: [Prefix],
) {
  require is_permutation(sorted, rules)
  require is_built(node, prefix, sorted, labels, branch_bytes, prefixes)
  claim is_built(node, prefix, rules, labels, branch_bytes, prefixes)
}

// Adding to the lists doesn't disturb the nodes that are already built.
proof fn stays_built(before: Builder, after: Builder, sorted: [Rule]) {
  require before.is_right_so_far(sorted) and after.nodes == before.nodes
  require before.labels.is_prefix_of(after.labels) and before.prefixes.is_prefix_of(after.prefixes)
  require before.branch_bytes.is_prefix_of(after.branch_bytes)
    and after.branch_bytes.size == after.prefixes.size
  claim after.is_right_so_far(sorted)
}

// What a group's first and last rules share, they all do, and no other rule does.
proof fn share_label(sorted: [Rule], pending: Pending, prefix: Prefix, shared: [u8]) {
  require is_in_order(sorted), is_group(pending, prefix, sorted), pending.depth <= shared.size
  require if pending.start < pending.end {
    shared.is_prefix_of(sorted[pending.start].target)
      and shared.is_prefix_of(sorted[pending.end - 1].target)
  }

  spec here = prefix.followed_by(shared[pending.depth..])
  claim every index, rule in sorted { here.begins(rule) == (pending.start <= index < pending.end) }
}

// After the bytes that they share, the rules that end come first, and the rest are in byte order.
proof fn next_bytes_rise(sorted: [Rule], start: Int, end: Int, here: Prefix) {
  require is_in_order(sorted), 0 <= start <= end <= sorted.size
  require every index in start..end { here.begins(sorted[index]) }

  spec depth = here.bytes.size
  claim every later in start..end {
    every earlier in start..later {
      is_no_later_at(sorted[earlier].target, sorted[later].target, depth)
    }
  }

  prove every later in start..end {
    every earlier in start..later {
      is_no_later_at(sorted[earlier].target, sorted[later].target, depth)
    }
  } by {
    prove here.begins(sorted[earlier]) and here.begins(sorted[later])
    less_past(sorted[later].target, sorted[earlier].target, depth)
  }
}

spec fn is_no_later_at(a: [u8], b: [u8], depth: Int) -> Bool {
  if 0 <= depth < a.size { depth < b.size and a[depth] <= b[depth] } else { true }
}
