// A policy compiled for quick checks. The first decision is the kind of access, and each later one
// is a byte of the target, so a check's cost follows the target's length and not the number of
// rules. Bytes that leave no choice are compared as one run, as in a radix tree.
part proofs/tree

import ./names
import ./policy { Access, Need, Rule, is_in_order }

type Node {
  // The run of bytes that has to come next in the target, as a range of `Tree.labels`.
  label_start: u32,
  label_end: u32,
  // The children are neighbors in `Tree.nodes`.
  children_start: u32,
  children_end: u32,
  allows_exact: Bool,
  allows_folder: Bool,
  allows_tree: Bool,
}

pub type Tree {
  nodes: List<Node>,  // It begins with a root for each Access.
  // The byte that leads to each node. They're kept apart so that choosing a child is a byte search.
  branch_bytes: List<u8>,
  labels: List<u8>,
  pub readonly rules: ProofOnly<List<Rule>>,
  prefixes: ProofOnly<List<Prefix>>,  // What leads to each node.
}
  claim @nodes.size == @prefixes.size == @branch_bytes.size and has_roots(@prefixes)
  claim every index, node in @nodes {
    is_built(node, @prefixes[index], @rules, @labels, @branch_bytes, @prefixes)
  }

// A tree whose last nodes are still in the queue.
type Builder {
  nodes: List<Node> = [],
  branch_bytes: List<u8> = [],
  labels: List<u8> = [],
  queue: Deque<Pending> = Deque(),
  prefixes: ProofOnly<List<Prefix>> = proof_only([]),
}

// A node that's still to be built, for some sorted rules that agree on their first `depth` bytes.
type Pending { start: Size, end: Size, depth: Size }

pub fn compile(rules: [Rule]) -> Tree {
  claim result.rules == rules

  sorted = rules.sorted_by(rule => rule.sort_key())
  var builder = Builder {}
  for access in Access.all {
    invariant builder.is_waiting_for(builder.queue.items(), sorted)

    start = sorted.partition_point(rule => Int(rule.access) < Int(access))
    end = sorted.partition_point(rule => Int(rule.access) <= Int(access))
    prove is_group(Pending { start, end, depth: 0 }, Prefix { access, bytes: [] }, sorted)
    builder.queue.push_back(Pending { start, end, depth: 0 })
    builder.branch_bytes.push(0)  // No byte leads to a root.
    builder.prefixes = proof_only(builder.prefixes + [Prefix { access, bytes: [] }])
  }

  // Building breadth first is what keeps each node's children together.
  while builder.queue.pop_front() is some(pending) {
    invariant has_roots(builder.prefixes) and builder.is_right_so_far(sorted)

    // The queue has the nodes that come next, each with just the rules that can reach it.
    invariant builder.is_waiting_for(builder.queue.items(), sorted)

    builder.add_node(sorted, pending)
  }

  Builder { nodes, branch_bytes, labels, prefixes, .. } = take builder
  prove every index, node in nodes {
    is_built(node, prefixes[index], rules, labels, branch_bytes, prefixes)
  } by {
    order_is_ignored(node, prefixes[index], sorted, rules, labels, branch_bytes, prefixes)
  }

  Tree { nodes, branch_bytes, labels, rules: proof_only(rules), prefixes }
}

fn Builder.add_node(edit self, sorted: [Rule], pending: Pending) {
  proved require is_in_order(sorted) and @is_right_so_far(sorted)
  proved require @is_waiting_for([pending] + @queue.items(), sorted)
  claim @is_right_so_far(sorted) and @is_waiting_for(@queue.items(), sorted)
  claim (old @prefixes).is_prefix_of(@prefixes)

  spec before = self
  spec prefix = @prefixes[@nodes.size]
  prove is_group(pending, prefix, sorted)
  group = sorted[pending.start..pending.end]
  shared = shared_prefix(group)
  label = shared[pending.depth..]
  depth = pending.depth + label.size
  spec here = prefix.followed_by(label)
  proof share_label(sorted, pending, prefix, shared)
  proof next_bytes_rise(sorted, pending.start, pending.end, here)
  prove group.is_partitioned(rule => rule.target.size == depth)
  ending_here = group[..group.partition_point(rule => rule.target.size == depth)]
  spec first = pending.start + ending_here.size
  prove every index in pending.start..pending.end {
    (sorted[index].target.size == depth) == (index < first)
  }

  children_start = u32(@branch_bytes.size)
  var start = pending.start + ending_here.size
  while start < pending.end {
    invariant first <= start <= pending.end
    invariant @nodes == before.nodes and @labels == before.labels
    invariant before.prefixes.is_prefix_of(@prefixes)
      and before.branch_bytes.is_prefix_of(@branch_bytes)
    invariant @prefixes.size == @branch_bytes.size == @nodes.size + 1 + @queue.size
    invariant every index, waiting in @queue.items() {
      is_group(waiting, @prefixes[@nodes.size + 1 + index], sorted)
    }

    invariant every child in children_start..@prefixes.size {
      @prefixes[child] == here.followed_by([@branch_bytes[child]])
    }

    invariant every index in first..start {
      @branch_bytes[children_start..].has(sorted[index].target[depth])
    }

    invariant start == first
      or start == pending.end
      or sorted[start - 1].target[depth] < sorted[start].target[depth]

    byte = sorted[start].target[depth]
    end = start + sorted[start..pending.end].partition_point(rule => rule.target[depth] == byte)
    prove start < end
    prove every index in first..pending.end {
      (sorted[index].target[depth] == byte) == (start <= index < end)
    }

    prove is_group(Pending { start, end, depth: depth + 1 }, here.followed_by([byte]), sorted) by {
      prove every rule in sorted {
        here.followed_by([byte]).begins(rule)
          == (here.begins(rule) and rule.target.get(depth) == byte)
      }
    }

    @branch_bytes.push(byte)
    @queue.push_back(Pending { start, end, depth: depth + 1 })
    @prefixes = proof_only(@prefixes + [here.followed_by([byte])])
    start = end
  }

  node = Node {
    label_start: u32(@labels.size),
    label_end: u32(@labels.size + label.size),
    children_start,
    children_end: u32(@branch_bytes.size),
    allows_exact: ending_here.any(rule => rule.scope is :exact),
    allows_folder: ending_here.any(rule => rule.scope is :folder),
    allows_tree: ending_here.any(rule => rule.scope is :tree),
  }

  prove every index, rule in sorted { here.is_all_of(rule) == (pending.start <= index < first) }
  prove decides(node, prefix, here, @branch_bytes[children_start..], sorted)
  @labels.extend(label)
  prove @labels[node.label_start..node.label_end] == label
  prove is_built(node, prefix, sorted, @labels, @branch_bytes, @prefixes)
  proof stays_built(before, self, sorted)
  @nodes.push(node)
}

fn shared_prefix(sorted: [Rule]) -> [u8] {
  if sorted.is_empty() { return [] }
  sorted[0].target.common_prefix(sorted[sorted.size - 1].target)
}

fn Tree.label(self, node: Node) -> [u8] { @labels[node.label_start..node.label_end] }

pub fn Tree.allows(self, need: Need) -> Bool {
  // It allows just what the rules that were compiled do.
  claim result == policy.is_allowed(@rules, need)

  claim never panics
  claim terminates
  claim never allocates

  var node = @nodes[Int(need.access)], depth = 0
  spec var index = Int(need.access)
  loop {
    invariant 0 <= index < @nodes.size and node == @nodes[index] and 0 <= depth <= need.target.size
    invariant @prefixes[index] == Prefix { access: need.access, bytes: need.target[..depth] }
    invariant every rule in @rules {
      if rule.covers(need) { @prefixes[index].begins(rule) }
    }

    decreases need.target.size - depth

    label = @label(node)
    if not need.target[depth..].starts_with(label) { return false }
    depth += label.size
    if depth == need.target.size { return node.allows_exact }
    if node.allows_folder and names.folder_of(need.target)?.size == depth { return true }
    if node.allows_tree and need.target[..depth].last() == '/' { return true }

    branches = @branch_bytes[node.children_start..node.children_end]
    branch = branches.find(need.target[depth]) else return false
    spec index = node.children_start + branch
    node = @nodes[node.children_start + branch]
    depth += 1
  }
}

// Draws each root that allows anything, with a line for each node below it.
pub fn Tree.drawing(self) -> Text {
  var text = ""
  for access in Access.all {
    root = @nodes[Int(access)]
    if root.allows_exact
        or root.allows_folder
        or root.allows_tree
        or root.children_start < root.children_end {
      text.add("{access.name} {names.show(@label(root))}".trim_end())
      @draw_rest(root, "", edit text)
    }
  }

  text
}

// Ends a node's line with what it allows, and draws its children.
fn Tree.draw_rest(self, node: Node, indent: Str, edit text: Text) {
  if node.allows_exact { text.add("  [allow]") }
  if node.allows_folder { text.add("  [allow any name]") }
  if node.allows_tree { text.add("  [allow all below]") }
  text.add("\n")

  for index in node.children_start..node.children_end {
    child = @nodes[index]
    (branch, below) = if index + 1 < node.children_end { ("├─ ", "│  ") } else { ("└─ ", "   ") }
    text.add("{indent}{branch}{names.show([@branch_bytes[index]])}{names.show(@label(child))}")
    @draw_rest(child, indent + below, edit text)
  }
}
