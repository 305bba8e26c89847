// A policy compiled for quick checks. The first decision is the kind of access, and each later one
// is a byte of the target, so a check's cost follows the target's length and not the number of
// rules. Bytes that leave no choice are compared as one run, as in a radix tree.
import ./names
import ./policy { Access, Need, Rule }

type Node {
  // The run of bytes that has to come next in the target, as a range of `Tree.labels`.
  label_start: u32,
  label_end: u32,
  // The children are neighbors in `Tree.nodes`.
  children_start: u32,
  children_end: u32,
  allows_exact: Bool,
  allows_folder: Bool,
}

pub type Tree {
  nodes: List<Node> = [],  // It begins with a root for each Access.
  // The byte that leads to each node. They're kept apart so that choosing a child is a byte search.
  branch_bytes: List<u8> = [],
  labels: List<u8> = [],
}

// A node that's still to be built, for some sorted rules that agree on their first `depth` bytes.
type Pending { start: Size, end: Size, depth: Size }

pub fn compile(rules: [Rule]) -> Tree {
  sorted = rules.sorted_by(rule => (Int(rule.access), rule.target[..]))
  var tree = Tree {}, queue = Deque<Pending>()
  for access in Access.all {
    start = sorted.partition_point(rule => Int(rule.access) < Int(access))
    end = sorted.partition_point(rule => Int(rule.access) <= Int(access))
    queue.push_back(Pending { start, end, depth: 0 })
    tree.branch_bytes.push(0)  // No byte leads to a root.
  }

  // Building breadth first is what keeps each node's children together.
  while queue.pop_front() is some(pending) { tree.add_node(sorted, pending, edit queue) }
  tree
}

fn Tree.add_node(edit self, sorted: [Rule], pending: Pending, edit queue: Deque<Pending>) {
  group = sorted[pending.start..pending.end]
  label = shared_prefix(group)[pending.depth..]
  depth = pending.depth + label.size
  ending_here = group[..group.partition_point(rule => rule.target.size == depth)]

  children_start = u32(@branch_bytes.size)
  var start = pending.start + ending_here.size
  while start < pending.end {
    byte = sorted[start].target[depth]
    end = start + sorted[start..pending.end].partition_point(rule => rule.target[depth] == byte)
    @branch_bytes.push(byte)
    queue.push_back(Pending { start, end, depth: depth + 1 })
    start = end
  }

  @nodes.push(Node {
    label_start: u32(@labels.size),
    label_end: u32(@labels.size + label.size),
    children_start,
    children_end: u32(@branch_bytes.size),
    allows_exact: ending_here.any(rule => rule.scope is :exact),
    allows_folder: ending_here.any(rule => rule.scope is :folder),
  })

  @labels.extend(label)
}

fn shared_prefix(sorted: [Rule]) -> [u8] {
  if sorted.is_empty() { return [] }
  sorted[0].target.common_prefix(sorted[sorted.size - 1].target)
}

fn Tree.label(self, node: Node) -> [u8] { @labels[node.label_start..node.label_end] }

// Gives the answer that `policy.allows` would for the rules that were compiled.
pub fn Tree.allows(self, need: Need) -> Bool {
  claim never allocates

  var node = @nodes[Int(need.access)], depth = 0
  loop {
    label = @label(node)
    if not need.target[depth..].starts_with(label) { return false }
    depth += label.size
    if depth == need.target.size { return node.allows_exact }
    if node.allows_folder and names.folder_of(need.target)?.size == depth { return true }

    branches = @branch_bytes[node.children_start..node.children_end]
    branch = branches.find(need.target[depth]) else return false
    node = @nodes[node.children_start + branch]
    depth += 1
  }
}

// Draws each root that allows anything, with a line for each node below it.
pub fn Tree.drawing(self) -> Text {
  var text = ""
  for access in Access.all {
    root = @nodes[Int(access)]
    if root.allows_exact or root.allows_folder or root.children_start < root.children_end {
      text.add("{access.name} {names.show(@label(root))}".trim_end())
      @draw_rest(root, "", edit text)
    }
  }

  text
}

// Ends a node's line with what it allows, and draws its children.
fn Tree.draw_rest(self, node: Node, indent: Str, edit text: Text) {
  if node.allows_exact { text.add("  [allow]") }
  if node.allows_folder { text.add("  [allow any name]") }
  text.add("\n")

  for index in node.children_start..node.children_end {
    child = @nodes[index]
    (branch, below) = if index + 1 < node.children_end { ("├─ ", "│  ") } else { ("└─ ", "   ") }
    text.add("{indent}{branch}{names.show([@branch_bytes[index]])}{names.show(@label(child))}")
    @draw_rest(child, indent + below, edit text)
  }
}
