// Finds the folders that have earned a rule for all that's below them.
part proofs/whole_trees

import ./inputs { Inputs }
import ./names
import ./observations { Observations, has_files, has_paths }
import ./policy { Need, Rule }
import ./widening { Threshold, Widening }

// Returns the highest trees that are earned, in a policy's order.
pub fn earned(observed: Observations, inputs: Inputs, widening: Widening) -> List<Rule> {
  claim every tree in result {
    is_permitted(tree, inputs, widening)
      and widening.tree_at is some(count)
      and has_enough_uses(tree, observed, count, widening.folder_at)
  }

  tree_at = widening.tree_at else return []
  search = Search { tree_at, widening, observed, inputs }

  var counted = observed.filter_map((need, seen) => {
    if seen.has_counted_file() and can_earn_tree(need) { copy need } else { none }
  })

  // Sorting brings together all that's below each folder.
  counted.sort_by(need => need.sort_key())

  var trees = List<Rule>()
  for alike in counted.chunks_by(need => need.access) {
    invariant every tree in trees { search.accepts(tree) }

    root = Rule { access: alike[0].access, target: "/".bytes, scope: :tree }
    trees.append(search.highest(root, alike))
  }

  trees
}

fn can_earn_tree(need: Need) -> Bool {
  (need.access.widens or need.access.is_for_folders) and names.is_below(need.target, "/")
}

type Search {
  tree_at: Threshold,
  widening: read Widening,
  observed: read Observations,
  inputs: read Inputs,
}

// Returns `tree` if it's earned, and otherwise the highest trees inside it that are. `counted` has
// the needs that count toward it, in order.
fn Search.highest(self, tree: Rule, counted: [Need]) -> List<Rule> {
  proved require tree.scope is :tree
  proved require every need in counted { tree.covers(need) and can_count(need, @observed) }
  claim every found in result { @accepts(found) }

  if counted.size < @tree_at { return [] }

  if tree.target != "/".bytes
      and subfolders_used(tree, counted).size >= @tree_at
      and not @inputs.hold_back(tree)
      and not @widening.would_expose(tree) {
    // No lower folder has more files than this one, so each need's files are counted only once.
    min_paths = @widening.folder_at
    min_files = max(@tree_at, @widening.folder_at)
    if not observations.is_enough_for(tree, counted, @observed, min_paths, min_files) { return [] }
    proof subfolders_are_enough(tree, counted, @observed, @tree_at)
    return [tree]
  }

  var trees = List<Rule>()
  for inside in counted.chunks_by(need => subfolder_holding(tree, need)) {
    invariant every found in trees { @accepts(found) }

    name = subfolder_holding(tree, inside[0]) else continue
    trees.append(@highest(Rule { ..tree, target: concat([tree.target, name, "/"]) }, inside))
  }

  trees
}

// Names the tree's direct subfolders that these needs use, in the order of their first use.
pub fn subfolders_used(tree: Rule, covered: [Need]) -> List<List<u8>> {
  // No subfolder counts twice, and none counts without a use.
  claim every subfolders: Set<List<u8>> {
    if every need in covered {
      tree.covers(need) and every name: List<u8> {
        if tree.has_in_subfolder(name, need) { subfolders.has(name) }
      }
    } {
      result.size <= subfolders.size
    }
  }

  Set.of(covered.filter_map(need => subfolder_used(tree, need))).keys()
}

fn subfolder_used(tree: Rule, covered: Need) -> List<u8>? {
  claim if tree.covers(covered) and result is some(name) { tree.has_in_subfolder(name, covered) }

  (name, rest) = covered.target[tree.target.size..].cut('/')
  if rest is not none or covered.access.is_for_folders { name } else { none }
}

// Unlike `subfolder_used`, it leaves out a use of the subfolder itself.
fn subfolder_holding(tree: Rule, covered: Need) -> [u8]? {
  (name, rest) = covered.target[tree.target.size..].cut('/')
  if (try rest).is_empty() { none } else { name }
}

// Finds the one that covers a need, among the trees that `earned` gave.
pub fn covering(trees: [Rule], need: Need) -> read Rule? {
  claim if result is some(tree) { trees.has(tree) and tree.covers(need) }

  // None is inside another, so only the last that sorts before the need can cover it.
  after = trees.partition_point(tree => tree.sort_key() < need.sort_key())
  tree = try trees.get(after - 1)
  if tree.covers(need) { tree } else { none }
}
