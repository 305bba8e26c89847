// The options that say when `learn` may draft a wide rule, which is one for a folder or a tree.
import ./named_paths { NamedPath }
import ./policy { Rule }

// How many different files or subfolders it takes to earn a wider rule.
pub type Threshold = Int where it >= 2, "has to be at least 2"

// When a rule may cover more than was used.
pub data Widening {
  folder_at: Threshold,
  tree_at: Threshold? = none,  // Without it, no tree is learned.
  private: List<NamedPath> = [],
  outputs: List<NamedPath> = [],
}

pub fn Widening.would_expose(self, rule: Rule) -> Bool {
  @private.any(private => private.is_exposed_by(rule))
}

// Whether a rule for a folder or a tree is an output folder's.
pub fn Widening.is_for_output(self, rule: Rule) -> Bool {
  @outputs.any(output => output.takes_in_folder(rule.target))
}
