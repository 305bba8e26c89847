// What the training runs needed, and which of the files that they used count toward a wide rule.
// A file is known by its first path, so that renaming it doesn't make it count again.
import ./evidence { Evidence }
import ./policy { Need, Rule }

pub type Observations = Map<Need, Observation>

// The successful calls that had one need. It's possible that none of their files counts.
pub data Observation {
  evidence: Evidence = Evidence(),
  // Whether the file that began at the need's own path counts. That's the usual one, and a flag
  // saves keeping the path twice.
  counts_unrenamed_file: Bool = false,
  renamed_files: Set<List<u8>> = Set(),  // The first paths of the renamed files that count.
}

// `first_path` is none if the file was never renamed.
pub fn Observation.count_file(edit self, first_path: [u8]?) {
  if first_path is some(path) { @renamed_files.add(path) } else { @counts_unrenamed_file = true }
}

pub fn Observation.has_counted_file(self) -> Bool {
  @counts_unrenamed_file or not @renamed_files.is_empty()
}

// Whether the file that began at this path counts for the need.
pub spec fn is_counted(file: [u8], need: Need, observed: Observations) -> Bool {
  observed.get(need) is some(seen)
    and (seen.renamed_files.has(file) or (seen.counts_unrenamed_file and file == need.target))
}

pub fn counted_files(need: Need, observed: Observations) -> List<List<u8>> {
  claim every file: List<u8> { result.has(file) == is_counted(file, need, observed) }

  seen = observed.get(need) else return []
  var files = seen.renamed_files.keys()
  if seen.counts_unrenamed_file { files.push(need.target) }
  files
}

// Whether that many different paths and files count toward a rule, among some needs that it covers.
pub fn is_enough_for(
  rule: Rule,
  covered: [Need],
  observed: Observations,
  min_paths: Int,
  min_files: Int,
) -> Bool {
  proved require every need in covered { rule.covers(need) }
  claim if result {
    has_paths(rule, observed, min_paths) and has_files(rule, observed, min_files)
  }

  var paths = Set<List<u8>>(), files = Set<List<u8>>()
  for need in covered {
    invariant every path in paths { is_path_for(rule, path, observed) }
    invariant every file in files { is_file_for(rule, file, observed) }

    for file in counted_files(need, observed) {
      invariant every path in paths { is_path_for(rule, path, observed) }
      invariant every each in files { is_file_for(rule, each, observed) }

      paths.add(need.target)
      files.add(file)
    }

    // Stopping here saves a lookup for each other file in a large folder.
    if paths.size >= min_paths and files.size >= min_files {
      prove every others: Set<List<u8>> {
        if every path in paths { others.has(path) } { paths.size <= others.size }
      }

      prove every others: Set<List<u8>> {
        if every file in files { others.has(file) } { files.size <= others.size }
      }

      return true
    }
  }

  false
}

// No path counts twice, since any smaller set of paths leaves out one that counts.
pub spec fn has_paths(rule: Rule, observed: Observations, count: Int) -> Bool {
  every paths: Set<List<u8>> {
    paths.size >= count
      or any path: List<u8> { is_path_for(rule, path, observed) and not paths.has(path) }
  }
}

// The same for files.
pub spec fn has_files(rule: Rule, observed: Observations, count: Int) -> Bool {
  every files: Set<List<u8>> {
    files.size >= count
      or any file: List<u8> { is_file_for(rule, file, observed) and not files.has(file) }
  }
}

// A path counts only if some file does there.
pub spec fn is_path_for(rule: Rule, path: [u8], observed: Observations) -> Bool {
  need = Need { access: rule.access, target: path }
  rule.covers(need) and any file: List<u8> { is_counted(file, need, observed) }
}

pub spec fn is_file_for(rule: Rule, file: [u8], observed: Observations) -> Bool {
  any need, _ in observed { rule.covers(need) and is_counted(file, need, observed) }
}
