// What the training runs needed, and which of the files that they used count toward a wide rule.
// A file is known by its first path, so that renaming it doesn't make it count again.
import ./evidence { Evidence }
import ./policy { Need }

pub type Observations = Map<Need, Observation>

// The successful calls that had one need. It's possible that none of their files counts.
pub data Observation {
  evidence: Evidence = Evidence(),
  // Whether the file that began at the need's own path counts. That's the usual one, and a flag
  // saves keeping the path twice.
  counts_unrenamed_file: Bool = false,
  renamed_files: Set<List<u8>> = Set(),  // The first paths of the renamed files that count.
}

// `first_path` is none if the file was never renamed.
pub fn Observation.count_file(edit self, first_path: [u8]?) {
  if first_path is some(path) { @renamed_files.add(path) } else { @counts_unrenamed_file = true }
}

pub fn Observation.counts(self) -> Bool { @counts_unrenamed_file or not @renamed_files.is_empty() }

// Whether the file that began at this path counts for the need.
pub spec fn is_counted(file: [u8], need: Need, observed: Observations) -> Bool {
  observed.get(need) is some(seen)
    and (seen.renamed_files.has(file) or (seen.counts_unrenamed_file and file == need.target))
}

pub fn counted_files(need: Need, observed: Observations) -> List<List<u8>> {
  claim every file: List<u8> { result.has(file) == is_counted(file, need, observed) }

  seen = observed.get(need) else return []
  var files = seen.renamed_files.keys()
  if seen.counts_unrenamed_file { files.push(need.target) }
  files
}

pub fn count_paths(needs: [Need], observed: Observations) -> Size {
  // A path counts only if some file does there, and then only once.
  claim every paths: Set<List<u8>> {
    if every need in needs {
      counted_files(need, observed).is_empty() or paths.has(need.target)
    } {
      result <= paths.size
    }
  }

  Set.of(needs.filter_map(need => if observed[need].counts() {
    need.target[..]
  } else {
    none
  })).size
}

pub fn count_files(needs: [Need], observed: Observations) -> Size {
  // No file counts twice: any set that has them all is at least this large.
  claim every files: Set<List<u8>> {
    if every need in needs {
      every file in counted_files(need, observed) { files.has(file) }
    } {
      result <= files.size
    }
  }

  Set.of(needs.flat_map(need => counted_files(need, observed))).size
}
