import random { Rng }
import ./named_paths { NamedPath }
import ./draft
import ./observations { Observation }
import ./policy { Access }
import ./samples

// "a-b" sorts between "a" and what's inside "a".
table Name | text: Str {
  a        | "a"
  a_b      | "a-b"
  b        | "b"
}

type Place = List<Name>

fn path_of(place: [Name]) -> List<u8> { "/{place.map(name => name.text).join("/")}".into_bytes() }

type History = plain | renamed_from_one | renamed_from_two | only_moved

data Use { place: Place, history: History }

// The files that count for it, by their first paths.
fn Use.files(self, access: Access) -> List<List<u8>> {
  if access is :chdir | :list | :mkdir | :rmdir { return [path_of(@place)] }
  match @history {
    :renamed_from_one => ["/one".bytes]
    :renamed_from_two => ["/two".bytes, "/three".bytes]
    :only_moved if access is :read => []
    :plain | :only_moved => [path_of(@place)]
  }
}

// The uses are all of one kind. The inputs are the programs that the runs started with. If the uses
// are changes, the runs also pass the `pages` to `stat`, and write or delete some files. If the
// uses are writes or deletes, the runs open the `created` files with CREATE.
data Training {
  uses: List<Use>,
  inputs: List<Place>,
  pages: List<Place>,
  otherwise_changed: List<Place>,
  created: List<Place>,
  private: List<Place>,
  outputs: List<Place>,
  folder_at: Threshold,
  tree_at: Threshold?,
}

// Most places are below /a, so that they're often close to earning a tree.
fn random_place(edit rng: Rng) -> Place {
  var place: Place = if rng.below(8) == 0 { [] } else { [:a] }
  for _ in 0..=rng.below(3) { place.push(Name.all[rng.below(3)]) }
  place
}

fn random_training(edit rng: Rng) -> Training {
  inputs = List.filled_by(rng.below(3), _ => random_place(edit rng))
  Training {
    uses: List.filled_by(rng.below(12), _ => Use {
      place: random_place(edit rng),
      history: History.all[rng.below(4)],
    }),
    inputs,
    pages: List.filled_by([0, 0, 2, 12][rng.below(4)], _ => random_place(edit rng)),
    otherwise_changed: inputs.first_items(rng.below(3)),
    created: inputs.last_items(rng.below(3)),
    private: List.filled_by(rng.below(3), _ => random_place(edit rng).first_items(rng.below(20))),
    outputs: List.filled_by(rng.below(3), _ => random_place(edit rng).first_items(rng.below(4))),
    folder_at: 2 + rng.below(4),
    tree_at: if rng.below(8) == 0 { none } else { 2 + rng.below(2) },
  }
}

fn Training.drafted(self, access: Access) -> Set<Rule> {
  var others = List<Need>()
  if access is :write | :create | :delete {
    other: Access = if access is :write { :delete } else { :write }
    others.extend(@pages.map(place => Need { access: :stat, target: path_of(place) }))
    others.extend(@otherwise_changed.map(place => Need { access: other, target: path_of(place) }))
  }

  if access is :write | :delete {
    others.extend(@created.map(place => Need { access: :create, target: path_of(place) }))
  }

  var observed = samples.observations_of(others)
  for use in @uses {
    need = Need { access, target: path_of(use.place) }
    edit seen = observed.get_or_insert(need, Observation {})
    for file in use.files(access) {
      seen.count_file(if file == need.target { none } else { file })
    }
  }

  private = @private.map(place => NamedPath { path: path_of(place) })
  outputs = @outputs.map(place => NamedPath { path: path_of(place) })
  widening = Widening { folder_at: @folder_at, tree_at: @tree_at, private, outputs }
  rules = draft.draft(observed, @inputs.map(place => path_of(place)), widening).keys()
  Set.of(rules.filter(rule => rule.access == access))
}

// From here on is a plain model of which wide rules are earned, on lists of names.
fn is_inside(place: [Name], folder: [Name], scope: policy.Scope) -> Bool {
  place.starts_with(folder)
    and (place.size == folder.size + 1 or (scope is :tree and place.size > folder.size))
}

fn Training.earns(self, access: Access, folder: [Name], scope: policy.Scope) -> Bool {
  counted = @uses.filter(use => is_inside(use.place, folder, scope) and use.files(access).size > 0)
  places = Set.of(counted.map(use => use.place))
  files = Set.of(counted.flat_map(use => use.files(access)))
  protected = if @outputs.any(output => folder.starts_with(output)) {
    @inputs.filter(input => not @otherwise_changed.has(input))
  } else {
    @inputs + @pages
  }

  has_unchanged_input =
    protected.any(input => is_inside(input, folder, scope) and not places.has(input))
  if access is :exec
      or min(places.size, files.size) < @folder_at
      or (access is :write | :create | :delete and has_unchanged_input)
      or @private.any(place => is_inside(place, folder, scope) or folder.starts_with(place)) {
    return false
  }

  is_for_folders = access is :chdir | :list | :mkdir | :rmdir
  if scope is :folder { return not is_for_folders }

  subfolders = Name.all.count(
    name => places.any(
      place => place[folder.size] == name and (is_for_folders or place.size > folder.size + 1)
    )
  )
  not folder.is_empty() and @tree_at is some(count) and min(subfolders, files.size) >= count
}

fn Training.widest_rule(self, access: Access, place: [Name]) -> Rule {
  for scope in [policy.Scope.tree, :folder] {
    for depth in 0..place.size {
      folder = place[..depth]
      if is_inside(place, folder, scope) and @earns(access, folder, scope) {
        target = if depth == 0 { path_of(folder) } else { concat([path_of(folder), "/"]) }
        return Rule { access, target, scope }
      }
    }
  }

  Rule { access, target: path_of(place), scope: :exact }
}

test "uses earn just the rules that a plain model gives, in either order" (seed: u64) {
  var rng = random.new(seed)
  for _ in 0..40 {
    training = random_training(edit rng)
    for access in Access.all.filter(access => access is not :call | :connect) {
      expected = Set.of(training.uses.map(use => training.widest_rule(access, use.place)))
      expect training.drafted(access) == expected
      expect Training { ..training, uses: training.uses.reversed() }.drafted(access) == expected
    }
  }
}

test "--output changes only the rules for changes below its paths" (seed: u64) {
  var rng = random.new(seed)
  for _ in 0..40 {
    training = random_training(edit rng)
    named = training.outputs.map(place => "/{place.map(name => name.text + "/").join("")}")
    for access in Access.all.filter(access => access is not :call | :connect) {
      rules = training.drafted(access)
      plain = Training { ..training, outputs: [] }.drafted(access)
      for rule in rules.difference(plain).union(plain.difference(rules)) {
        expect rule.access is :write | :create | :delete
        expect named.any(folder => rule.target.starts_with(folder))
      }
    }
  }
}
