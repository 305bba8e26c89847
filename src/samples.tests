// Short ways to write needs and rules in tests, and small needs to generate.
import ./observations { Observation, Observations }
import ./policy { Access, Need, Rule }
import ./widening { Threshold, Widening }

pub fn need(access: Access, target: Str) -> Need { Need { access, target: target.bytes } }

pub fn exact(access: Access, target: Str) -> Rule {
  Rule { access, target: target.bytes, scope: :exact }
}

pub fn folder(access: Access, target: Str) -> Rule {
  Rule { access, target: target.bytes, scope: :folder }
}

pub fn all_below(access: Access, target: Str) -> Rule {
  Rule { access, target: target.bytes, scope: :tree }
}

// What's observed if calls have these needs, and no file is renamed.
pub fn observations_of(needs: [Need]) -> Observations {
  Map.of(needs, each => (each, Observation { counts_unrenamed_file: true }))
}

pub fn widen_at(files: Threshold) -> Widening { Widening { folder_at: files } }

// There are few of these, so that generated needs often share a folder or the start of a name.
pub table Use | access: Access {
  reading     | :read
  writing     | :write
  running     | :exec
}

pub table Place | text: Str {
  root          | "/"
  a             | "/a/"
  ab            | "/ab/"
  below_a       | "/a/a/"
  no_path       | ""
}

pub table Name | text: Str {
  a            | "a"
  ab           | "ab"
  abc          | "abc"
  b            | "b"
  star         | "*"
}

pub data Sample { use: Use, place: Place, name: Name }

pub fn Sample.need(self) -> Need { need(@use.access, @place.text + @name.text) }

pub fn all_samples() -> List<Sample> {
  Use.all.flat_map(use => Place.all.flat_map(place => Name.all.map(name => Sample {
    use,
    place,
    name,
  })))
}
