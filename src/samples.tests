// Short ways to write needs and rules in tests.
import ./policy { Access, Need, Rule }

pub fn need(access: Access, target: Str) -> Need { Need { access, target: target.bytes } }

pub fn exact(access: Access, target: Str) -> Rule {
  Rule { access, target: target.bytes, scope: :exact }
}

pub fn folder(access: Access, target: Str) -> Rule {
  Rule { access, target: target.bytes, scope: :folder }
}
