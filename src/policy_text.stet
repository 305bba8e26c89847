// A policy as text, with a rule on each line: an access and a target, as in `read /usr/include/*`.
import scan { Scanner }
import ./calls
import ./names
import ./needs
import ./policy { Access, Rule }
import ./syntax

pub fn rule_text(rule: Rule) -> Text {
  wildcard = if rule.scope is :folder { "*" } else { "" }
  "{rule.access.name} {names.show(rule.target)}{wildcard}"
}

pub fn parse(text: Str) -> List<Rule> {
  var rules = List<Rule>()
  syntax.each_statement(text.lines(), 1, (edit input) => rules.push(parse_rule(edit input)))
  rules
}

fn parse_rule(edit input: Scanner) -> Rule {
  access = Access.from_name(syntax.word(edit input))
    else fail input.error("expected one of {Access.all.map(each => each.name).join(", ")}")

  (written, after_star) = syntax.word(edit input).cut('*')
  if after_star is some(rest) and not (rest.is_empty() and written.ends_with("/")) {
    fail input.error("a * has to be the whole of a path's last name")
  }

  target = written.bytes.percent_decode() else fail input.error("a % needs two hex digits after it")
  rule = Rule { access, target, scope: if after_star is none { :exact } else { :folder } }

  // A rule that no call could match is a slip, which the administrator would want to hear of.
  if not can_match(rule) { fail input.error("expected {expected_target(access)}") }
  if is_too_long(rule) {
    fail input.error("a call's path has at most {calls.max_string_size.with_commas()} bytes")
  }

  rule
}

fn can_match(rule: Rule) -> Bool {
  match rule.access {
    :call => needs.plain_calls.any(call => call.name.bytes == rule.target)
    :connect => calls.is_address(rule.target)
    :read | :write if rule.target == "pipe".bytes or rule.target == "console".bytes => true
    else => {
      path = if rule.scope is :folder { concat([rule.target, "file"]) } else { rule.target }
      not path.has(0) and names.resolve("/", path) == path
    }
  }
}

// A folder's rule has to leave room for a name.
fn is_too_long(rule: Rule) -> Bool {
  rule.target.size + Int(rule.scope is :folder) > calls.max_string_size
}

fn expected_target(access: Access) -> Text {
  match access {
    :call => "one of {needs.plain_calls.map(call => call.name).join(", ")}"
    :connect => "an address like 10.0.0.7:443"
    else => "an absolute path with no '.', '..' or empty name"
  }
}
