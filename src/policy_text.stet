// A policy as text, with a rule on each line: an access and a target, as in `read /usr/include/*`.
part proofs/policy_text

import ./calls
import ./names
import ./needs
import ./policy { Access, Need, Rule, Scope }
import ./syntax { SyntaxError }

const byte_order_mark = "\u{feff}"

pub fn rule_text(rule: Rule) -> Text {
  // Whatever its target holds, it's written as that one rule.
  claim not result.has('\n') and not result.has('#')
  claim if rule.scope is :exact or rule.target.ends_with("/") { lists(result, [rule]) }

  wildcard = wildcard_for(rule.scope)
  target = names.show(rule.target)
  proof written_as_one_rule(rule, target, wildcard)
  "{rule.access.name} {target}{wildcard}"
}

table wildcard_for(scope: Scope) -> Str {
  :exact  => ""
  :folder => "*"
  :tree   => "**"
}

// Returns a whole line that has no rule.
pub fn comment(indent: Str, remark: Str) -> Text {
  proved require not remark.has('\n') and every byte in indent.bytes { byte == ' ' }
  claim statements(result).is_empty() and result.ends_with("\n")
  claim if indent.is_empty() { result.starts_with("#") }

  "{indent}# {remark}\n"
}

pub fn parse(text: Str) -> List<Rule> {
  spec body = text.trim_prefix(byte_order_mark).bytes

  // It gives the rules that the text lists, in order, and no others.
  claim if succeeds {
    lists(body, result) and every rule in result { is_usable(rule) }
  }

  // It refuses a text only if that has a mistake.
  claim every listed: List<Rule> {
    if lists(body, listed) and every rule in listed { is_usable(rule) } {
      succeeds and result == listed
    }
  }

  var rules = List<Rule>(), number = 0
  spec var done: List<Statement> = []
  for line in text.trim_prefix(byte_order_mark).bytes.split('\n') {
    invariant done + statements_on(_rest.remaining()) == statements(body)
    invariant spell(done, rules) and every rule in rules { is_usable(rule) }

    number += 1
    words = statement_on(line)
    if words.is_empty() { continue }
    prove statements(body).get(rules.size) == words
    rules.push(parse_rule(words, number))
    spec done = done + [words]
  }

  rules
}

fn statement_on(line: [u8]) -> List<[u8]> {
  claim result == before_comment(line.word_list())

  var words = List<[u8]>()
  for word in line.words() {
    invariant words + before_comment(_rest.remaining()) == before_comment(line.word_list())

    if word.starts_with("#") { break }
    words.push(word)
  }

  words
}

fn parse_rule(words: [[u8]], line: Int) -> Rule {
  claim if succeeds { spells(words, result) and is_usable(result) }
  claim every rule: Rule {
    if spells(words, rule) and is_usable(rule) { succeeds and result == rule }
  }

  if words.any(word => word.has('#')) {
    fail SyntaxError {
      line,
      message: "a # has to be written as %23, or follow a space to begin a comment",
    }
  }

  access = Access.all.first_where(each => words.first() == each.name.bytes) else fail SyntaxError {
    line,
    message: "expected one of {Access.all.map(each => each.name).join(", ")}",
  }

  word = words.get(1) else []
  (written, after_star) = word.cut('*')
  scope: Scope = match after_star {
    none => :exact
    some([]) if written.ends_with("/") => :folder
    some(['*']) if written.ends_with("/") => :tree
    else => fail SyntaxError { line, message: "a * has to be the whole of a path's last name" }
  }

  target = written.percent_decode()
    else fail SyntaxError { line, message: "a % needs two hex digits after it" }
  rule = Rule { access, target, scope }

  // A rule that no call could match is a slip, which the administrator would want to hear of.
  if not can_match(rule) {
    fail SyntaxError { line, message: "expected {expected_target(access)}" }
  }

  if is_too_long(rule) {
    fail SyntaxError {
      line,
      message: "a call's path has at most {calls.max_string_size.with_commas()} bytes",
    }
  }

  if words.size > 2 or not is_plain(word) {
    fail SyntaxError { line, message: "a space or another unusual byte has to be written as %XX" }
  }

  rule
}

// Reads a path that's spelled as it would be in a rule for just that path.
pub fn parse_path(word: [u8]) -> List<u8>? {
  claim every path: List<u8> {
    (result == some(path))
      == (spells(["stat".bytes, word], Rule { access: :stat, target: path, scope: :exact })
        and is_usable(Rule { access: :stat, target: path, scope: :exact }))
  }

  // A rule for `stat` can only name a path.
  rule = parse_rule(["stat".bytes, word], 1) catch SyntaxError(_) { return none }
  if rule.scope is :exact { rule.target } else { none }
}

fn is_plain(word: [u8]) -> Bool { word.all(byte => byte is '!'..='~' and byte != '"') }

// The words on a line, before any comment.
type Statement = List<List<u8>>

// The text's statements are just these rules, in order.
pub spec fn lists(text: [u8], rules: [Rule]) -> Bool { spell(statements(text), rules) }

pub spec fn statements(text: [u8]) -> List<Statement> { statements_on(text.parts('\n')) }

spec fn statements_on(lines: [List<u8>]) -> List<Statement> {
  line = lines.first() else return []
  words = before_comment(line.word_list())
  (if words.is_empty() { [] } else { [words] }) + statements_on(lines[1..])
}

// Only a # at the start of a word begins a comment.
spec fn before_comment(words: [List<u8>]) -> Statement {
  word = words.first() else return []
  if word.first() == '#' { [] } else { [word] + before_comment(words[1..]) }
}

spec fn spell(written: [Statement], rules: [Rule]) -> Bool {
  written.size == rules.size and every index, rule in rules { spells(written[index], rule) }
}

spec fn spells(words: [List<u8>], rule: Rule) -> Bool {
  word = words.get(1) else []
  (written, after_star) = word.cut('*')
  words.first() == rule.access.name.bytes
    and words.size <= 2
    and not word.has('#')
    and (every byte in word { byte is '!'..='~' and byte != '"' })
    and written.percent_decoded(false) == some(rule.target)
    and match rule.scope {
      :exact => after_star is none
      :folder => after_star is some(rest) and rest.is_empty() and written.ends_with("/")
      :tree => after_star is some(rest) and rest == "*".bytes and written.ends_with("/")
    }
}

pub fn is_usable(rule: Rule) -> Bool { can_match(rule) and not is_too_long(rule) }

// So a call that couldn't be decoded is never allowed, whatever a policy says.
pub proof fn no_rule_allows_invalid(rule: Rule) {
  require is_usable(rule)
  claim not rule.covers(Need { access: :call, target: "invalid".bytes })
}

fn can_match(rule: Rule) -> Bool {
  match rule.access {
    :call => needs.plain_calls.any(call => call.name.bytes == rule.target)
    :connect => calls.is_address(rule.target)
    :read | :write if rule.target == "pipe".bytes or rule.target == "console".bytes => true
    else => {
      path = if rule.scope is :exact { rule.target } else { concat([rule.target, "file"]) }
      not path.has(0) and names.resolve("/", path) == path
    }
  }
}

// A rule for a folder or a tree has to leave room for a name.
fn is_too_long(rule: Rule) -> Bool {
  rule.target.size + Int(rule.scope is not :exact) > calls.max_string_size
}

fn expected_target(access: Access) -> Text {
  match access {
    :call => "one of {needs.plain_calls.map(call => call.name).join(", ")}"
    :connect => "an address like 10.0.0.7:443"
    else => "an absolute path with no '.', '..' or empty name"
  }
}
