// How the statements of a text follow from those of its pieces.
part of policy_text

pub proof fn has_one_reading(text: [u8], rules: [Rule], others: [Rule]) {
  require lists(text, rules), lists(text, others)
  claim rules == others
}

pub proof fn lists_join(first: [u8], first_rules: [Rule], second: [u8], second_rules: [Rule]) {
  require first.ends_with("\n"), lists(first, first_rules), lists(second, second_rules)
  claim lists(first + second, first_rules + second_rules)

  statements_join(first, second)
}

pub proof fn statements_join(first: [u8], second: [u8]) {
  require first.is_empty() or first.ends_with("\n")
  claim statements(first + second) == statements(first) + statements(second)

  if not first.is_empty() {
    lines = first[..first.size - 1]
    split_at_newline(lines, [])
    split_at_newline(lines, second)
  }
}

proof fn split_at_newline(first: [u8], second: [u8]) {
  claim statements(first + ['\n'] + second) == statements(first) + statements(second)

  lines_join(first.parts('\n'), second.parts('\n'))
}

proof fn lines_join(first: [List<u8>], second: [List<u8>]) {
  claim statements_on(first + second) == statements_on(first) + statements_on(second)

  if not first.is_empty() { lines_join(first[1..], second) }
}

pub proof fn comment_is_ignored(start: [u8], spaces: [u8], comment: [u8]) {
  require every byte in spaces { byte == ' ' }
  require start.is_empty() or not spaces.is_empty()
  require not comment.has('\n')
  claim if not start.has('\n') and not start.has('#') {
    statements(start + spaces + "#" + comment + "\n") == statements(start)
  }

  if not start.has('\n') and not start.has('#') {
    line = start + spaces + ['#'] + comment
    split_at_newline(line, [])
    parts_one(line, '\n')
    parts_one(start, '\n')
    comment_adds_no_word(start, spaces, comment)
  }
}

proof fn comment_adds_no_word(text: [u8], spaces: [u8], comment: [u8]) {
  require every byte in spaces { byte == ' ' }
  require text.is_empty() or not spaces.is_empty()
  decreases text.size

  spec line = text + spaces + ['#'] + comment
  claim before_comment(line.word_list()) == before_comment(text.word_list())

  start = text.word_start(0)
  if start < text.size {
    end = text.word_end(start + 1)
    prove line.word_start(0) == start
    prove line.word_end(start + 1) == end
    prove line[end..] == text[end..] + spaces + ['#'] + comment
    prove line[start..end] == text[start..end]
    comment_adds_no_word(text[end..], spaces, comment)
  } else {
    prove line.word_start(0) == text.size + spaces.size
  }
}

proof fn written_as_one_rule(rule: Rule, target: [u8], wildcard: [u8]) {
  require every byte in target { byte is '!'..='~' and byte is not '#' | '*' | '"' }
  require target.percent_decoded(false) == some(rule.target)
  require wildcard == wildcard_for(rule.scope).bytes

  spec line = rule.access.name.bytes + " " + target + wildcard
  claim not line.has('\n') and not line.has('#')
  claim if rule.scope is :exact or target.ends_with("/") { lists(line, [rule]) }

  name = rule.access.name.bytes
  prove not line.has('\n') and not line.has('#')
  two_words(name, target + wildcard)
  parts_one(line, '\n')
  cut_join(target, '*', [])
  cut_join(target, '*', "*")
  prove statements(line) == [line.word_list()]
  prove (line.word_list().get(1) else []) == target + wildcard
  prove if rule.scope is :exact or target.ends_with("/") { spells(line.word_list(), rule) }
}

proof fn two_words(first: [u8], second: [u8]) {
  require not first.is_empty()
  require every byte in first { byte is '!'..='~' }
  require every byte in second { byte is '!'..='~' }
  claim (first + [' '] + second).word_list()
    == if second.is_empty() { [first] } else { [first, second] }
}
