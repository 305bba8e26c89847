// What machine files and their programs share: one statement on each line, comments after #, and
// quoted strings. Policies use only `SyntaxError`, and have their own rule for # in policy_text.
import scan { Scanner }

pub data SyntaxError { line: Int, message: Text }

const word_bytes = ascii_set_where(c => c is '!'..='~' and c != '#' and c != '"')

// Calls `parse` for each line that has a statement, all of which it has to consume.
pub fn each_statement(
  lines: [Str],
  first_line: Int,
  parse: fn(edit Scanner) fails scan.ParseError,
) {
  for index, line in lines { parse_line(line, first_line + index, parse) }
}

pub fn parse_line(
  line: Str,
  number: Int,
  parse: fn(edit Scanner) fails scan.ParseError | SyntaxError,
) {
  var input = scan.new(line, scan.Comments { line: "#" })
  if input.skip_to_token() is none { return }
  {
    parse(edit input)
    input.expect_end()
  } catch scan.ParseError(e) {
    fail SyntaxError { line: number, message: e.message }
  }
}

// Reads up to the next space.
pub fn word(edit input: Scanner) -> Text { input.eat_word(word_bytes) }

// Reads a string in double quotes, which may have the escapes \n, \t, \\, \" and \xFF.
pub fn string(edit input: Scanner) -> List<u8> {
  input.expect_token("\"")
  var bytes = List<u8>()
  loop {
    bytes.extend(input.eat_until_one_of(ascii_set("\"\\")))
    if input.eat("\"") { return bytes }
    if not input.eat("\\") { fail input.error("the string has no closing quote") }
    bytes.push(escape(edit input) else fail input.error("the string has an unknown escape"))
  }
}

fn escape(edit input: Scanner) -> u8? {
  match try input.next() {
    'n' => '\n'
    't' => '\t'
    '\\' => '\\'
    '"' => '"'
    'x' => {
      high = try (try input.next()).to_digit(16)
      low = try (try input.next()).to_digit(16)
      u8(16 * high + low)
    }
    else => none
  }
}
