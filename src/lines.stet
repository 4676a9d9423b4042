// What the three input files share: one statement on each line, made of words, with # for comments.

pub data Line { number: Int, words: List<Str> }

// Something wrong in an input file. It has no line if it's about the file as a whole.
pub data Mistake { line: Int?, message: Text }

pub fn Line.mistake(self, message: Str) -> Mistake { Mistake { line: @number, message } }

// An editor may show any of these as the end of a line, though only LF and CR LF are taken as one.
const other_line_ends: List<Text> = ["\r", "\u{85}", "\u{2028}", "\u{2029}"]

// Returns the lines that hold a statement.
pub fn split(text: Str) -> List<Line> {
  var lines = List<Line>()
  for index, raw in text.trim_prefix("\u{feff}").lines() {
    (statement, _) = raw.cut('#')
    line = Line { number: index + 1, words: statement.words().list() }

    // A comment would otherwise swallow all the lines that follow it.
    if other_line_ends.any(end => raw.trim_end().contains(end)) {
      fail line.mistake("each line has to end with LF or CR LF")
    }

    // Names end up in the report, so they mustn't be able to drive the terminal.
    if line.words.any(word => word.char_list().any(char => char.is_unsafe_to_print())) {
      fail line.mistake("there's a control character in this line")
    }

    if not line.words.is_empty() { lines.push(line) }
  }

  lines
}

test "comments, blank lines and a byte-order mark are left out" {
  expect split("\u{feff}a  b # c\r\n\n # d\n\te")
    == [Line { number: 1, words: ["a", "b"] }, Line { number: 4, words: ["e"] }]
}

expect split("a\nb\u{1b}[2J") fails Mistake { line: 2, .. }

test "a comment can't hide the lines after another kind of line end" {
  end = each("\r", "\u{85}", "\u{2028}", "\u{2029}")
  expect split("a\n# Monday{end}b{end}") fails Mistake { line: 2, .. }
}
