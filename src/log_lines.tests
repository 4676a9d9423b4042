// The lines of a generated log, which the slow models read as well as the program.

// Nothing changes for `minutes` after it.
pub data Line { verb: Text, operands: List<Text>, minutes: Int = 0 }

// Reads a line such as "open W D".
pub fn line(text: Str, minutes: Int = 0) -> Line {
  words = text.words().list().map(word => "{word}")
  Line { verb: words[0], operands: words[1..], minutes }
}

// The log's file, which begins at midnight on 2027-01-04.
pub fn text_of(log: [Line]) -> Text {
  var text = "", now = 0
  for next in log {
    time = "{(now / 60).zero_pad(2)}:{(now % 60).zero_pad(2)}"
    text.add("2027-01-04 {time} {next.verb} {next.operands.join(" ")}\n")
    now += next.minutes
  }

  text
}
