// Times, lengths of time and temperatures, as the input files and the report write them.
import time
import ./lines { Line }

pub type Degrees = Decimal(2)

// No liquid in a cellar is outside this range, and a slip such as 720C mustn't count as hot.
pub type Celsius = Degrees where -20 <= it <= 150

pub const coldest: Celsius = -20

pub fn read_celsius(line: Line, word: Str) -> Celsius {
  parse_celsius(word)
    else fail line.mistake("expected a temperature from -20C to 150C, but found '{word}'")
}

fn parse_celsius(word: Str) -> Celsius? { Celsius.of(try Degrees.read(try word.strip_suffix("C"))) }

pub fn celsius_text(celsius: Celsius) -> Text { "{celsius.text().without_trailing_zeros()}C" }

// Reads a positive, whole number of seconds.
pub fn read_duration(line: Line, word: Str) -> Duration {
  if time.parse_duration(word) is some(length)
      and length > 0s
      and length.micros() % 1_000_000 == 0 {
    return length
  }

  fail line.mistake("expected a length of time such as 90s, 20m or 1h30m, but found '{word}'")
}

pub fn duration_text(length: Duration) -> Text {
  seconds = length.seconds()
  var text = ""
  if seconds >= 3600 { text.add("{seconds / 3600}h") }
  if seconds / 60 % 60 > 0 { text.add("{seconds / 60 % 60}m") }
  if seconds % 60 > 0 or seconds == 0 { text.add("{seconds % 60}s") }
  text
}

// The log keeps to one clock, so its times are treated as UTC and printed as they were written.
pub fn read_moment(line: Line, date: Str, time_of_day: Str) -> Moment {
  day = time.Date.parse(date)
    else fail line.mistake("expected a date such as 2027-01-04, but found '{date}'")
  if time.TimeOfDay.parse(time_of_day) is some(clock) and not time_of_day.has('.') {
    return day.at(clock)
  }

  fail line.mistake("expected a time such as 06:30 or 06:30:15, but found '{time_of_day}'")
}

pub fn moment_text(moment: Moment) -> Text {
  clock = time.time_of_day(moment)
  seconds = if clock.second == 0 { "" } else { ":{clock.second.zero_pad(2)}" }
  "{time.date(moment)} {clock.hour.zero_pad(2)}:{clock.minute.zero_pad(2)}{seconds}"
}

expect moment_text(Moment.epoch() + 25h + 5m) == "1970-01-02 01:05"
expect moment_text(Moment.epoch() + 7s) == "1970-01-01 00:00:07"
expect [0s, 90s, 20m, 1h + 5s, 50h].map(duration_text) == ["0s", "1m30s", "20m", "1h5s", "50h"]
expect parse_celsius("72.50C").map(celsius_text) == "72.5C"
expect parse_celsius("70C").map(celsius_text) == "70C"
expect parse_celsius(each("72", "160F", "720C", "-21C", "C")) is none
