import ./small_cellar

// Describes the section's flushes.
fn flushes(section: Str, text: Str) -> List<Text> {
  given = small_cellar.with_log(text)
  (layout, runs) = (given.layout, given.played().runs)
  timelines = of_parts(layout, runs)
  timelines[layout.find_part(section) else panic("it's there")].contacts.filter_map(contact => {
    flush = try contact.as_flush(runs[contact.run].flow.liquids)
    heat = flush.celsius.map(units.celsius_text) else "-"
    "{flush.liquid.name} {units.duration_text(flush.to - flush.from)} {heat}"
  })
}

test "only one certain cleaning liquid, flowing through, is a flush" {
  expect flushes("main", "06:00 open W D X; start P\n06:05 stop P") == ["water 5m -"]
  expect flushes("branch", "06:00 open W D X; start P\n06:05 stop P") == []
  expect flushes("branch", "06:00 open W D X; unknown E; start P\n06:05 stop P") == []
  expect flushes("main", "06:00 open W D; unknown C; start P\n06:05 stop P") == []
  expect flushes("main", "06:00 open 1 D; start P\n06:05 stop P") == []
}

test "the time between two readings gets the lower one, and other time gets none" {
  log = """
    06:00 open C D; start P
    06:01 temp P 75C
    06:03 temp P 72C
    06:06 temp P 80C
    06:10 stop P
    """
  expect flushes("main", log)
    == ["caustic 1m -", "caustic 2m 72C", "caustic 3m 72C", "caustic 4m -"]
}

test "readings don't reach across another liquid or a stop" {
  between = each("06:01 open W; close C\n06:02 open C; close W", "06:01 stop P\n06:02 start P")
  log = "06:00 open C D; start P; temp P 80C\n{between}\n06:03 temp P 80C; stop P"
  expect flushes("main", log).all(flush => flush.ends_with("-"))
}

test "a branch that joins between two readings has only been measured once" {
  log = "06:00 open C D; start P; temp P 80C\n06:01 open X E\n06:03 temp P 75C; stop P"
  expect flushes("main", log) == ["caustic 1m 75C", "caustic 2m 75C"]
  expect flushes("branch", log) == ["caustic 2m -"]
}
