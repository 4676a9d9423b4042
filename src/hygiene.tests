import ./recipe as recipes
import ./units { Celsius }

fn three_steps() -> Recipe {
  recipes.parse("""
    rinse water
    chemical caustic rinse 5m
    chemical peracetic no-rinse
    step pre-rinse water 5m
    step hot-caustic caustic 20m 70C
    step final-rinse water 5m
    hold 48h
    pause 30m
    """)
}

fn minute(n: Int) -> Moment { Moment.epoch() + 1m * n }

fn Hygiene.liquid(self, name: Str) -> Liquid {
  @wash.recipe.liquids.first_where(liquid => liquid.name == name) else panic("it's in the recipe")
}

fn Hygiene.run(edit self, name: Str, from: Int, to: Int, celsius: Celsius? = none) {
  @flush(Flush { liquid: @liquid(name), from: minute(from), to: minute(to), celsius })
}

// Ends at minute 30.
fn washed(recipe: Recipe) -> Hygiene {
  var pipe = Hygiene.new(recipe)
  pipe.run("water", 0, 5)
  pipe.run("caustic", 5, 25, 70)
  pipe.run("water", 25, 30)
  pipe
}

fn caustic_left(rinse_left: Duration) -> Fault {
  :unrinsed(Residue { chemical: "caustic", rinse_left })
}

test "a washed pipe is clean for exactly the hold time" {
  recipe = three_steps()
  expect Hygiene.new(recipe).faults(minute(0)) == [:unwashed]
  expect washed(recipe).faults(minute(30) + 48h) == []
  expect washed(recipe).faults(minute(31) + 48h) == [:stood(48h + 1m)]
}

test "a step that's short, cool or unmeasured doesn't count" {
  recipe = three_steps()
  var pipe = Hygiene.new(recipe)
  pipe.run("water", 0, 5)
  match each(0..3) {
    0 => pipe.run("caustic", 5, 24, 80)
    1 => pipe.run("caustic", 5, 25, 69.99)
    else => pipe.run("caustic", 5, 25)
  }

  pipe.run("water", 25, 30)
  expect pipe.faults(minute(30)) == [:unwashed]
}

test "steps out of order don't count" {
  recipe = three_steps()
  var pipe = Hygiene.new(recipe)
  pipe.run("caustic", 0, 20, 80)
  pipe.run("water", 20, 40)
  expect pipe.faults(minute(40)) == [:unwashed]
}

test "a step adds up across a pause, but a longer break abandons the wash" {
  recipe = three_steps()
  gap = each(30, 31)
  var pipe = Hygiene.new(recipe)
  pipe.run("water", 0, 5)
  pipe.run("caustic", 5, 15, 70)
  pipe.run("caustic", 15 + gap, 25 + gap, 70)
  pipe.run("water", 25 + gap, 30 + gap)
  expect pipe.faults(minute(70)).is_empty() == (gap == 30)
}

test "beer undoes a wash, and one that's under way" {
  recipe = three_steps()
  var pipe = washed(recipe)
  pipe.wet(pipe.liquid("beer"))
  expect pipe.faults(minute(30)) == [:unwashed]

  pipe.run("water", 30, 35)
  pipe.run("caustic", 35, 55, 70)
  pipe.wet(pipe.liquid("beer"))
  pipe.run("water", 55, 60)
  expect pipe.faults(minute(60)) == [:unwashed]
}

test "a chemical needs its whole rinse after it was last in the pipe" {
  recipe = three_steps()
  var pipe = washed(recipe)
  pipe.wet(pipe.liquid("caustic"))
  pipe.run("water", 30, 34)
  expect pipe.faults(minute(34)) == [caustic_left(1m)]

  pipe.wet(pipe.liquid("caustic"))
  pipe.run("peracetic", 34, 50)
  pipe.wet(pipe.liquid("water"))
  expect pipe.faults(minute(50)) == [caustic_left(5m)]

  pipe.run("water", 50, 55)
  pipe.run("peracetic", 55, 60)
  expect pipe.faults(minute(60)) == []
}

test "a long last step puts off the end of the wash, but a rinse on another day doesn't" {
  recipe = three_steps()
  var pipe = washed(recipe)
  pipe.run("water", 30, 45)
  pipe.run("water", 2000, 2100)
  expect pipe.wash.washed_at == minute(45)
}

test "one flush can serve two steps, but the same minute can't" {
  recipe = recipes.parse("rinse water\nstep a water 5m 80C\nstep b water 5m\nhold 1h\npause 1m")
  length = each(9, 10)
  var pipe = Hygiene.new(recipe)
  pipe.run("water", 0, length, 85)
  expect pipe.faults(minute(10)).is_empty() == (length == 10)
}

// Caustic takes longer to rinse out than the step after it lasts. The sanitizer may be left in.
fn two_chemicals_and_a_sanitizer() -> Recipe {
  recipes.parse("""
    rinse water
    chemical caustic rinse 10m
    chemical acid rinse 3m
    chemical peracetic no-rinse
    step hot-caustic caustic 20m 70C
    step first-rinse water 4m
    step descale acid 10m
    step second-rinse water 2m
    step sanitize peracetic 5m
    hold 4h
    pause 30m
    """)
}

// The second rinse may end as late as minute 50, and the sanitizer runs from then until minute 55.
fn sanitized(recipe: Recipe, first_rinse: Int, second_rinse: Int) -> Hygiene {
  var pipe = Hygiene.new(recipe)
  pipe.run("caustic", 0, 20, 70)
  pipe.run("water", 20, 20 + first_rinse)
  pipe.run("acid", 30, 40)
  pipe.run("water", 40, 40 + second_rinse)
  pipe.run("peracetic", 50, 55)
  pipe
}

test "each of two chemicals needs its own rinse, though one rinse can serve both" {
  recipe = two_chemicals_and_a_sanitizer()
  acid_left: Fault = :unrinsed(Residue { chemical: "acid", rinse_left: 1m })
  expect sanitized(recipe, 10, 3).faults(minute(55)) == []
  expect sanitized(recipe, 10, 2).faults(minute(55)) == [acid_left]
  expect sanitized(recipe, 4, 6).faults(minute(55)) == []
  expect sanitized(recipe, 4, 5).faults(minute(55)) == [caustic_left(1m)]
}

test "a wash that ends in a no-rinse sanitizer is dated by the sanitizer, and not by later water" {
  recipe = two_chemicals_and_a_sanitizer()
  var pipe = sanitized(recipe, 10, 3)
  if each(false, true) { pipe.run("water", 55, 60) }
  expect pipe.faults(minute(55) + 4h) == []
  expect pipe.faults(minute(56) + 4h) == [:stood(4h + 1m)]
}

test "sanitizer alone doesn't renew a wash that has stood for longer than a pause" {
  recipe = two_chemicals_and_a_sanitizer()
  gap = each(30, 31)
  var pipe = sanitized(recipe, 10, 3)
  pipe.run("peracetic", 55 + gap, 100)
  expect pipe.wash.washed_at == minute(if gap == 30 { 100 } else { 55 })
}

test "the last step may come late, if other liquids have kept the wash going" {
  recipe = three_steps()
  var pipe = washed(recipe)
  pipe.run("peracetic", 30, 200)
  expect pipe.wash.washed_at == minute(30)
  pipe.run("water", 200, 205)
  expect pipe.wash.washed_at == minute(205)
}

test "a late last step moves the end of a wash only once it has had its whole time again" {
  recipe = three_steps()
  gap = each(30, 31)
  var pipe = washed(recipe)
  pipe.run("peracetic", 30, 30 + gap)
  pipe.run("water", 30 + gap, 65)
  expect pipe.wash.washed_at == minute(if gap == 30 { 65 } else { 30 })
  pipe.run("water", 95, 96)
  expect pipe.wash.washed_at == minute(96)
}

test "an unfinished last step starts over too, but the steps before it stand" {
  recipe = three_steps()
  var pipe = Hygiene.new(recipe)
  pipe.run("water", 0, 5)
  pipe.run("caustic", 5, 25, 70)
  pipe.run("water", 25, 29)
  pipe.run("peracetic", 29, 60)
  pipe.run("water", 60, 64)
  expect pipe.faults(minute(64)) == [:unwashed]
  pipe.run("water", 64, 65)
  expect pipe.faults(minute(65)) == []
}

test "flow that's too cool doesn't keep a hot last step going" {
  recipe = recipes.parse("rinse water\nstep scald water 5m 80C\nhold 1h\npause 10m")
  var pipe = Hygiene.new(recipe)
  pipe.run("water", 0, 5, 85)
  pipe.run("water", 5, 16, 60)
  pipe.run("water", 16, 17, 85)
  expect pipe.wash.washed_at == minute(5)
}
