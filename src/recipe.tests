const limits = "hold 2d\npause 30m\n"

test "a recipe is read" {
  recipe = parse("""
    rinse water
    chemical caustic rinse 5m
    chemical peracetic no-rinse
    step pre-rinse water 90s
    step hot-caustic caustic 20m 70.5C
    {limits}
    """)
  expect recipe.liquids.map(liquid => liquid.kind) == [:beer, :rinse, :chemical(5m), :chemical(0s)]
  expect recipe.steps.map(step => (step.name, step.liquid.name, step.time))
    == [("pre-rinse", "water", 90s), ("hot-caustic", "caustic", 20m)]
  expect recipe.steps[0].min_celsius is none and recipe.steps[1].min_celsius == 70.5
  expect recipe.hold == 48h and recipe.pause == 30m
}

test "a wrong line is refused, with its number" {
  wrong = each(
    "soak water",
    "rinse water",
    "rinse beer",
    "chemical acid",
    "step a acid 5m",
    "step a beer 5m",
    "step a water 0s",
    "step a water -5m",
    "step a water 5",
    "step a water 5ms",
    "step a water 5m 70",
    "hold 1h",
  )
  expect parse("rinse water\n{limits}{wrong}") fails Mistake { line: 4, .. }
}

test "a recipe needs a step and both limits" {
  rest = each(limits, "step a water 5m\nhold 1h", "step a water 5m\npause 1h")
  expect parse("rinse water\n{rest}") fails Mistake { line: none, .. }
}
