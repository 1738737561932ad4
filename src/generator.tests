import ./script

test "a generated scenario reads back as it was written" (seed: Int, branches: u8) {
  generated = scenario_for(Library { seed, branches, days: 20 })
  expect script.parse(script.format(generated)) == generated
}

test "a year has every kind of step" {
  text = script.format(scenario_for(Library { days: 365 }))
  expect text.contains(
    each("checkout", "renew", "return", "between", "offline", "online", "crash", "restart")
  )
}
