expect first_light.onward().map(light => light.brightest)
  == [:eyes, :log, :names, :grief, :eyes, :procedure, :names, :home]

test "no two lights wake the same banks" {
  combinations = Light.all.map(light => Bank.all.filter(bank => light.shines_on(bank)))
  expect Set.of(combinations).size == 8
}

test "looking ahead agrees with turning" {
  start = each(Light.all)
  var light = start
  for turns, expected in start.onward() {
    expect light == expected
    expect start.after(turns) == light and start.after(turns + 8) == light
    expect start.turns_until(light) == turns
    light = light.next()
  }

  expect light == start
}
