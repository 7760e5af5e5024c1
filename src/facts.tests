test "every first memory leads somewhere" {
  memory = each(Fact.all.filter(fact => not fact.is_conclusion()))
  expect Fact.all.any(fact => fact.premises().has(memory))
}

test "every bank remembers one thing about the crew" {
  bank = each(Bank.all)
  expect Fact.all.count(fact => fact.origin() == bank and fact.topic == :crew) == 1
}

test "a fear's answer is a sound conclusion" {
  answer = each(Fact.all.filter_map(fact => fact.answer()))
  expect answer.is_conclusion() and not answer.is_fear()
}

// The claims all read Fact.premises, so they'd still hold if an argument lost or changed a premise.
test "each conclusion rests on the first memories that the story needs" {
  expect grounds(:missing) == [:roster, :cabins]
  expect grounds(:tamsin) == [:child, :face, :years, :scar]
  expect grounds(:escaped) == [:roster, :cabins, :cradle, :strapped]
  expect grounds(:shield) == [:roster, :cabins, :cradle, :holes, :strapped, :burn]
  expect grounds(:survived) == [:roster, :child, :cabins, :face, :cradle, :strapped, :years, :scar]
  expect Set.of(grounds(:berth_free)) == Set.of(grounds(:survived) + [:held])
  expect Set.of(grounds(:saved)) == Set.of(grounds(:survived) + [:holes, :burn, :door])
  expect grounds(:deaf) == [:holes, :silence, :dish]
  expect Set.of(grounds(:late)) == Set.of(grounds(:tamsin) + [:unsigned, :supper])
  expect grounds(:impostor) == [:child, :face]
  expect grounds(:killed) == [:muster, :door]
  expect Set.of(grounds(:abandoned)) == Set.of(grounds(:escaped) + [:no_call])
}

test "it can't be convinced without something from every bank" {
  bank = each(Bank.all)
  expect grounds(:cleared).any(fact => fact.origin() == bank)
}

// The first memories that an argument comes down to, in the story's order.
fn grounds(conclusion: Fact) -> List<Fact> {
  var needed = Set.of([conclusion])
  for fact in Fact.all.reversed() {
    if needed.has(fact) { needed.extend(fact.premises()) }
  }

  Fact.all.filter(fact => needed.has(fact) and not fact.is_conclusion())
}
