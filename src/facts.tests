test "every first memory leads somewhere" {
  memory = each(Fact.all.filter(fact => not fact.is_conclusion()))
  expect Fact.all.any(fact => fact.premises().has(memory))
}

test "every bank remembers one thing about the crew" {
  bank = each(Bank.all)
  expect Fact.all.count(fact => fact.origin() == bank and fact.topic == :crew) == 1
}

test "a fear's answer is a sound conclusion" {
  answer = each(Fact.all.filter_map(fact => fact.answer()))
  expect answer.is_conclusion() and not answer.is_fear()
}
