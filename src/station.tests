import ./facts { Topic }

fn Station.turn_to(edit self, light: Light) {
  while @light != light { @turn() }
}

fn Station.recalled(self, topic: Topic) -> List<Fact> {
  @mind().recall(topic).map(memory => memory.fact)
}

test "it sees your face or knows your name, but never both" {
  var station = Station()
  expect station.recalled(:pilot) == [:face, :scar]
  station.turn_to(:fond)
  expect station.recalled(:pilot) == [:child, :scar]
  expect station.recalled(:docking) == []
}

test "a whole tumble brings back the same mind" {
  var station = Station()
  station.turn_to(each(Light.all))
  before = station.mind()
  for _ in 0..8 { station.turn() }
  expect station.mind() == before
}
