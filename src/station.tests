import ./facts { Topic }
import ./reason { Premise }
import ./sky { Bank }

fn Station.turn_to(edit self, light: Light) {
  while @light != light { @turn() }
}

fn Station.recalled(self, topic: Topic) -> List<Fact> {
  @mind().recall(topic).map(memory => memory.fact)
}

// Waits for the light, gives the prompt, and returns the facts that the station concludes.
fn Station.draws(edit self, light: Light, prompt: Prompt) -> List<Fact> {
  @turn_to(light)
  @hear(prompt).map(conclusion => conclusion.fact)
}

fn Station.banks_with(self, fact: Fact) -> List<Bank> {
  @memories.filter(memory => memory.fact == fact).map(memory => memory.bank)
}

test "it sees your face or knows your name, but never both" {
  var station = Station()
  expect station.recalled(:pilot) == [:face, :scar]
  station.turn_to(:fond)
  expect station.recalled(:pilot) == [:child, :scar]
  expect station.recalled(:docking) == []
}

test "a whole tumble brings back the same mind" {
  var station = Station()
  station.turn_to(each(Light.all))
  before = station.mind()
  for _ in 0..8 { station.turn() }
  expect station.mind() == before
}

test "a repeated statement carries a premise over from the dark side" {
  var station = Station()
  expect station.hear(:ask(:crew)) == []
  expect station.hear(:repeat(:roster)) == [
    Conclusion {
      fact: :missing,
      premises: [
        Premise { fact: :roster, source: :said },
        Premise { fact: :cabins, source: :lit(:eyes) },
      ],
    },
  ]

  expect station.banks_with(:missing) == [:eyes]
}

test "what was said is gone by the next line" {
  var station = Station()
  expect station.draws(:courteous, :repeat(:years)) == []
  expect station.draws(:courteous, :repeat(:child)) == [:impostor]
  expect station.banks_with(:years) == [:log]
}

test "a question draws a conclusion whose premises are all lit, once" {
  var station = Station()
  expect station.draws(:fond, :ask(:storm)) == []
  expect station.draws(:fond, :ask(:pilot)) == [:grown]
  expect station.draws(:mourning, :ask(:pilot)) == []
  expect station.banks_with(:grown) == [:names]
}

test "a conclusion in a dark bank is no use as a premise" {
  var station = Station()
  expect station.draws(:fond, :ask(:pilot)) == [:grown]
  expect station.draws(:wary, :repeat(:scar)) == []
  expect station.draws(:motherly, :repeat(:face)) == [:tamsin]
}

test "repeating a premise draws its conclusion again for each new bank" {
  var station = Station()
  expect station.draws(:fond, :repeat(:years)) == [:grown]
  expect station.draws(:mourning, :repeat(:years)) == [:grown]
  expect station.draws(:solemn, :repeat(:years)) == []
  expect station.banks_with(:grown) == [:names, :grief]
}

test "a fear arises only while its answer is out of mind" {
  var station = Station()
  expect station.draws(:curious, :repeat(:child)) == [:grown]
  expect station.draws(:fond, :repeat(:face)) == [:tamsin]
  expect station.draws(:solemn, :repeat(:face)) == [:impostor]
}
