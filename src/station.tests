import ./facts { Topic }
import ./reason { Hunch, Premise }
import ./sky { Bank }

fn Station.turn_to(edit self, light: Light) {
  while @light != light { @turn() }
}

fn Station.recalled(self, topic: Topic) -> List<Fact> {
  @mind().recall(topic).map(memory => memory.fact)
}

// Waits for the light, gives the prompt, and returns the facts that the station concludes.
fn Station.draws(edit self, light: Light, prompt: Prompt) -> List<Fact> {
  @turn_to(light)
  @hear(prompt).map(conclusion => conclusion.fact)
}

fn Station.banks_with(self, fact: Fact) -> List<Bank> {
  @memories.filter(memory => memory.fact == fact).map(memory => memory.bank)
}

test "it sees your face or knows your name, but never both" {
  var station = Station()
  expect station.recalled(:pilot) == [:face, :scar]
  station.turn_to(:fond)
  expect station.recalled(:pilot) == [:child, :scar]
  expect station.recalled(:docking) == []
}

test "a whole tumble brings back the same mind" {
  var station = Station()
  station.turn_to(each(Light.all))
  before = station.mind()
  for _ in 0..8 { station.turn() }
  expect station.mind() == before
}

test "a repeated statement carries a premise over from the dark side" {
  var station = Station()
  expect station.hear(:ask(:crew)) == []
  expect station.hear(:repeat(:roster)) == [
    Conclusion {
      fact: :missing,
      premises: [
        Premise { fact: :roster, source: :said },
        Premise { fact: :cabins, source: :lit(:eyes) },
      ],
    },
  ]

  expect station.banks_with(:missing) == [:eyes]
}

test "what was said is gone by the next line" {
  var station = Station()
  expect station.draws(:courteous, :repeat(:years)) == []
  expect station.draws(:courteous, :repeat(:child)) == [:impostor]
  expect station.banks_with(:years) == [:log]
}

test "a question draws a conclusion whose premises are all lit, once" {
  var station = Station()
  expect station.draws(:fond, :ask(:storm)) == []
  expect station.draws(:fond, :ask(:pilot)) == [:grown]
  expect station.draws(:mourning, :ask(:pilot)) == []
  expect station.banks_with(:grown) == [:names]
}

test "a conclusion in a dark bank is no use as a premise" {
  var station = Station()
  expect station.draws(:fond, :ask(:pilot)) == [:grown]
  expect station.draws(:wary, :repeat(:scar)) == []
  expect station.draws(:motherly, :repeat(:face)) == [:tamsin]
}

test "repeating a premise draws its conclusion again for each new bank" {
  var station = Station()
  expect station.draws(:fond, :repeat(:years)) == [:grown]
  expect station.draws(:mourning, :repeat(:years)) == [:grown]
  expect station.draws(:solemn, :repeat(:years)) == []
  expect station.banks_with(:grown) == [:names, :grief]
}

test "a fear arises only while its answer is out of mind" {
  var station = Station()
  expect station.draws(:curious, :repeat(:child)) == [:grown]
  expect (copy station).draws(:fond, :repeat(:face)) == [:tamsin]
  expect station.draws(:solemn, :repeat(:face)) == [:impostor]
}

// Leaves all that docking needs in NAMES and PROCEDURE.
fn convinced_station() -> Station {
  var station = Station()
  expect station.draws(:fond, :repeat(:years)) == [:grown]
  expect station.draws(:fond, :repeat(:face)) == [:tamsin]
  expect station.draws(:wary, :repeat(:roster)) == [:missing]
  expect station.draws(:wary, :repeat(:missing)) == [:escaped]
  expect station.draws(:wary, :repeat(:burn)) == [:shield]
  expect station.draws(:solemn, :repeat(:tamsin)) == [:survived]
  expect station.draws(:solemn, :repeat(:survived)) == [:berth_free, :saved]
  station
}

test "a conclusion that contradicts a fear keeps it from arising, but only while it's lit" {
  var station = Station()
  expect station.draws(:curious, :repeat(:child)) == [:grown]
  expect station.draws(:fond, :repeat(:face)) == [:tamsin]
  expect station.draws(:solemn, :repeat(:face)) == []
  expect station.draws(:courteous, :repeat(:child)) == [:impostor]

  for known in [Fact.survived, :saved] {
    var awake = Mind { light: :mourning, memories: [Memory { fact: :door, bank: :grief }] }
    expect reason.conclude(awake, :repeat(:muster)).map(drawn => drawn.fact) == [:killed]
    awake.memories.push(Memory { fact: known, bank: :names })
    expect reason.conclude(awake, :repeat(:muster)) == []
  }
}

test "it clears you only in a light that wakes the whole argument" {
  light = each(Light.all)
  var station = convinced_station()
  expect (station.draws(light, :dock) == [:cleared]) == (light is :solemn | :motherly)
}

test "repeating a premise of the clearance isn't asking to dock" {
  var station = convinced_station()
  expect station.draws(:solemn, :repeat(:rule)) == []
  expect station.draws(:solemn, :ask(:docking)) == []
}

test "a fear keeps the berth shut until it's dark or answered" {
  var station = convinced_station()
  expect station.draws(:mourning, :repeat(:escaped)) == [:survived, :abandoned]
  expect station.draws(:solemn, :dock) == []
  expect station.draws(:motherly, :dock) == [:cleared]

  expect station.draws(:wary, :repeat(:dish)) == [:deaf]
  expect station.draws(:solemn, :dock) == [:cleared]
  expect station.banks_with(:abandoned) == [:grief]
}

test "a hunch says which premises are lacking" {
  mind = Station().mind()
  expect reason.hunches(mind, :dock) == [
    Hunch {
      known: [Premise { fact: :rule, source: :lit(:procedure) }],
      lacking: [:tamsin, :berth_free, :saved],
    },
  ]

  expect reason.hunches(mind, :repeat(:scar)).map(hunch => hunch.lacking) == [[:grown]]
  expect reason.hunches(mind, :repeat(:roster)) == []
}
