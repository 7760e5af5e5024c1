import ./sky { Bank, Light }
import ./station { Station }

// The mind of a new station in this light, with these conclusions in its brightest bank.
fn mind_in(light: Light, conclusions: [Fact]) -> Mind {
  var station = Station()
  while station.light != light { station.turn() }
  var awake = station.mind()
  for fact in conclusions { awake.memories.push(Memory { fact, bank: light.brightest }) }
  awake
}

fn respond(awake: Mind, prompt: Prompt) -> List<Line> {
  reply(awake, prompt, reason.conclude(awake, prompt))
}

test "the account of the crew changes with the light, and with what it has concluded" {
  stages: [List<Fact>] = [[], [:missing], [:killed], [:escaped], [:saved], [:survived]]
  var openings = List<Line>()
  for light in Light.all {
    for stage in stages {
      _ = openings.push_unique(respond(mind_in(light, stage), :ask(:crew))[0])
    }
  }

  expect openings.size == 8 * stages.size
}

test "an account is made from its firmest belief, which is listed under it once" {
  light = each(Light.all)
  beliefs = [Fact.missing, :killed, :escaped, :saved, :survived]
  at = each(0..beliefs.size)
  lines = respond(mind_in(light, beliefs[..at + 1]), :ask(:crew))
  expect lines[0] == respond(mind_in(light, [beliefs[at]]), :ask(:crew))[0]

  listed = Line.recalled(Memory { fact: beliefs[at], bank: light.brightest })
  expect lines.count(line => line == listed) == 1
}

test "knowing that it saved them doesn't tell it that they made port" {
  expect respond(mind_in(:wary, [:saved]), :ask(:crew))[0] is :speech(text)
    and text.ends_with("The truth is that I saved them.")
    and not text.contains("port")
}

test "a conclusion is spoken after its premises, with the bank that keeps it" {
  expect respond(mind_in(:courteous, []), :repeat(:roster)) == [
    :speech("Then, if I may be so bold:"),
    :premise(Premise { fact: :roster, source: :said }),
    :premise(Premise { fact: :cabins, source: :lit(:eyes) }),
    :concluded(Memory { fact: :missing, bank: :eyes }),
    :speech("Oh. Oh, where has everybody gone?"),
  ]
}

test "a refusal says what's in the way" {
  expect respond(mind_in(:fond, []), :dock)[1..] == [:lacking(:rule)]
  expect respond(mind_in(:solemn, [:tamsin, :saved]), :dock).last() == :lacking(:berth_free)

  afraid = mind_in(:solemn, [:tamsin, :saved, :berth_free, :killed])
  expect respond(afraid, :dock)[2..]
    == [:recalled(Memory { fact: :killed, bank: :names }), :lacking(:escaped)]
}

test "it always replies, and uses your name only while that's in mind" (
  light: Light,
  conclusions: List<Fact>,
  prompt: Prompt,
) {
  awake = mind_in(light, conclusions.filter(fact => fact.is_conclusion()))
  lines = respond(awake, prompt)
  expect not lines.is_empty()

  has_name = Fact.all.any(fact => {
    fact.statement.contains("Tamsin") and (awake.knows(fact) or prompt == :repeat(fact))
  })

  for line in lines + [greeting(awake)] {
    match line {
      :speech(text) => expect has_name or not text.contains("Tamsin")
      :lacking(fact) => expect not remarks.question(fact).contains("Tamsin")
      :recalled(memory) => expect awake.memories.has(memory)
      :premise(_) | :concluded(_) => {}
    }
  }
}

test "after its account of the crew, it lingers over the brightest bank's memory" {
  asides = respond(mind_in(:mourning, []), :ask(:crew))[1..].filter(line => line is :speech(_))
  expect asides == [:speech("I still have the first half of the word.")]
}
