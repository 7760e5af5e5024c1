import ./sky { Bank, Light }
import ./station { Station }
import ./words

// The mind of a new station in this light, with these conclusions in its brightest bank.
fn mind_in(light: Light, conclusions: [Fact]) -> Mind {
  var station = Station()
  while station.light != light { station.turn() }
  var awake = station.mind()
  for fact in conclusions { awake.memories.push(Memory { fact, bank: light.brightest }) }
  awake
}

fn respond(awake: Mind, prompt: Prompt) -> List<Line> {
  reply(awake, prompt, reason.conclude(awake, prompt))
}

test "the account of the crew changes with the light, and with what it has concluded" {
  stages: [List<Fact>] = [[], [:missing], [:killed], [:escaped], [:saved], [:survived]]
  var openings = List<Line>()
  for light in Light.all {
    for stage in stages {
      _ = openings.push_unique(respond(mind_in(light, stage), :ask(:crew))[0])
    }
  }

  expect openings.size == 8 * stages.size
}

test "every kind of reply opens in the manner of its light" {
  light = each(Light.all)
  style = manner.of(light)
  awake = mind_in(light, [])
  expect greeting(awake) == :speech(style.greeting)
  expect greeting(mind_in(light, [:tamsin])) == :speech(style.greeting_for_tamsin)
  expect respond(awake, :dock)[0] == :speech(style.refusal)
  expect respond(awake, :ask(:storm))[0]
    == :speech(if awake.recall(:storm).is_empty() { style.at_a_loss } else { style.obliging })
  expect respond(Mind { light, memories: [] }, :ask(:storm)) == [:speech(style.at_a_loss)]
  expect respond(awake, :repeat(:shield))[0] == :speech(style.puzzled)
  expect respond(awake, :repeat(:late)) == [:speech(style.unmoved)]
  expect respond(mind_in(light, [:escaped]), :repeat(:tamsin))[0] == :speech(style.reasoning)
  expect respond(awake, :ask(:crew))[0] == :speech(style.account)
  expect respond(mind_in(light, [:escaped]), :ask(:crew))[0] == :speech(style.account_of_escape)
  expect respond(mind_in(light, [:survived]), :ask(:crew))[0] == :speech(style.account_of_survival)
}

test "an account is made from its firmest belief, which is listed under it once" {
  light = each(Light.all)
  beliefs = [Fact.missing, :killed, :escaped, :saved, :survived]
  at = each(0..beliefs.size)
  lines = respond(mind_in(light, beliefs[..at + 1]), :ask(:crew))
  expect lines[0] == respond(mind_in(light, [beliefs[at]]), :ask(:crew))[0]

  listed = Line.recalled(Memory { fact: beliefs[at], bank: light.brightest })
  expect lines.count(line => line == listed) == 1
}

test "knowing that it saved them doesn't tell it that they made port" {
  expect respond(mind_in(:wary, [:saved]), :ask(:crew))[0] is :speech(text)
    and text.ends_with("The truth is that I saved them.")
    and not text.contains("port")
}

test "a conclusion is spoken after its premises, with the bank that keeps it" {
  expect respond(mind_in(:courteous, []), :repeat(:roster)) == [
    :speech("Then, if I may be so bold:"),
    :premise(Premise { fact: :roster, source: :said }),
    :premise(Premise { fact: :cabins, source: :lit(:eyes) }),
    :concluded(Memory { fact: :missing, bank: :eyes }),
    :speech("Oh. Oh, where has everybody gone?"),
  ]
}

test "a refusal says what's in the way" {
  expect respond(mind_in(:fond, []), :dock)[1..] == [:lacking(:rule)]
  expect respond(mind_in(:solemn, [:tamsin, :saved]), :dock).last() == :lacking(:berth_free)

  afraid = mind_in(:solemn, [:tamsin, :saved, :berth_free, :killed])
  expect respond(afraid, :dock)[2..]
    == [:recalled(Memory { fact: :killed, bank: :names }), :lacking(:escaped)]
}

const fears_and_answers: List<(Fact, Fact)> = [
  (:impostor, :grown),
  (:killed, :escaped),
  (:abandoned, :deaf),
]

test "a refusal follows each open fear with a question about its own answer" {
  var lit: List<Fact> = [:tamsin, :saved], expected: List<Line> = [:lacking(:berth_free)]
  for (fear, comfort) in fears_and_answers {
    is_afraid = each(false, true)
    is_answered = each(false, true)
    if is_afraid { lit.push(fear) }
    if is_answered { lit.push(comfort) }
    if is_afraid and not is_answered {
      expected.append([:recalled(Memory { fact: fear, bank: :names }), :lacking(comfort)])
    }
  }

  lines = respond(mind_in(:solemn, lit), :dock)
  expect lines.filter(line => line is :recalled(_) | :lacking(_)) == expected
}

test "each fear, when it's repeated, has its own answer recalled or asked for" {
  light = each(Light.all)
  (fear, comfort) = each(fears_and_answers)
  others = Fact.all.filter(fact => fact.is_conclusion() and fact != comfort)
  expect respond(mind_in(light, others), :repeat(fear))[1..] == [:lacking(comfort)]
  expect respond(mind_in(light, others + [comfort]), :repeat(fear))[1..]
    == [:recalled(Memory { fact: comfort, bank: light.brightest })]
}

test "it always replies, and uses your name only while that's in mind" (
  light: Light,
  conclusions: List<Fact>,
  prompt: Prompt,
) {
  awake = mind_in(light, conclusions.filter(fact => fact.is_conclusion()))
  lines = respond(awake, prompt)
  expect not lines.is_empty()

  has_name = Fact.all.any(fact => {
    fact.statement.contains("Tamsin") and (awake.knows(fact) or prompt == :repeat(fact))
  })

  for line in lines + [greeting(awake)] {
    match line {
      :speech(text) => expect has_name or not text.contains("Tamsin")
      :lacking(fact) => expect not remarks.question(fact).contains("Tamsin")
      :recalled(memory) => expect awake.memories.has(memory)
      :premise(_) | :concluded(_) => {}
    }
  }
}

test "after its account of the crew, it lingers over the brightest bank's memory" {
  asides = respond(mind_in(:mourning, []), :ask(:crew))[1..].filter(line => line is :speech(_))
  expect asides == [:speech("I still have the first half of the word.")]
}

// Things that only some banks know, or only a conclusion, and the phrases that would give them
// away.
table Detail | banks: List<Bank>     | phrases: Str {
  child      | [:names, :home]       | "child, little one, seven years, small person, booster"
  first_name | [:names]              | "tamsin"
  surname    | [:names]              | "oyelaran"
  crew_list  | [:names]              | "six, engineers, commander"
  own_name   | [:names]              | "kittiwake"
  sight      | [:eyes]               | "can see, look at you, how tall, watching, a face, frost"
  cabins     | [:eyes]               | "cabin, cabins"
  damage     | [:eyes]               | "holes"
  scar       | [:eyes, :home]        | "scar, eyebrow, stitches"
  lifeboat   | [:eyes, :procedure]   | "lifeboat, boat"
  berth      | [:procedure]          | "berth"
  book       | [:procedure]          | "signed out, sign out, signing out"
  straps     | [:procedure]          | "strapped, strap, buckle, buckles"
  lock       | [:eyes, :log, :grief] | "lock four"
  running    | [:log]                | "ran, race, raced, 04:10, ten past four"
  storm      | [:log]                | "storm, debris, thruster, thrusters, fuel"
  years      | [:log]                | "thirty one"
  silence    | [:grief]              | "voices, 04:14, the word, fell silent, stopped talking"
  opening    | [:grief]              | "opened, 04:12, held it open"
  meals      | [:home]               | "supper, bell, galley, cooking, eaten, sandwich"
  dish       | [:home]               | "dish"
  killing    | []                    | "killed"
  rescue     | []                    | "saved"
  arrival    | []                    | "made port, to port, in port, another port, accommodation"
}

// A question may name a fitting that any station has, in order to ask about it.
fn Detail.is_fitting(self) -> Bool { self is :cabins | :lifeboat | :berth | :book }

fn Detail.is_in(self, text: Str) -> Bool {
  spaced = words.spaced(words.split(text))
  @phrases.split(',').any(phrase => spaced.contains(" {phrase.trim()} "))
}

// What the station says in its own words while it has no lit bank, and no statement in mind, to
// have got it from.
fn leaks(awake: Mind, prompt: Prompt) -> List<(Detail, Text)> {
  lines = respond(awake, prompt)
  in_mind = Fact.all.filter(fact => {
    awake.knows(fact)
      or prompt == :repeat(fact)
      or lines.has(:concluded(Memory { fact, bank: awake.light.brightest }))
  })

  statements = in_mind.map(fact => fact.statement).join(" ")
  unknown = Detail.all.filter(detail => {
    not detail.banks.any(bank => awake.light.shines_on(bank)) and not detail.is_in(statements)
  })

  var found = List<(Detail, Text)>()
  for line in lines + [greeting(awake)] {
    for detail in unknown {
      match line {
        :speech(text) => if detail.is_in(text) { found.push((detail, text)) }
        :lacking(fact) => if not detail.is_fitting() and detail.is_in(remarks.question(fact)) {
          found.push((detail, remarks.question(fact)))
        }
        :recalled(_) | :premise(_) | :concluded(_) => {}
      }
    }
  }

  found
}

const prompts: List<Prompt> = Topic.all.map(topic => Prompt.ask(topic))
  + Fact.all.map(fact => Prompt.repeat(fact))
  + [Prompt.dock]

// The fewer conclusions it has, the less it may mention. So these are none, each one alone, and
// just those that another one needs.
fn sparse_conclusions() -> List<List<Fact>> {
  var sets = List<List<Fact>>()
  for fact in Fact.all.filter(fact => fact.is_conclusion()) {
    _ = sets.push_unique(fact.premises().filter(premise => premise.is_conclusion()))
    _ = sets.push_unique([fact])
  }

  sets
}

test "no manner, aside, account or question has a detail from a dark bank" {
  set_time_limit(120s)
  light = each(Light.all)
  var found = List<(Detail, Text)>()
  for conclusions in sparse_conclusions() {
    for prompt in prompts {
      for leak in leaks(mind_in(light, conclusions), prompt) { _ = found.push_unique(leak) }
    }
  }

  expect found == []
}

test "that search for details hears every aside" {
  set_time_limit(120s)
  var unheard = Fact.all.map(fact => Line.speech(remarks.aside(fact)))
  for light in Light.all {
    for conclusions in sparse_conclusions() {
      awake = mind_in(light, conclusions)
      spoken = prompts.flat_map(prompt => respond(awake, prompt))
      unheard.retain(line => not spoken.has(line))
    }
  }

  expect unheard == []
}

test "no detail leaks with any other conclusions in mind" (
  light: Light,
  conclusions: List<Fact>,
  prompt: Prompt,
) {
  expect leaks(mind_in(light, conclusions.filter(fact => fact.is_conclusion())), prompt) == []
}

// A question that asks why, where or what takes something for granted, in words that no list of
// phrases would catch. So it may ask that way only about what any station would have or know.
test "a question can be answered no, unless it would make sense to any station" {
  open_to_any = [Fact.roster, :child, :face, :rule, :held, :years, :burn, :silence, :dish, :grown]
  yes_or_no = words.split("am are is was did has have may would")
  presuming = Fact.all.filter(fact => {
    not open_to_any.has(fact) and not yes_or_no.has(words.split(remarks.question(fact))[0])
  })

  expect presuming == []
}
