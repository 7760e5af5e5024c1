// Puts the station's replies into words. Like its reasoning, this sees only the lit banks.
import ./facts { Fact, Topic }
import ./manner
import ./mind { Memory, Mind }
import ./reason { Conclusion, Hunch, Premise, Prompt }
import ./remarks

pub type Line =
  | speech(Text)
  | recalled(Memory)
  | premise(Premise)
  | concluded(Memory)
  | lacking(Fact)

// The memory that this line lets the pilot overhear.
pub fn Line.memory(self) -> Memory? {
  match self {
    :recalled(memory) | :concluded(memory) => memory
    :premise(premise) => match premise.source {
      :lit(bank) => Memory { fact: premise.fact, bank }
      :said => none
    }
    :speech(_) | :lacking(_) => none
  }
}

// Whether the line quotes nothing but a lit memory or what was just said.
pub spec fn is_from_mind(line: Line, mind: Mind, prompt: Prompt) -> Bool {
  match line {
    :recalled(memory) => mind.memories.has(memory)
    :premise(premise) => reason.is_true_to_source(mind, prompt, premise)
    :concluded(_) => false
    :speech(_) | :lacking(_) => true
  }
}

// Whether the prompt calls for any first memory or premise that the line quotes.
pub spec fn is_to_the_point(line: Line, mind: Mind, prompt: Prompt) -> Bool {
  match line {
    :recalled(memory) => memory.fact.is_conclusion() or prompt == :ask(memory.fact.topic)
    :premise(premise) => reason.is_pondered(mind, prompt, premise.fact)
    :concluded(_) | :speech(_) | :lacking(_) => true
  }
}

pub spec fn cites(lines: [Line], fact: Fact) -> Bool {
  any line in lines { line is :premise(premise) and premise.fact == fact }
}

// Whether the lines give all that it has of the arguments that it can't finish.
pub spec fn ponders_all(lines: [Line], mind: Mind, prompt: Prompt) -> Bool {
  every fact: Fact {
    if reason.is_pondered(mind, prompt, fact) { cites(lines, fact) }
  }
}

// Whether the line states this conclusion or one of its premises.
pub spec fn is_from_argument(line: Line, mind: Mind, conclusion: Conclusion) -> Bool {
  line == :concluded(Memory { fact: conclusion.fact, bank: mind.light.brightest })
    or (line is :premise(premise) and conclusion.premises.has(premise))
}

pub spec fn states(lines: [Line], mind: Mind, conclusion: Conclusion) -> Bool {
  lines.has(:concluded(Memory { fact: conclusion.fact, bank: mind.light.brightest }))
    and every premise in conclusion.premises { lines.has(:premise(premise)) }
}

pub spec fn recalls_all(lines: [Line], mind: Mind, topic: Topic) -> Bool {
  every memory in mind.memories {
    if memory.fact.topic == topic {
      any line in lines { line is :recalled(lit) and lit.fact == memory.fact }
    }
  }
}

spec fn recalls(lines: [Line], fact: Fact) -> Bool {
  any line in lines { line is :recalled(memory) and memory.fact == fact }
}

// Whether the lines name just the lit fears whose answers are dark. They name none while the
// docking rule is dark.
spec fn blames_open_fears(lines: [Line], mind: Mind) -> Bool {
  every fact: Fact {
    recalls(lines, fact) == (reason.is_lit(mind, :rule) and is_open_fear(mind, fact))
  }
}

spec fn is_open_fear(mind: Mind, fact: Fact) -> Bool {
  reason.is_lit(mind, fact) and fact.answer() is some(comfort) and not reason.is_lit(mind, comfort)
}

// Whether the lines recall this fact if it's lit, and ask for it if it isn't, and do so of no
// other.
spec fn reaches_for(lines: [Line], mind: Mind, wanted: Fact) -> Bool {
  every fact: Fact {
    recalls(lines, fact) == (fact == wanted and reason.is_lit(mind, fact))
      and lines.has(:lacking(fact)) == (fact == wanted and not reason.is_lit(mind, fact))
  }
}

pub fn greeting(mind: Mind) -> Line {
  style = manner.of(mind.light)
  :speech(if mind.knows(:tamsin) { style.greeting_for_tamsin } else { style.greeting })
}

// The mind is the one that heard the prompt, from before the conclusions were stored.
pub fn reply(mind: Mind, prompt: Prompt, conclusions: [Conclusion]) -> List<Line> {
  // It quotes only what's in mind and to the point, and the arguments that it's given.
  claim every line in result {
    (is_from_mind(line, mind, prompt) and is_to_the_point(line, mind, prompt))
      or any conclusion in conclusions { is_from_argument(line, mind, conclusion) }
  }

  // It states each conclusion and all its premises, and answers a question with all that's lit.
  claim every conclusion in conclusions { states(result, mind, conclusion) }
  claim if prompt is :ask(topic) { recalls_all(result, mind, topic) }

  // It says what it has of each unfinished argument, unless it doesn't know how docking is done.
  claim if prompt is not :dock or (conclusions.is_empty() and reason.is_lit(mind, :rule)) {
    ponders_all(result, mind, prompt)
  }

  // A refusal to dock names the fears that are in the way, and no others.
  claim if prompt is :dock and conclusions.is_empty() { blames_open_fears(result, mind) }

  // A repeated fear has it recall that fear's own answer, or else ask for it.
  claim if prompt is :repeat(fear) and fear.answer() is some(comfort) {
    reaches_for(result, mind, comfort)
  }

  drawn = conclusions.flat_map(conclusion => argue(mind, conclusion))

  // An argument recalls nothing and asks for nothing, so only the rest of the reply does.
  prove every line in drawn { line is not :recalled(_) | :lacking(_) }
  match prompt {
    :ask(topic) => answer(mind, topic, drawn)
    :repeat(fact) => consider(mind, fact, drawn)
    :dock => if drawn.is_empty() { refuse(mind) } else { drawn }
  }
}

fn argue(mind: Mind, conclusion: Conclusion) -> List<Line> {
  claim every line in result {
    line is :speech(_) or is_from_argument(line, mind, conclusion)
  }

  claim states(result, mind, conclusion)

  fact = conclusion.fact
  var lines: List<Line> = [:speech(manner.of(mind.light).reasoning)]
  for premise in conclusion.premises { lines.push(:premise(premise)) }
  lines.push(:concluded(Memory { fact, bank: mind.light.brightest }))
  lines.push(
    :speech(
      if mind.knows(fact) { "I knew that. Now I know it twice." } else { remarks.aside(fact) }
    )
  )
  lines
}

fn answer(mind: Mind, topic: Topic, drawn: [Line]) -> List<Line> {
  claim every line in result { drawn.has(line) or is_from_mind(line, mind, :ask(topic)) }
  claim every line in drawn { result.has(line) }
  claim every line in result { drawn.has(line) or is_to_the_point(line, mind, :ask(topic)) }
  claim recalls_all(result, mind, topic)

  style = manner.of(mind.light)
  memories = mind.recall(topic)
  if memories.is_empty() and drawn.is_empty() { return [:speech(style.at_a_loss)] }

  var lines: List<Line> = [:speech(if topic == :crew { account(mind) } else { style.obliging })]
  for at, memory in memories {
    invariant every done in memories[..at] { lines.has(:recalled(done)) }

    lines.push(:recalled(memory))

    // The account has covered the crew, so it lingers only over the brightest bank's memory of
    // them.
    lingers = topic != :crew or memory.bank == mind.light.brightest
    if lingers and not memory.fact.is_conclusion() {
      lines.push(:speech(remarks.aside(memory.fact)))
    }
  }

  // The account may also rest on a conclusion from another topic.
  if topic == :crew and firmest_belief(mind) is some(belief) and not memories.has(belief) {
    lines.push(:recalled(belief))
  }

  lines + drawn
}

// The lit conclusion that says the most about what became of the crew.
fn firmest_belief(mind: Mind) -> Memory? {
  mind.find(:survived)
    else mind.find(:saved)
    else mind.find(:escaped)
    else mind.find(:killed)
    else mind.find(:missing)
}

// What it believes became of the crew, from the lit banks and the conclusions that are in them.
fn account(mind: Mind) -> Text {
  style = manner.of(mind.light)
  match firmest_belief(mind)?.fact {
    some(:survived) => style.account_of_survival
    some(:saved) => "{style.account} That's how I tell it. The truth is that I saved them."
    some(:escaped) => style.account_of_escape
    some(:killed) => "{style.account} That's how I tell it. The truth is that I killed them."
    some(:missing) =>
      "{style.account} That's how I tell it. All I really know is that they're missing."
    else => style.account
  }
}

fn consider(mind: Mind, said: Fact, drawn: [Line]) -> List<Line> {
  claim every line in result { drawn.has(line) or is_from_mind(line, mind, :repeat(said)) }
  claim every line in result {
    drawn.has(line) or is_to_the_point(line, mind, :repeat(said))
  }

  claim every line in drawn { result.has(line) }
  claim ponders_all(result, mind, :repeat(said))
  claim if said.answer() is some(comfort)
      and every line in drawn { line is not :recalled(_) | :lacking(_) } {
    reaches_for(result, mind, comfort)
  }

  style = manner.of(mind.light)
  if said.answer() is some(comfort) { return drawn + face_fear(mind, comfort) }

  var lines = copy drawn
  hunches = reason.hunches(mind, :repeat(said))
  for at, hunch in hunches {
    invariant every fact: Fact {
      if any done in hunches[..at] { done.has(fact) } { cites(lines, fact) }
    }

    lines.push(:speech(if at == 0 { style.puzzled } else { "And another thing." }))
    lines.append(sketch(hunch))
  }

  if mind.knows(:rule) and Fact.cleared.premises().has(said) and lines.is_empty() {
    lines.push(:speech("That bears on docking. But I must hold it myself when you ask to dock."))
  }

  if lines.is_empty() { [:speech(style.unmoved)] } else { lines }
}

fn face_fear(mind: Mind, comfort: Fact) -> List<Line> {
  match mind.find(comfort) {
    some(memory) => [:speech("I did think so, once. But I know better."), :recalled(memory)]
    none => [
      :speech("Please don't. I can't put that down until I know one thing."),
      :lacking(comfort),
    ]
  }
}

fn sketch(hunch: Hunch) -> List<Line> {
  claim every fact: Fact { cites(result, fact) == hunch.has(fact) }
  claim every line in result {
    line is :lacking(_) or (line is :premise(premise) and hunch.known.has(premise))
  }

  hunch.known.map(premise => Line.premise(premise)) + hunch.lacking.map(fact => Line.lacking(fact))
}

fn refuse(mind: Mind) -> List<Line> {
  claim every line in result { is_from_mind(line, mind, :dock) }
  claim every line in result { is_to_the_point(line, mind, :dock) }
  claim if reason.is_lit(mind, :rule) { ponders_all(result, mind, :dock) }
  claim blames_open_fears(result, mind)

  var lines: List<Line> = [:speech(manner.of(mind.light).refusal)]

  // Without the rule, it can't even say what the conditions are.
  if not mind.knows(:rule) { return lines + [:lacking(:rule)] }

  hunches = reason.hunches(mind, :dock)
  for at, hunch in hunches {
    invariant every fact: Fact {
      if any done in hunches[..at] { done.has(fact) } { cites(lines, fact) }
    }

    lines.append(sketch(hunch))
  }

  fears = mind.open_fears().map(memory => memory.fact)
  prove every fact: Fact { fears.has(fact) == is_open_fear(mind, fact) }
  for at, fear in Fact.all {
    invariant every fact: Fact { recalls(lines, fact) == (Int(fact) < at and fears.has(fact)) }

    if fears.has(fear) and mind.find(fear) is some(memory) and fear.answer() is some(comfort) {
      lines.append([
        :speech("And I can't, while I think this."),
        :recalled(memory),
        :lacking(comfort),
      ])
    }
  }

  lines
}
