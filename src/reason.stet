// How the lit banks, and the one line that the pilot has just said, lead to conclusions.
import ./facts { Fact, Topic }
import ./mind { Memory, Mind }
import ./sky { Bank }

pub type Prompt = ask(Topic) | repeat(Fact) | dock

pub type Source = said | lit(Bank)
pub data Premise { fact: Fact, source: Source }
pub data Conclusion { fact: Fact, premises: List<Premise> }

// An argument that the station can't finish, with the premises that it has and those that it lacks.
pub data Hunch { known: List<Premise>, lacking: List<Fact> }

// Where the station has this fact from at the moment, if it has it at all.
fn source_of(mind: Mind, prompt: Prompt, fact: Fact) -> Source? {
  if prompt == :repeat(fact) { return :said }
  memory = try mind.find(fact)
  :lit(memory.bank)
}

fn has_in_mind(mind: Mind, prompt: Prompt, fact: Fact) -> Bool {
  prompt == :repeat(fact) or mind.knows(fact)
}

pub spec fn is_true_to_source(mind: Mind, prompt: Prompt, premise: Premise) -> Bool {
  match premise.source {
    :said => prompt == :repeat(premise.fact)
    :lit(bank) => mind.memories.has(Memory { fact: premise.fact, bank })
  }
}

// Those of the fact's premises that are in mind.
fn premises_in_mind(mind: Mind, prompt: Prompt, fact: Fact) -> List<Premise> {
  claim every premise in result { is_true_to_source(mind, prompt, premise) }
  claim if fact.premises().all(premise => has_in_mind(mind, prompt, premise)) {
    result.map(premise => premise.fact) == fact.premises()
  }

  claim every other: Fact {
    (any premise in result { premise.fact == other })
      == (fact.premises().has(other) and has_in_mind(mind, prompt, other))
  }

  fact.premises().filter_map(premise => {
    source_of(mind, prompt, premise).map(source => Premise { fact: premise, source })
  })
}

// The station thinks only about what the pilot brings up. Otherwise mere waiting would spread every
// conclusion to every bank.
fn brings_up(prompt: Prompt, fact: Fact) -> Bool {
  match prompt {
    :ask(topic) => fact != :cleared and fact.topic == topic
    :repeat(said) => fact != :cleared and fact.premises().has(said)
    :dock => fact == :cleared
  }
}

// A repeated premise draws a sound conclusion again for any bank that lacks it, even while another
// copy is lit. That's why a conclusion in the wrong bank is never a dead end.
fn is_worth_drawing(mind: Mind, prompt: Prompt, fact: Fact) -> Bool {
  match prompt {
    :repeat(_) if not fact.is_fear() => not mind.holds(fact, mind.light.brightest)
    :repeat(_) | :ask(_) => not mind.knows(fact)
    :dock => mind.open_fears().is_empty()
  }
}

fn follows(mind: Mind, prompt: Prompt, fact: Fact) -> Bool {
  fact.is_conclusion()
    and brings_up(prompt, fact)
    and is_worth_drawing(mind, prompt, fact)
    and fact.premises().all(premise => has_in_mind(mind, prompt, premise))
}

// A fear doesn't arise while its answer is in mind, or is being worked out in the same breath.
fn is_headed_off(mind: Mind, prompt: Prompt, fact: Fact) -> Bool {
  fact.answer() is some(answer)
    and (has_in_mind(mind, prompt, answer) or follows(mind, prompt, answer))
}

fn is_drawn(mind: Mind, prompt: Prompt, fact: Fact) -> Bool {
  follows(mind, prompt, fact)
    and not is_headed_off(mind, prompt, fact)
    and not fact.contradictions().any(other => mind.knows(other))
}

// The rules for what's drawn, as NOTES.md gives them. They share no helper with the code above, so
// that one slip can't change both.
pub spec fn should_draw(mind: Mind, prompt: Prompt, fact: Fact) -> Bool {
  opaque
  match fact {
    :impostor => should_fear(mind, prompt, fact, :grown) and not is_lit(mind, :tamsin)
    :killed => should_fear(mind, prompt, fact, :escaped)
      and not is_lit(mind, :survived)
      and not is_lit(mind, :saved)
    :abandoned => should_fear(mind, prompt, fact, :deaf)
    :cleared => prompt is :dock
      and has_grounds(mind, prompt, fact)
      and (is_lit(mind, :grown) or not is_lit(mind, :impostor))
      and (is_lit(mind, :escaped) or not is_lit(mind, :killed))
      and (is_lit(mind, :deaf) or not is_lit(mind, :abandoned))
    else => should_deduce(mind, prompt, fact)
  }
}

spec fn should_deduce(mind: Mind, prompt: Prompt, fact: Fact) -> Bool {
  has_grounds(mind, prompt, fact) and match prompt {
    :ask(topic) => fact.topic == topic and not is_lit(mind, fact)
    :repeat(said) => fact.premises().has(said)
      and not mind.memories.has(Memory { fact, bank: mind.light.brightest })
    :dock => false
  }
}

spec fn should_fear(mind: Mind, prompt: Prompt, fear: Fact, answer: Fact) -> Bool {
  has_grounds(mind, prompt, fear)
    and (prompt == :ask(fear.topic) or (prompt is :repeat(said) and fear.premises().has(said)))
    and not is_lit(mind, fear)
    and not (is_lit(mind, answer)
      or prompt == :repeat(answer)
      or should_deduce(mind, prompt, answer))
}

spec fn has_grounds(mind: Mind, prompt: Prompt, fact: Fact) -> Bool {
  fact.premises().size > 0
    and every premise in fact.premises() { prompt == :repeat(premise) or is_lit(mind, premise) }
}

pub spec fn is_lit(mind: Mind, fact: Fact) -> Bool {
  any memory in mind.memories { memory.fact == fact }
}

// Takes a single step: no conclusion is a premise of another in the same reply.
pub fn conclude(mind: Mind, prompt: Prompt) -> List<Conclusion> {
  claim every drawn in result {
    drawn.fact.is_conclusion()
      and drawn.premises.map(premise => premise.fact) == drawn.fact.premises()
  }

  claim every drawn in result {
    every premise in drawn.premises { is_true_to_source(mind, prompt, premise) }
  }

  // It draws just what the rules call for, fears included, and each of them once.
  claim every fact: Fact {
    result.any(drawn => drawn.fact == fact) == should_draw(mind, prompt, fact)
  }

  claim every fact: Fact { result.count(drawn => drawn.fact == fact) <= 1 }

  // A fear that it draws is never one that it could have answered on the spot.
  claim every drawn in result {
    if drawn.fact.answer() is some(answer) {
      not is_lit(mind, answer) and not result.any(other => other.fact == answer)
    }
  }

  proof draws_by_the_rules(mind, prompt)
  facts = Fact.all.filter(fact => is_drawn(mind, prompt, fact))
  prove every fact: Fact { facts.has(fact) == should_draw(mind, prompt, fact) }
  prove every fact: Fact { Fact.all.count(each => each == fact) == 1 }
  prove every fact: Fact { facts.count(each => each == fact) <= 1 }
  conclusions =
    facts.map(fact => Conclusion { fact, premises: premises_in_mind(mind, prompt, fact) })
  prove conclusions.map(drawn => drawn.fact) == facts
  prove every fact in facts { conclusions.any(drawn => drawn.fact == fact) }
  prove every fact: Fact {
    facts.has(fact) == conclusions.any(drawn => drawn.fact == fact)
  }

  conclusions
}

proof fn draws_by_the_rules(mind: Mind, prompt: Prompt) {
  claim every fact: Fact {
    is_drawn(mind, prompt, fact) == should_draw(mind, prompt, fact)
  }
}

// The rules need no clause about one reply, since what would draw both already heads off the fear.
pub proof fn draws_no_contradiction(mind: Mind, prompt: Prompt) {
  claim if should_draw(mind, prompt, :impostor) {
    not is_lit(mind, :tamsin) and not should_draw(mind, prompt, :tamsin)
  }

  claim if should_draw(mind, prompt, :killed) {
    every fact in [Fact.survived, :saved] {
      not is_lit(mind, fact) and not should_draw(mind, prompt, fact)
    }
  }
}

pub spec fn is_unfinished(mind: Mind, prompt: Prompt, fact: Fact) -> Bool {
  is_begun = match prompt {
    :ask(_) => false
    :repeat(said) => fact != :cleared and not fact.is_fear() and fact.premises().has(said)
    :dock => fact == :cleared
  }

  is_begun
    and not is_lit(mind, fact)
    and any premise in fact.premises() { prompt != :repeat(premise) and not is_lit(mind, premise) }
}

// Whether this is in mind as a premise of an argument that it can't finish.
pub spec fn is_pondered(mind: Mind, prompt: Prompt, premise: Fact) -> Bool {
  opaque
  (prompt == :repeat(premise) or is_lit(mind, premise)) and any fact: Fact {
    is_unfinished(mind, prompt, fact) and fact.premises().has(premise)
  }
}

pub spec fn Hunch.has(self, fact: Fact) -> Bool {
  any premise in @known { premise.fact == fact }
}

// The sound arguments that this prompt begins but can't finish. They tell the player what to look
// for. A question has none, since it offers no premise.
pub fn hunches(mind: Mind, prompt: Prompt) -> List<Hunch> {
  claim every hunch in result {
    every premise in hunch.known { is_true_to_source(mind, prompt, premise) }
  }

  claim every fact: Fact {
    (any hunch in result { hunch.has(fact) }) == is_pondered(mind, prompt, fact)
  }

  facts = Fact.all.filter(fact => is_stuck_on(mind, prompt, fact))
  prove every fact: Fact { facts.has(fact) == is_unfinished(mind, prompt, fact) }
  found = facts.map(fact => Hunch {
    known: premises_in_mind(mind, prompt, fact),
    lacking: fact.premises().filter(premise => not has_in_mind(mind, prompt, premise)),
  })

  prove every at, fact in facts {
    every premise: Fact {
      found[at].has(premise)
        == (fact.premises().has(premise) and (prompt == :repeat(premise) or is_lit(mind, premise)))
    }
  }

  found
}

fn is_stuck_on(mind: Mind, prompt: Prompt, fact: Fact) -> Bool {
  claim result == is_unfinished(mind, prompt, fact)

  prompt is not :ask(_)
    and brings_up(prompt, fact)
    and not fact.is_fear()
    and not mind.knows(fact)
    and fact.premises().any(premise => not has_in_mind(mind, prompt, premise))
}
