// The station's six banks, lit and dark, and its place in the tumble.
import ./facts { Fact }
import ./mind { Memory, Mind }
import ./reason { Conclusion, Premise, Prompt }
import ./sky { Light }

pub type Station { pub readonly light: Light, pub readonly memories: List<Memory> }
  // No memory is ever erased, altered or moved, and only the brightest bank gains any.
  claim every method { @has_grown_from(old self) }
  // So it always has its first memories, each in its own bank.
  claim every fact: Fact {
    if fact.origin() is some(bank) { @memories.has(Memory { fact, bank }) }
  }
  // It never takes up a fear while a conclusion that contradicts it is lit, or along with one.
  claim every method {
    not @gains_despite(:impostor, :tamsin, old self)
      and not @gains_despite(:killed, :survived, old self)
      and not @gains_despite(:killed, :saved, old self)
  }

pub spec fn Station.has_grown_from(self, earlier: Station) -> Bool {
  earlier.memories.size <= @memories.size
    and @memories[..earlier.memories.size] == earlier.memories
    and @memories[earlier.memories.size..].all(memory => memory.bank == earlier.light.brightest)
}

// Whether it has stored the fear since then, though the other fact was lit or has been stored too.
spec fn Station.gains_despite(self, fear: Fact, fact: Fact, earlier: Station) -> Bool {
  @gains(fear, earlier) and (earlier.is_awake(fact) or @gains(fact, earlier))
}

spec fn Station.gains(self, fact: Fact, earlier: Station) -> Bool {
  any at in earlier.memories.size..@memories.size { @memories[at].fact == fact }
}

pub spec fn Station.wakes(self, fact: Fact, light: Light) -> Bool {
  any memory in @memories { memory.fact == fact and light.shines_on(memory.bank) }
}

spec fn Station.is_awake(self, fact: Fact) -> Bool { @wakes(fact, @light) }

spec fn Station.vouches_for(self, premise: Premise, prompt: Prompt) -> Bool {
  match premise.source {
    :said => prompt == :repeat(premise.fact)
    :lit(bank) => @light.shines_on(bank) and @memories.has(Memory { fact: premise.fact, bank })
  }
}

pub spec fn Station.is_convinced(self) -> Bool { @is_convinced_in(@light) }

pub spec fn Station.is_convinced_in(self, light: Light) -> Bool {
  @wakes(:rule, light)
    and @wakes(:tamsin, light)
    and @wakes(:berth_free, light)
    and @wakes(:saved, light)
    and (@wakes(:grown, light) or not @wakes(:impostor, light))
    and (@wakes(:escaped, light) or not @wakes(:killed, light))
    and (@wakes(:deaf, light) or not @wakes(:abandoned, light))
}

pub fn Station.new() -> Station {
  memories = Fact.all.filter_map(fact => fact.origin().map(bank => Memory { fact, bank }))
  Station { light: sky.first_light, memories }
}

pub fn Station.mind(self) -> Mind {
  // The mind has every memory of the lit banks, and nothing else.
  claim result.light == @light
  claim every memory: Memory {
    result.memories.has(memory) == (@memories.has(memory) and @light.shines_on(memory.bank))
  }

  Mind { light: @light, memories: @memories.filter(memory => @light.shines_on(memory.bank)) }
}

// The station as it would be if it drifted to this light.
pub fn Station.in_light(self, light: Light) -> Station { Station { light, memories: @memories } }

pub fn Station.turn(edit self) {
  claim @light == (old @light).next() and @memories == old @memories

  @light = @light.next()
}

// Draws what follows from this prompt, and stores it in the brightest bank.
pub fn Station.hear(edit self, prompt: Prompt) -> List<Conclusion> {
  // Each conclusion names all its premises, and each of those was just said, or was already in the
  // lit bank that's named.
  claim every conclusion in result {
    conclusion.fact.is_conclusion()
      and conclusion.premises.map(premise => premise.fact) == conclusion.fact.premises()
  }

  claim every conclusion in result {
    every premise in conclusion.premises { (old self).vouches_for(premise, prompt) }
  }

  // A repeated premise always puts its sound conclusion in the brightest bank, if the rest are lit.
  claim every fact: Fact {
    if prompt is :repeat(said)
        and fact.premises().has(said)
        and not fact.is_fear()
        and fact != :cleared
        and fact.premises().all(premise => premise == said or (old self).is_awake(premise)) {
      @memories.has(Memory { fact, bank: @light.brightest })
    }
  }

  // It draws just what the rules call for, from the banks that were lit.
  claim every fact: Fact {
    result.any(drawn => drawn.fact == fact) == reason.should_draw((old self).mind(), prompt, fact)
  }

  // It stores just what it concludes, and talking doesn't move the light.
  claim @memories
    == old @memories + result.map(drawn => Memory { fact: drawn.fact, bank: @light.brightest })
  claim @light == old @light

  // It clears the pilot if it's asked to while it's convinced, and at no other time.
  claim result.any(drawn => drawn.fact == :cleared)
    == (prompt is :dock and (old self).is_convinced())

  awake = @mind()
  prove every fact: Fact { awake.knows(fact) == @is_awake(fact) }
  conclusions = reason.conclude(awake, prompt)
  prove conclusions.any(drawn => drawn.fact == :cleared)
      == (prompt is :dock and @is_convinced()) by {
    prove every fact: Fact { reason.is_lit(awake, fact) == @wakes(fact, @light) }
    unfold reason.should_draw(awake, prompt, :cleared)
  }

  bank = @light.brightest
  @memories.append(conclusions.map(conclusion => Memory { fact: conclusion.fact, bank }))
  prove every fact: Fact {
    if @gains(fact, old self) { conclusions.any(drawn => drawn.fact == fact) }
  }

  prove every fact: Fact { reason.is_lit(awake, fact) == (old self).is_awake(fact) }
  proof reason.draws_no_contradiction(awake, prompt)
  conclusions
}
