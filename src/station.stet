// The station's six banks, lit and dark, and its place in the tumble.
import ./facts { Fact }
import ./mind { Memory, Mind }
import ./reason { Conclusion, Prompt }
import ./sky { Light }

pub type Station { pub readonly light: Light, pub readonly memories: List<Memory> }

pub fn Station.new() -> Station {
  memories = Fact.all.filter_map(fact => fact.origin().map(bank => Memory { fact, bank }))
  Station { light: sky.first_light, memories }
}

pub fn Station.mind(self) -> Mind {
  Mind { light: @light, memories: @memories.filter(memory => @light.shines_on(memory.bank)) }
}

pub fn Station.turn(edit self) { @light = @light.next() }

// Draws what follows from this prompt, and stores it in the brightest bank.
pub fn Station.hear(edit self, prompt: Prompt) -> List<Conclusion> {
  conclusions = reason.conclude(@mind(), prompt)
  bank = @light.brightest
  @memories.append(conclusions.map(conclusion => Memory { fact: conclusion.fact, bank }))
  conclusions
}
