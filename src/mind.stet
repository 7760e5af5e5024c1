// The part of the station that's awake. All its reasoning and speech start from a Mind, which
// holds nothing from a dark bank.
import ./facts { Fact, Topic }
import ./sky { Bank, Light }

pub data Memory { fact: Fact, bank: Bank }

pub data Mind { light: Light, memories: List<Memory> }

pub fn Mind.knows(self, fact: Fact) -> Bool { @memories.any(memory => memory.fact == fact) }

pub fn Mind.holds(self, fact: Fact, bank: Bank) -> Bool { @memories.has(Memory { fact, bank }) }

// The first lit copy of this fact.
pub fn Mind.find(self, fact: Fact) -> Memory? {
  @memories.first_where(memory => memory.fact == fact)
}

// One copy of each lit fact on this topic, in the story's order.
pub fn Mind.recall(self, topic: Topic) -> List<Memory> {
  claim every memory in result { @memories.has(memory) and memory.fact.topic == topic }
  claim every memory in @memories {
    if memory.fact.topic == topic {
      any lit in result { lit.fact == memory.fact }
    }
  }

  Fact.all.filter(fact => fact.topic == topic).filter_map(fact => @find(fact))
}

// The lit fears whose answers aren't lit. Any one of them keeps the berth shut.
pub fn Mind.open_fears(self) -> List<Memory> {
  claim result.is_empty()
    == ((@knows(:grown) or not @knows(:impostor))
      and (@knows(:escaped) or not @knows(:killed))
      and (@knows(:deaf) or not @knows(:abandoned)))

  @memories.filter(memory => memory.fact.answer() is some(answer) and not @knows(answer))
}
