// A set of facts in one word, for a search that makes millions of them.
import ./facts { Fact }

pub type FactSet { bits: u64 }
  claim @bits < 1 << Fact.all.size

pub spec fn FactSet.contains(self, fact: Fact) -> Bool {
  opaque
  has_bit(@bits, Int(fact))
}

pub fn FactSet.new() -> FactSet {
  claim every fact: Fact { not result.contains(fact) }

  FactSet { bits: 0 }
}

pub fn FactSet.of(items: [Fact]) -> FactSet {
  claim every fact: Fact { result.contains(fact) == items.has(fact) }

  var set = FactSet()
  for at, item in items {
    invariant every fact: Fact { set.contains(fact) == items[..at].has(fact) }

    set = set.plus(item)
  }

  set
}

pub fn FactSet.has(self, fact: Fact) -> Bool {
  claim result == @contains(fact)

  (@bits >> Int(fact)) & 1 == 1
}

pub fn FactSet.plus(self, added: Fact) -> FactSet {
  claim every fact: Fact { result.contains(fact) == (@contains(fact) or fact == added) }

  FactSet { bits: @bits | (u64(1) << Int(added)) }
}

pub fn FactSet.union(self, other: FactSet) -> FactSet {
  claim every fact: Fact {
    result.contains(fact) == (@contains(fact) or other.contains(fact))
  }

  FactSet { bits: @bits | other.bits }
}

pub fn FactSet.intersection(self, other: FactSet) -> FactSet {
  claim every fact: Fact {
    result.contains(fact) == (@contains(fact) and other.contains(fact))
  }

  FactSet { bits: @bits & other.bits }
}

pub fn FactSet.difference(self, other: FactSet) -> FactSet {
  claim every fact: Fact {
    result.contains(fact) == (@contains(fact) and not other.contains(fact))
  }

  FactSet { bits: @bits & ~other.bits }
}

pub fn FactSet.has_all(self, other: FactSet) -> Bool {
  claim result == every fact: Fact { @contains(fact) or not other.contains(fact) }

  other.difference(self).bits == 0
}

pub fn FactSet.has_several(self) -> Bool {
  claim result
    == any one: Fact, other: Fact { one != other and @contains(one) and @contains(other) }

  @bits != 0 and @bits & (@bits - 1) != 0
}

pub proof fn same_facts_are_equal(first: FactSet, second: FactSet) {
  require every fact: Fact { first.contains(fact) == second.contains(fact) }
  claim first == second

  prove every at in 0..Fact.all.size { has_bit(first.bits, at) == has_bit(second.bits, at) }
}
