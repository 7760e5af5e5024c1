// A set of facts in one word, for a search that makes millions of them.
import ./facts { Fact }

pub type FactSet { bits: u64 }

pub fn FactSet.new() -> FactSet { FactSet { bits: 0 } }

pub fn FactSet.of(items: [Fact]) -> FactSet {
  var set = FactSet()
  for fact in items { set = set.plus(fact) }
  set
}

pub fn FactSet.has(self, fact: Fact) -> Bool { (@bits >> Int(fact)) & 1 == 1 }

pub fn FactSet.plus(self, fact: Fact) -> FactSet { FactSet { bits: @bits | (u64(1) << Int(fact)) } }

pub fn FactSet.union(self, other: FactSet) -> FactSet { FactSet { bits: @bits | other.bits } }

pub fn FactSet.intersection(self, other: FactSet) -> FactSet {
  FactSet { bits: @bits & other.bits }
}

pub fn FactSet.difference(self, other: FactSet) -> FactSet { FactSet { bits: @bits & ~other.bits } }

pub fn FactSet.has_all(self, other: FactSet) -> Bool { other.difference(self).bits == 0 }

pub fn FactSet.has_several(self) -> Bool { @bits != 0 and @bits & (@bits - 1) != 0 }
