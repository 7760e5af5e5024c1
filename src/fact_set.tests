fn FactSet.members(self) -> Set<Fact> { Set.of(Fact.all.filter(fact => @has(fact))) }

test "it behaves as a Set does" (first: List<Fact>, second: List<Fact>) {
  (left, right) = (FactSet.of(first), FactSet.of(second))
  expect left.members() == Set.of(first)
  expect left.union(right).members() == Set.of(first).union(Set.of(second))
  expect left.intersection(right).members() == Set.of(first).intersection(Set.of(second))
  expect left.difference(right).members() == Set.of(first).difference(Set.of(second))
  expect left.has_all(right) == Set.of(first).has_all(Set.of(second))
  expect left.has_several() == (Set.of(first).size > 1)
}
