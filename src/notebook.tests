pub fn notebook_of(facts: [Fact]) -> Notebook {
  var notebook = Notebook()
  for fact in facts { notebook.record(Memory { fact, bank: :log }) }
  notebook
}

test "a note keeps its number, and gains banks" {
  var notebook = notebook_of([:grown, :years, :grown])
  notebook.record(Memory { fact: :grown, bank: :names })
  expect notebook.notes
    == [Note { fact: :grown, banks: [:log, :names] }, Note { fact: :years, banks: [:log] }]
  expect notebook.number_of(:years) == 2 and notebook.numbered(2) == :years
  expect notebook.number_of(:child) is none
  expect notebook.numbered(each(Int.min_value(), 0, 3)) is none
}

test "a phrase finds the notes that have all its words" {
  notebook = notebook_of([:cabins, :muster, :door])
  expect notebook.matching(words.split("the cabins are not empty")) == []
  expect notebook.matching(words.split("the cabins are empty")) == [:cabins]
  expect notebook.matching(words.split("lock four")) == [:muster, :door]
  expect notebook.matching(words.split("you opened lock four")) == [:door]
  expect notebook.matching(words.split("lifeboat")) == []
  expect notebook.matching(words.split("the")) == []
}

test "a statement in full finds only itself" {
  fact = each(Fact.all)
  expect notebook_of(Fact.all).matching(words.split(fact.statement)) == [fact]
}
