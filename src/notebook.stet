// The pilot's record of what the station has said. Only these statements can be repeated to it.
import ./facts { Fact }
import ./mind { Memory }
import ./sky { Bank }
import ./words

// The banks are those that the pilot has heard the fact come from, or seen it stored in.
pub data Note { fact: Fact, banks: List<Bank> }

// A note's number is its place in the list, from 1, and never changes.
pub type Notebook { pub readonly notes: List<Note> }
  claim every note in @notes { note.banks.size > 0 }
  claim every method { @keeps_numbers_of(old self) }

pub spec fn Notebook.keeps_numbers_of(self, earlier: Notebook) -> Bool {
  earlier.notes.size <= @notes.size
    and every at, note in earlier.notes { @notes[at].fact == note.fact }
}

pub spec fn Notebook.has(self, fact: Fact) -> Bool {
  any note in @notes { note.fact == fact }
}

// Whether a note says that this bank holds this fact.
pub spec fn Notebook.lists(self, memory: Memory) -> Bool {
  any note in @notes { note.fact == memory.fact and note.banks.has(memory.bank) }
}

pub spec fn Notebook.has_premises_of(self, fact: Fact) -> Bool {
  every premise in fact.premises() { @has(premise) }
}

// Whether each noted conclusion can be shown with its premises' numbers.
pub spec fn Notebook.is_complete(self) -> Bool {
  every fact: Fact {
    if @has(fact) { @has_premises_of(fact) }
  }
}

pub fn Notebook.new() -> Notebook { Notebook { notes: [] } }

pub fn Notebook.record(edit self, memory: Memory) {
  claim every other: Memory {
    @lists(other) == (other == memory or (old self).lists(other))
  }

  claim every fact: Fact { @has(fact) == (fact == memory.fact or (old self).has(fact)) }

  match @notes.find_where(note => note.fact == memory.fact) {
    some(at) => _ = @notes[at].banks.push_unique(memory.bank)
    none => @notes.push(Note { fact: memory.fact, banks: [memory.bank] })
  }
}

pub fn Notebook.number_of(self, fact: Fact) -> Int? {
  claim (result is not none) == @has(fact)
  claim if result is some(number) { @numbered(number) == fact }

  @notes.find_where(note => note.fact == fact).map(at => at + 1)
}

pub fn Notebook.numbered(self, number: Int) -> Fact? {
  if 1 <= number <= @notes.size { @notes[number - 1].fact } else { none }
}

// The noted facts whose statements have all of the phrase's keywords. A statement that's given in
// full finds only itself, even if a longer one has the same words.
pub fn Notebook.matching(self, phrase: [Text]) -> List<Fact> {
  claim every fact in result { @has(fact) }

  wanted = words.keywords(phrase)
  if wanted.is_empty() { return [] }

  var found = List<Fact>()
  for note in @notes {
    present = words.keywords(words.split(note.fact.statement))
    if present == wanted { return [note.fact] }
    if wanted.all(word => present.has(word)) { found.push(note.fact) }
  }

  found
}
