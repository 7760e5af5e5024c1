// Everything that the station can remember or conclude, and what follows from what.
import ./sky { Bank }

pub type Topic = pilot | crew | docking | lifeboat | storm | station

// A conclusion is listed after its premises. The hints rely on that order.
pub table Fact | topic: Topic | statement: Str {
  // What the station remembers from the start.
  roster       | :crew        | "Six people live aboard me."
  child        | :pilot       | "Tamsin Oyelaran is seven years old."
  cabins       | :crew        | "Every cabin is cold and empty."
  face         | :pilot       | "The pilot is nearly forty, with a scar through one eyebrow."
  cradle       | :lifeboat    | "The lifeboat is gone from its cradle in lock four."
  holes        | :station     | "My port side, and only that side, is full of holes."
  unsigned     | :crew        | "Nobody has signed out."
  rule         | :docking     | "Crew may dock, if the berth is free and I am safe to be near."
  held         | :docking     | "The berth is held for the lifeboat until it makes port."
  strapped     | :lifeboat    | "The lifeboat won't launch until everyone is strapped in."
  muster       | :crew        | "At 04:10 the crew ran into lock four."
  years        | :storm       | "The debris storm was thirty-one years ago."
  burn         | :storm       | "At 04:13 I fired every thruster and turned side-on to the storm."
  silence      | :crew        | "At 04:14 the voices stopped, in the middle of a word."
  door         | :storm       | "At 04:12 I opened lock four to space."
  no_call      | :station     | "Nobody has ever called."
  supper       | :crew        | "They are always late for supper."
  scar         | :pilot       | "The little one split her eyebrow on the galley hatch."
  dish         | :station     | "Whoever is out calls home through the dish on my port side."

  // What it can work out.
  missing      | :crew        | "The crew are missing."
  grown        | :pilot       | "Tamsin Oyelaran would be thirty-eight by now."
  tamsin       | :pilot       | "The pilot is Tamsin, of my own crew."
  escaped      | :lifeboat    | "The whole crew left in the lifeboat."
  shield       | :storm       | "I put myself between the storm and the lifeboat."
  deaf         | :station     | "The voices didn't stop. I went deaf."
  survived     | :lifeboat    | "The lifeboat made port."
  berth_free   | :docking     | "The berth is free."
  saved        | :station     | "I saved them. I am safe to be near."
  late         | :pilot       | "Tamsin never left home. She is only late."

  // What it fears when it knows too little.
  impostor     | :pilot       | "The pilot is an impostor."
  killed       | :storm       | "I killed them."
  abandoned    | :station     | "They left me, and chose never to call."

  cleared      | :docking     | "You are cleared to dock."
}

// The bank that holds this fact at the start, or none for a conclusion.
pub table Fact.origin(self) -> Bank? {
  :roster or :child                        => :names
  :cabins or :face or :cradle or :holes    => :eyes
  :unsigned or :rule or :held or :strapped => :procedure
  :muster or :years or :burn               => :log
  :silence or :door or :no_call            => :grief
  :supper or :scar or :dish                => :home
  else                                     => none
}

// What the station needs in mind, all at once, to conclude this. It's empty for a first memory.
pub table Fact.premises(self) -> List<Fact> {
  :missing    => [:roster, :cabins]
  :grown      => [:child, :years]
  :tamsin     => [:grown, :face, :scar]
  :escaped    => [:missing, :cradle, :strapped]
  :shield     => [:escaped, :burn, :holes]
  :deaf       => [:silence, :dish, :holes]
  :survived   => [:escaped, :tamsin]
  :berth_free => [:held, :survived]
  :saved      => [:door, :shield, :survived]
  :late       => [:tamsin, :unsigned, :supper]
  :impostor   => [:child, :face]
  :killed     => [:muster, :door]
  :abandoned  => [:escaped, :no_call]
  :cleared    => [:rule, :tamsin, :berth_free, :saved]
  else        => []
}

// For a fear, the fact that quiets it. A fear can't be erased, so it has to be answered.
pub table Fact.answer(self) -> Fact? {
  :impostor  => :grown
  :killed    => :escaped
  :abandoned => :deaf
  else       => none
}

// For a fear, the conclusions that contradict it. They keep it from arising, but don't quiet it.
pub table Fact.contradictions(self) -> List<Fact> {
  :impostor => [:tamsin]
  :killed   => [:survived, :saved]
  else      => []
}

pub fn Fact.is_conclusion(self) -> Bool { @origin() is none }

pub fn Fact.is_fear(self) -> Bool { @answer() is not none }

// No conclusion comes from nothing, or from a single fact.
claim every fact: Fact { fact.is_conclusion() == (fact.premises().size >= 2) }

// No argument is circular, and none rests on a fear.
claim every fact: Fact {
  every premise in fact.premises() { Int(premise) < Int(fact) and not premise.is_fear() }
}
