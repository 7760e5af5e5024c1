// Why the planner always finds a way to dock.
part of planner

// One way to win is open in every game: draw `grown` into GRIEF, and all the rest into PROCEDURE.
// The planner may find a shorter way, but it always finds this one.
pub spec fn sure_light(fact: Fact) -> Light {
  if fact is :grown { :mourning } else { :wary }
}

pub spec fn sure_bank(fact: Fact) -> Bank { fact.origin() else sure_light(fact).brightest }

// The premise to repeat, which is the one that's dark in that light, if any is.
pub spec fn sure_premise(fact: Fact) -> Fact {
  match fact {
    :missing => :roster
    :grown => :years
    :tamsin => :scar
    :shield => :burn
    :deaf => :dish
    :late => :supper
    :escaped => :missing
    :survived => :escaped
    else => :survived
  }
}

pub proof fn sure_way_works(fact: Fact) {
  require is_planned(fact) and fact.is_conclusion()
  claim fact.premises().has(sure_premise(fact))
  claim every premise in fact.premises() {
    is_planned(premise)
      and Int(premise) < Int(fact)
      and (premise == sure_premise(fact) or sure_light(fact).shines_on(sure_bank(premise)))
  }
}

// The draws are all sound, and for a conclusion they include the sure one.
spec fn are_ways_to_draw(draws: [Draw], fact: Fact, station: Station, notebook: Notebook) -> Bool {
  (fact.origin() is not none or any draw in draws { draw.bank == sure_bank(fact) })
    and every draw in draws { is_way_to_draw(draw, fact, station, notebook) }
}

spec fn is_way_to_draw(draw: Draw, fact: Fact, station: Station, notebook: Notebook) -> Bool {
  station.memories.has(Memory { fact, bank: draw.bank })
    or (draw.route.size > 0 and is_useful(draw.route[0], station, notebook))
}

// Whether it has the routes for this fact that the sure way needs.
spec fn Planner.covers(self, fact: Fact) -> Bool {
  @to_note.has(fact) and every light: Light {
    if light.shines_on(sure_bank(fact)) { @to_wake.has((fact, light)) }
  }
}

spec fn Planner.covers_before(self, fact: Fact) -> Bool {
  every done: Fact {
    if Int(done) < Int(fact) and is_planned(done) { @covers(done) }
  }
}
