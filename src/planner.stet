// Plans the hints of the ordinary game, which lead to the berth but don't count the turns. A game
// on fuel gets its hints from search.stet. This is the narrator's work, so it may look into dark
// banks.
//
// Every move that it suggests adds a note or stores a conclusion, or else docks. Neither is ever
// undone, and waiting for a move doesn't change it, so following the hints can't go around in a
// circle.
part proofs/planner

import ./facts { Fact }
import ./mind { Memory }
import ./move { Move }
import ./notebook { Notebook }
import ./sky { Bank, Light }
import ./station { Station }

// Whether the move can be made, and would add a note, store a conclusion or dock.
pub spec fn is_useful(move: Move, station: Station, notebook: Notebook) -> Bool {
  opaque
  match move.prompt {
    :ask(topic) => any fact: Fact {
      fact.topic == topic and station.wakes(fact, move.light) and not notebook.has(fact)
    }
    :repeat(said) => notebook.has(said) and any fact: Fact {
      can_draw(fact, said, move.light, station)
        and not station.memories.has(Memory { fact, bank: move.light.brightest })
    }
    :dock => station.is_convinced_in(move.light)
  }
}

pub spec fn can_draw(fact: Fact, said: Fact, light: Light, station: Station) -> Bool {
  is_planned(fact)
    and fact.premises().has(said)
    and every premise in fact.premises() { premise == said or station.wakes(premise, light) }
}

pub fn is_planned(fact: Fact) -> Bool { not fact.is_fear() and fact != :cleared }

// Moves that reach some goal, in order. Two parts of a route may repeat a move, since it's only
// used for its first move and to compare lengths.
type Route = List<Move>

// A route that stores a conclusion in this bank.
data Draw { bank: Bank, route: Route }

type Planner {
  station: read Station,
  notebook: read Notebook,
  lights: List<Light>,                         // in the order that breaks a tie
  to_note: Map<Fact, Route> = Map(),           // gets the fact into the notebook
  to_wake: Map<(Fact, Light), Route> = Map(),  // has it awake in that light, if that can be done
}
  claim every light: Light { @lights.has(light) }
  // A route is empty only if its goal is met, and otherwise starts with a useful move.
  claim every fact: Fact {
    if @to_note.get(fact) is some(route) {
      if route.is_empty() { @notebook.has(fact) } else { is_useful(route[0], @station, @notebook) }
    }
  }
  claim every fact: Fact, light: Light {
    if @to_wake.get((fact, light)) is some(route) {
      if route.is_empty() {
        @station.wakes(fact, light)
      } else {
        is_useful(route[0], @station, @notebook)
      }
    }
  }

pub fn next_move(station: Station, notebook: Notebook) -> Move {
  // There's always a hint, whatever the station has concluded and whatever is in the notes.
  claim never panics
  claim terminates
  claim is_useful(result, station, notebook)

  // The plan is always made from the first light, or a wait could change it. The present light
  // only picks among its moves, and the one that it picks is still the soonest after its wait.
  moves = best_moves(station.in_light(sky.first_light), notebook)
  moves.min_by(move => station.light.turns_until(move.light)) else panic("a plan has a move")
}

// The first moves of the shortest routes to the berth.
fn best_moves(station: Station, notebook: Notebook) -> List<Move> {
  claim never panics
  claim terminates
  claim result.size > 0 and every move in result { is_useful(move, station, notebook) }

  var planner = Planner { station, notebook, lights: station.light.onward() }
  for at, fact in Fact.all {
    invariant every done: Fact {
      if Int(done) < at and is_planned(done) { planner.covers(done) }
    }

    if is_planned(fact) { planner.add(fact) }
  }

  routes = planner.lights.filter_map(light => planner.to_dock(light))
  best = shortest(routes) else panic("there's always a way to dock")
  routes.filter(route => route.size == best.size).map(route => route[0])
}

fn shortest(routes: [Route]) -> Route? {
  claim (result is none) == routes.is_empty()
  claim if result is some(route) { routes.has(route) }

  routes.min_by(route => route.size)
}

fn is_awake_in(light: Light, fact: Fact, station: Station) -> Bool {
  claim result == station.wakes(fact, light)

  station.memories.any(memory => memory.fact == fact and light.shines_on(memory.bank))
}

// Works out a fact's routes from those of its premises, which have already been added.
fn Planner.add(edit self, fact: Fact) {
  proved require is_planned(fact) and @covers_before(fact)
  claim never panics
  claim @station == old @station and @notebook == old @notebook
  claim every done: Fact {
    if Int(done) <= Int(fact) and is_planned(done) { @covers(done) }
  }

  draws = @draws_of(fact)
  for at, light in copy @lights {
    invariant @station == old @station and @notebook == old @notebook and @lights == old @lights
    invariant @to_note == old @to_note
    invariant every other: Fact, when: Light {
      if (old @to_wake).has((other, when)) { @to_wake.has((other, when)) }
    }

    invariant every done in @lights[..at] {
      if done.shines_on(sure_bank(fact)) { @to_wake.has((fact, done)) }
    }

    if @route_to_wake(fact, light, draws) is some(route) { @to_wake[(fact, light)] = route }
  }

  if @route_to_note(fact, draws) is some(route) { @to_note[fact] = route }
}

fn Planner.draws_of(self, fact: Fact) -> List<Draw> {
  proved require is_planned(fact) and @covers_before(fact)
  claim never panics
  claim are_ways_to_draw(result, fact, @station, @notebook)

  var draws = List<Draw>()
  for at, light in @lights {
    invariant if fact.origin() is none and @lights[..at].has(sure_light(fact)) {
      any draw in draws { draw.bank == sure_bank(fact) }
    }

    if @to_draw(fact, light) is some(route) { draws.push(Draw { bank: light.brightest, route }) }
  }

  draws
}

fn Planner.route_to_wake(self, fact: Fact, light: Light, draws: [Draw]) -> Route? {
  proved require are_ways_to_draw(draws, fact, @station, @notebook)
  claim never panics
  claim if light.shines_on(sure_bank(fact)) { result is not none }
  claim if result is some(route) {
    if route.is_empty() {
      @station.wakes(fact, light)
    } else {
      is_useful(route[0], @station, @notebook)
    }
  }

  if is_awake_in(light, fact, @station) { return [] }
  shortest(draws.filter(draw => light.shines_on(draw.bank)).map(draw => draw.route))
}

fn Planner.route_to_note(self, fact: Fact, draws: [Draw]) -> Route? {
  proved require are_ways_to_draw(draws, fact, @station, @notebook)
  claim never panics
  claim result is some(route)
    and if route.is_empty() {
      @notebook.has(fact)
    } else {
      is_useful(route[0], @station, @notebook)
    }

  if @notebook.number_of(fact) is not none { return [] }
  if @lights.first_where(light => is_awake_in(light, fact, @station)) is some(light) {
    return [Move { light, prompt: :ask(fact.topic) }]
  }

  prove every bank: Bank {
    any light: Light { light.shines_on(bank) }
  }

  prove every bank: Bank { not @station.memories.has(Memory { fact, bank }) }
  shortest(draws.map(draw => draw.route))
}

// Draws the conclusion in this light, by repeating one premise while the others are awake.
fn Planner.to_draw(self, fact: Fact, light: Light) -> Route? {
  proved require is_planned(fact) and @covers_before(fact)
  claim never panics
  claim if result is some(route)
      and not @station.memories.has(Memory { fact, bank: light.brightest }) {
    route.size > 0 and is_useful(route[0], @station, @notebook)
  }

  claim if fact.origin() is none and light == sure_light(fact) { result is not none }

  prove if fact.origin() is none and light == sure_light(fact) {
    fact.premises().has(sure_premise(fact))
      and @to_note.has(sure_premise(fact))
      and every premise in fact.premises() {
        premise == sure_premise(fact) or @to_wake.has((premise, light))
      }
  } by {
    sure_way_works(fact)
  }

  shortest(fact.premises().filter_map(said => @to_draw_by(fact, said, light)))
}

fn Planner.to_draw_by(self, fact: Fact, said: Fact, light: Light) -> Route? {
  claim never panics
  claim if result is some(route)
      and is_planned(fact)
      and fact.premises().has(said)
      and not @station.memories.has(Memory { fact, bank: light.brightest }) {
    route.size > 0 and is_useful(route[0], @station, @notebook)
  }

  claim if @to_note.has(said)
      and every premise in fact.premises() { premise == said or @to_wake.has((premise, light)) } {
    result is not none
  }

  others = fact.premises().filter(premise => premise != said)
  (try @to_wake_all(others, light))
    + (try @to_note.get(said))
    + [Move { light, prompt: :repeat(said) }]
}

fn Planner.to_dock(self, light: Light) -> Route? {
  claim never panics
  claim if result is some(route) { route.size > 0 and is_useful(route[0], @station, @notebook) }
  claim if light == :wary and every fact: Fact {
    if is_planned(fact) { @covers(fact) }
  } {
    result is not none
  }

  answers =
    Fact.all.filter(fact => is_awake_in(light, fact, @station)).filter_map(fact => fact.answer())
  (try @to_wake_all(Fact.cleared.premises() + answers, light)) + [Move { light, prompt: :dock }]
}

fn Planner.to_wake_all(self, facts: [Fact], light: Light) -> Route? {
  claim never panics
  claim (result is not none) == every fact in facts { @to_wake.has((fact, light)) }
  claim if result is some(route) {
    if route.is_empty() {
      every fact in facts { @station.wakes(fact, light) }
    } else {
      is_useful(route[0], @station, @notebook)
    }
  }

  var route: Route = []
  for fact in facts { route.extend(try @to_wake.get((fact, light))) }
  route
}
