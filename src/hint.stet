// Finds a next move toward docking. This is the narrator's work, so it may look into dark banks.
//
// Every move that it suggests adds a note or stores a conclusion, or else docks. Neither is ever
// undone, so following the hints can't go around in a circle.
import ./facts { Fact }
import ./notebook { Notebook }
import ./reason { Prompt }
import ./sky { Light }
import ./station { Station }

pub data Move { light: Light, prompt: Prompt }

// Moves that reach some goal, in order. Two parts of a route may repeat a move, since it's only
// used for its first move and to compare lengths.
type Route = List<Move>

type Planner {
  lights: List<Light>,  // soonest first, so that a tie goes to the shortest wait
  to_note: Map<Fact, Route> = Map(),  // gets the fact into the notebook
  to_wake: Map<(Fact, Light), Route> = Map(),  // has it awake in that light, if that can be done
}

pub fn next_move(station: Station, notebook: Notebook) -> Move {
  var planner = Planner { lights: station.light.onward() }
  for fact in Fact.all {
    if not fact.is_fear() and fact != :cleared { planner.add(fact, station, notebook) }
  }

  routes = planner.lights.filter_map(light => planner.to_dock(light, station))
  (shortest(routes) else panic("there's always a way to dock"))[0]
}

fn shortest(routes: [Route]) -> Route? { routes.min_by(route => route.size) }

fn is_awake_in(light: Light, fact: Fact, station: Station) -> Bool {
  station.memories.any(memory => memory.fact == fact and light.shines_on(memory.bank))
}

// Works out a fact's routes from those of its premises, which have already been added.
fn Planner.add(edit self, fact: Fact, station: Station, notebook: Notebook) {
  draws = @lights.filter_map(light => @to_draw(fact, light).map(route => (light.brightest, route)))
  for light in copy @lights {
    if is_awake_in(light, fact, station) {
      @to_wake[(fact, light)] = []
    } else if shortest(draws.filter(draw => light.shines_on(draw.0)).map(draw => draw.1))
        is some(route) {
      @to_wake[(fact, light)] = route
    }
  }

  if notebook.number_of(fact) is not none {
    @to_note[fact] = []
  } else if @lights.first_where(light => is_awake_in(light, fact, station)) is some(light) {
    @to_note[fact] = [Move { light, prompt: :ask(fact.topic) }]
  } else if shortest(draws.map(draw => draw.1)) is some(route) {
    @to_note[fact] = route
  }
}

// Draws the conclusion in this light, by repeating one premise while the others are awake.
fn Planner.to_draw(self, fact: Fact, light: Light) -> Route? {
  shortest(fact.premises().filter_map(said => {
    others = fact.premises().filter(premise => premise != said)
    (try @to_wake_all(others, light))
      + (try @to_note.get(said))
      + [Move { light, prompt: :repeat(said) }]
  }))
}

fn Planner.to_dock(self, light: Light, station: Station) -> Route? {
  answers =
    Fact.all.filter(fact => is_awake_in(light, fact, station)).filter_map(fact => fact.answer())
  (try @to_wake_all(Fact.cleared.premises() + answers, light)) + [Move { light, prompt: :dock }]
}

fn Planner.to_wake_all(self, facts: [Fact], light: Light) -> Route? {
  var route: Route = []
  for fact in facts { route.extend(try @to_wake.get((fact, light))) }
  route
}
