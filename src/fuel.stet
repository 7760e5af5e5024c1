// The fuel for a visit in which every turn counts.
import ./move { Move }
import ./notebook { Notebook }
import ./search { Way }
import ./sky { Light }
import ./station { Station }

// What a new game needs.
pub const fewest_turns = 14

pub type Fuel = Int where fewest_turns <= it <= 99

pub type Tank {
  pub readonly left: Int,
  pub readonly way: Way,  // the shortest way to dock from here
}
  claim @left >= 0 and @way.turns >= 1

// How a game was lost. The hint is from just before the last turn, which was taken in this light.
pub data Shortfall { needed: Int, left: Int, hint: Move, light: Light }

pub fn Tank.new(fuel: Fuel, station: Station, notebook: Notebook) -> Tank {
  way = search.shortest_way(station, notebook)
  if way.turns > fuel { panic("a game starts with enough fuel to dock") }
  Tank { left: fuel, way }
}

pub fn Tank.spare(self) -> Int { @left - @way.turns }

// Pays for a turn that has left the station and the notes like this.
pub fn Tank.burn(edit self, station: Station, notebook: Notebook) {
  proved require @left > 0

  @left -= 1
  @way = search.shortest_way(station, notebook)
}
