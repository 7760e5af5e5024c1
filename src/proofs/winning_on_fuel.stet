// Why the hints on fuel never lower the spare, and always dock. As in winning.stet, these functions
// stand for a player who does what each hint says.
part of game

// All that was to spare at the start is still in the tank at the berth.
pub fn Game.win_by_hints_on_fuel(edit self) {
  proved require @stage == :holding and @has_true_gauge()
  claim never panics except [count_one]
  claim terminates
  claim @stage == :docked and @spare() == (old self).spare()

  while @stage != :docked {
    // The prover finds this by itself, but it's the heart of the argument.
    invariant @is_on_course((old self).spare())
    decreases @tank?.left else 0

    @take_hint_on_fuel()
  }
}

pub spec fn Game.spare(self) -> Int? {
  tank = try @tank
  if @stage == :docked { tank.left } else { tank.left - tank.way.turns }
}

spec fn Game.is_on_course(self, spare: Int?) -> Bool {
  @stage is :holding | :docked and @has_true_gauge() and @spare() == spare
}

fn Game.take_hint_on_fuel(edit self) {
  proved require @stage == :holding and @has_true_gauge()
  claim never panics except [count_one]
  claim terminates
  claim @is_on_course((old self).spare())
  claim (@tank?.left else 0) < ((old @tank)?.left else 0)

  way = @tank?.way else panic("a game with a gauge has a tank")
  spec start = @position()
  spec waits = (Int(way.first_move.light) - Int(start.light)).floor_mod(8)
  prove start.light == @station.light
  _ = @perform(:wait(:light(way.first_move.light)))

  // However far the wait got, it cost no spare fuel, so it wasn't cut short.
  spec waited = @turns - old @turns
  prove 0 <= waited <= waits and (waited == waits or @stage is :stranded(_))
  proof search.waiting_keeps_to(way, start, waited)
  proof gauge_shows(self, way.turns - waited)
  prove @stage == :holding and @is_on_course((old self).spare())

  proof position.conviction_matches(@position(), @station, @notebook)
  proof search.talking_keeps_to(way, start, waits)
  _ = @perform(:talk(way.first_move.prompt))
  prove @is_on_course((old self).spare()) by {
    if way.turns - waits > 1 { gauge_shows(self, way.turns - waits - 1) }
  }
}

proof fn gauge_shows(game: Game, turns: Int) {
  require game.has_true_gauge() and search.needs(game.position(), turns)
  claim game.tank is some(tank) and tank.way.turns == turns
}
