// Why the hints on fuel never lower the spare, and always dock. As in winning.stet, these functions
// stand for a player who does what each hint says.
part of game

// All that was to spare at the start is still in the tank at the berth.
pub fn Game.win_by_hints_on_fuel(edit self) {
  proved require @stage == :holding and @has_true_gauge()
  claim never panics except [count_one]
  claim terminates
  claim @stage == :docked and @spare() == (old self).spare()

  while @stage != :docked {
    // The prover finds this by itself, but it's the heart of the argument.
    invariant @is_on_course((old self).spare())
    decreases @tank?.left else 0

    @take_hint_on_fuel()
  }
}

// The same goes for a player who asks before every line, and types just the hint's first one.
pub fn Game.win_line_by_line_on_fuel(edit self) {
  proved require @stage == :holding and @has_true_gauge()
  claim never panics except [count_one]
  claim terminates
  claim @stage == :docked and @spare() == (old self).spare()

  while @stage != :docked {
    decreases @tank?.left else 0

    if @tank?.way.first_move.light == @station.light {
      @take_hint_on_fuel()
    } else {
      @wait_as_hinted_on_fuel()
    }
  }
}

pub spec fn Game.spare(self) -> Int? {
  tank = try @tank
  if @stage == :docked { tank.left } else { tank.left - tank.way.turns }
}

spec fn Game.is_on_course(self, spare: Int?) -> Bool {
  @stage is :holding | :docked and @has_true_gauge() and @spare() == spare
}

fn Game.take_hint_on_fuel(edit self) {
  proved require @stage == :holding and @has_true_gauge()
  claim never panics except [count_one]
  claim terminates
  claim @is_on_course((old self).spare())
  claim (@tank?.left else 0) < ((old @tank)?.left else 0)

  way = @tank?.way else panic("a game with a gauge has a tank")
  spec start = @position()
  spec waits = @hinted_waits()
  @wait_as_hinted_on_fuel()

  proof position.conviction_matches(@position(), @station, @notebook)
  proof search.talking_keeps_to(way, start, waits)
  _ = @perform(:talk(way.first_move.prompt))
  prove @is_on_course((old self).spare()) by {
    if way.turns - waits > 1 { gauge_shows(self, way.turns - waits - 1) }
  }
}

spec fn Game.hinted_waits(self) -> Int {
  tank = @tank else return 0
  sky.turns_between(@station.light, tank.way.first_move.light)
}

fn Game.wait_as_hinted_on_fuel(edit self) {
  proved require @stage == :holding and @has_true_gauge()
  claim never panics except [count_one]
  claim terminates
  claim @stage == :holding and @is_on_course((old self).spare())
  claim @position() == (old self).position().drifted((old self).hinted_waits())
  claim (@tank?.left else 0) == ((old @tank)?.left else 0) - (old self).hinted_waits()
  claim @notebook == old @notebook

  way = @tank?.way else panic("a game with a gauge has a tank")
  spec start = @position()
  spec waits = @hinted_waits()
  prove start.light == @station.light
  _ = @perform(:wait(:light(way.first_move.light)))

  // However far the wait got, it cost no spare fuel, so it wasn't cut short.
  spec waited = @turns - old @turns
  prove 0 <= waited <= waits and (waited == waits or @stage is :stranded(_))
  proof search.waiting_keeps_to(way, start, waited)
  proof gauge_shows(self, way.turns - waited)
}

proof fn gauge_shows(game: Game, turns: Int) {
  require game.has_true_gauge() and search.needs(game.position(), turns)
  claim game.tank is some(tank) and tank.way.turns == turns
}
