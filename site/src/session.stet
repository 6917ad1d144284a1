// The game that's being played, and the clock that moves it on.
import widgets/toasts
import ./rules/game { Game, Slot }
import ./rules/mud { Column }
import ./rules/refusal { Refusal }

pub table Speed | label: Str | day_length: Duration {
  paused        | "Pause"    | 1s
  steady        | "Play"     | 1s
  fast          | "Fast"     | 250ms
}

pub var game = Game(u32(Random.below(1_000_000_000)))
pub var speed = Speed.paused

// This goes up whenever the game changes, which tells the still pictures to paint again.
pub var revision = 0

pub fn set_speed(chosen: Speed) { @speed = chosen }

// Every move goes through here. If it's refused, the player is told why.
pub fn play(move: fn(edit Game) fails Refusal) {
  move(edit @game) catch refusal { return toasts.show(refusal.message, kind: :warning) }
  @revision += 1
}

task pass_days {
  run while @speed != :paused and @game.phase() == :running
  restart on @speed

  loop {
    await sleep(@speed.day_length)
    play((edit game) => game.pass_day())
  }
}

pub fn begin_year() {
  play((edit game) => game.begin_year())
  @speed = :steady
}

pub fn take_core(column: Column) { play((edit game) => game.take_core(column)) }

pub fn hatch(id: Size) { play((edit game) => _ = game.hatch(id)) }
