// The game that's being played, and the clock that moves it on.
import ./rules/game { Game }

pub table Speed | label: Str | day_length: Duration {
  paused        | "Pause"    | 1s
  steady        | "Play"     | 1s
  fast          | "Fast"     | 250ms
}

pub var game = Game(u32(Random.below(1_000_000_000)))
pub var speed = Speed.paused

// This goes up whenever the game changes, which tells the still pictures to paint again.
pub var revision = 0

pub fn set_speed(chosen: Speed) { @speed = chosen }

task pass_days {
  run while @speed != :paused and @game.phase() == :running
  restart on @speed

  loop {
    await sleep(@speed.day_length)
    @game.pass_day()
    @revision += 1
  }
}

pub fn begin_year() {
  @game.begin_year()
  @revision += 1
  @speed = :steady
}
