// The date, and the buttons that stop and hurry the days.
import icons { Icon }
import ../pace { Speed }
import ../rules/game { Game }
import ../session

pub view Clock() {
  live game = session.game

  <div class="clock">
    <p class="date">{date(@game)}</p>
    <div class="segmented" role="group" aria-label="Speed">
      for speed in Speed.all {
        <button
          aria-pressed={speed == pace.speed}
          disabled={@game.phase() != :running}
          on.click={pace.set_speed(speed)}
        >
          match speed {
            :paused => <Icon name={icons.pause}/>
            :steady => <Icon name={icons.play}/>
            :fast => <Icon name={icons.fast_forward}/>
          }
          {speed.label}
        </button>
      }
    </div>
  </div>
}

fn date(game: Game) -> Text {
  summer = game.this_summer() else return "Dry since {game.home_year()}"
  season = "{game.season().label} {game.year_of(summer)}"
  if game.phase() == :running { "{season}, day {game.day + 1}" } else { season }
}
