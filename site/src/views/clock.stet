// The date, and the buttons that stop and hurry the days.
import icons { Icon }
import ../session { Speed }

pub view Clock() {
  live game = session.game

  <div class="clock">
    <p class="date">
      match @game.phase() {
        :dry => "Dry since {@game.home_year()}"
        :running => "{@game.season().label} {@game.year_of(@game.year_number - 1)}, day {@game.day + 1}"
        :winter | :over => "Winter {@game.year_of(@game.year_number - 1)}"
      }
    </p>
    <div class="segmented" role="group" aria-label="Speed">
      for speed in Speed.all {
        <button
          aria-pressed={speed == session.speed}
          disabled={@game.phase() != :running}
          on.click={session.set_speed(speed)}
        >
          match speed {
            :paused => <Icon name={icons.pause}/>
            :steady => <Icon name={icons.play}/>
            :fast => <Icon name={icons.fast_forward}/>
          }
          {speed.label}
        </button>
      }
    </div>
  </div>
}
