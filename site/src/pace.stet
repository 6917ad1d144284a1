// The clock that moves the game on, and all that stops it.
import browser
import ./dialogs
import ./session

pub table Speed | label: Str | day_length: Duration {
  paused        | "Pause"    | 1s
  steady        | "Play"     | 1s
  fast          | "Fast"     | 250ms
}

pub var speed = Speed.paused
var is_in_view = true
live is_attending = @is_in_view and not dialogs.is_any_open

pub fn set_speed(wanted: Speed) { @speed = wanted }

// Each year starts at the steady speed, however the last one ended.
pub fn start_year() {
  session.begin_year()
  @speed = :steady
}

// Nobody should lose a summer while they're looking at another tab.
task watch_visibility {
  loop {
    @is_in_view = Window.is_visible()
    await Window.wait_for(["visibilitychange"])
  }
}

// A browser has no lock on its storage, so a day that another window saved could overwrite a move
// made in this one. Its clock is stopped at the press, which comes a moment before the move.
task pause_other_windows {
  channel = BroadcastChannel("fountain")
  window.on_pointerdown(_ => channel.post_message(none), capture: true)
  window.on_keydown(_ => channel.post_message(none), capture: true)
  loop {
    _ = await channel.next_message()
    @speed = :paused
  }
}

task pass_days {
  run while @speed != :paused and @is_attending and session.game.phase() == :running
  restart on @speed

  loop {
    await sleep(@speed.day_length)
    session.pass_day()
  }
}
