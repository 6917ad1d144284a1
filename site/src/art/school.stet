// Where the fleas of one water are swimming. This only follows the rules' list of fleas, and has no
// say in what becomes of them.
import browser
import ../rules/genes { Genes, Levels, Year }
import ../rules/water { Flea, Water, adult_age, ripe }
import ./flea { Look, draw_small_flea, kin_color }
import ./pen { Box, Pen, blend, noise }

const sinking_speed = 0.5
const hop_speed = 2.6
const seconds_to_fade = 1.6

// Speeds are in body lengths a second. `stroke` counts the beats of her antennae.
data Swimmer {
  flea: Flea,
  x: F64,
  y: F64,
  facing: F64,
  stroke: F64,
  speed_x: F64 = 0.0,
  speed_y: F64 = 0.0,
  growth: F64 = 0.3,
  presence: F64 = 1.0,
}

// `body_length` is an adult's, in the picture's units.
pub type School { body_length: F64, swimmers: Map<Int, Swimmer> = Map() }

pub fn School.new(body_length: F64) -> School { School { body_length } }

// Newcomers join, and those who have gone from the water sink and fade.
pub fn School.follow(edit self, water: Water, bounds: Box, seconds: F64) {
  is_first_sight = @swimmers.is_empty()
  var alive = Set<Int>()
  for flea in water.fleas {
    alive.add(flea.id)
    if edit @swimmers.get(flea.id) is some(swimmer) {
      swimmer.flea = flea
    } else {
      @swimmers[flea.id] = @newcomer(flea, bounds, is_first_sight)
    }
  }

  for id, edit swimmer in @swimmers {
    if alive.has(id) {
      swimmer.paddle(bounds, seconds)
    } else {
      swimmer.presence -= seconds / seconds_to_fade
    }

    swimmer.drift(bounds, @body_length, seconds)
  }

  @swimmers.retain((_, swimmer) => swimmer.presence > 0.0)
}

fn School.newcomer(self, flea: Flea, bounds: Box, is_first_sight: Bool) -> Swimmer {
  var x = blend(bounds.left, bounds.right, noise(flea.id, 1))
  var y = blend(bounds.top, bounds.bottom, noise(flea.id, 2))
  var speed_y = 0.0
  match flea.arrival {
    :hatched => if flea.age == 0 { y = bounds.bottom }
    :poured => if not is_first_sight {
      (x, y) = (blend(x, bounds.right, 0.75), bounds.top)
      speed_y = 4.0 + 12.0 * noise(flea.id, 2)
    }
    :born(mother) => if not is_first_sight and @swimmers.get(mother) is some(parent) {
      (x, y) = (parent.x, parent.y)
    }
  }

  facing = if noise(flea.id, 3) < 0.5 { -1.0 } else { 1.0 }
  Swimmer { flea, x, y, facing, speed_y, stroke: noise(flea.id, 4) }
}

// She hops with each beat and sinks in between, and every few beats she picks a new place to go.
fn Swimmer.paddle(edit self, bounds: Box, seconds: F64) {
  id = @flea.id
  @growth = blend(@growth, min(0.5 + F64(@flea.age) * 0.09, 1.0), min(seconds * 2.0, 1.0))
  last_beat = @stroke.floor()
  @stroke += seconds * (1.1 + 0.7 * noise(id, 5))
  if @stroke.floor() == last_beat { return }

  trip = (last_beat / 50.0).to_int_clamped(0, 1_000_000)
  goal_x = blend(bounds.left, bounds.right, noise(id, 10 + trip))
  goal_y = blend(bounds.top, bounds.bottom, noise(id + 7, 10 + trip))
  @facing = if goal_x < @x { -1.0 } else { 1.0 }
  @speed_x = @facing * hop_speed * (0.5 + 4.5 * (goal_x - @x).abs() / bounds.width())
  @speed_y -= hop_speed * (0.6 + 4.0 * (@y - goal_y) / max(bounds.height(), 1.0)).clamp(-0.3, 1.7)
}

fn Swimmer.drift(edit self, bounds: Box, body_length: F64, seconds: F64) {
  drag = min(seconds * 3.5, 1.0)
  @speed_x = blend(@speed_x, 0.0, drag)
  @speed_y = blend(@speed_y, sinking_speed, drag)
  @x = (@x + @speed_x * body_length * seconds).clamp(bounds.left, bounds.right)
  @y = (@y + @speed_y * body_length * seconds).clamp(bounds.top, bounds.bottom)
}

// `shown` says which of a flea's tolerances can be seen.
pub fn School.draw(self, pen: Pen, water: Water, home_year: Year, shown: fn(Genes) -> Levels) {
  for _, swimmer in @swimmers {
    scale = @body_length * swimmer.growth / 100.0
    pen.save()
    pen.global_alpha = swimmer.presence
    pen.translate(swimmer.x, swimmer.y)
    pen.scale(scale * swimmer.facing, scale)

    // The dying roll onto their backs.
    pen.rotate(0.3 - (1.0 - swimmer.presence) * 2.5)
    look = look_of(swimmer.flea, water, home_year, shown(swimmer.flea.genes))
    draw_small_flea(pen, look, swimmer.stroke.floor_mod(1.0))
    pen.restore()
  }
}

pub fn look_of(flea: Flea, water: Water, home_year: Year, shown: Levels) -> Look {
  fullness = if flea.age < adult_age { 0.0 } else { F64(flea.ripeness + 1) / F64(ripe) }
  Look { color: kin_color(flea.genes.kin(home_year)), shown, brood: water.brood(), fullness }
}
