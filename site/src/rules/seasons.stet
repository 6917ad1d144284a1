// The turn of the year, and the summers that an era has in store.
import random { Rng }
import ./genes { Levels, Threat }

pub const summer_starts = 20
pub const autumn_starts = 44
pub const days_in_year = 60
pub const years_in_era = 6
const days_to_peak = 6

// Each of a hard summer's threats peaks at this.
pub const hard_level = 7

// How many of the year's days have passed. Winter is a pause that takes none.
pub type Day = Int where 0 <= it <= days_in_year

// `growth` is how much food the algae add in a day.
pub table Season | label: Str | growth: Int {
  spring         | "Spring"   | 6
  summer         | "Summer"   | 13
  autumn         | "Autumn"   | 0
  winter         | "Winter"   | 0
}

pub fn season_of(day: Day) -> Season {
  if day < summer_starts { return :spring }
  if day < autumn_starts { return :summer }
  if day < days_in_year { :autumn } else { :winter }
}

// A summer's threats build over its first days, and are gone by autumn.
pub fn threats_on(day: Day, peak: Levels) -> Levels {
  if season_of(day) != :summer { return Levels {} }
  days = min(day - summer_starts + 1, days_to_peak)
  Levels {
    heat: peak.heat * days / days_to_peak,
    fish: peak.fish * days / days_to_peak,
    salt: peak.salt * days / days_to_peak,
  }
}

// A calm summer to learn in, then each threat alone, and then two summers that no one ancestor
// ever faced.
pub fn forecast(edit rng: Rng) -> List<Levels> {
  claim result.size == years_in_era

  var order: List<Threat> = Threat.all
  rng.shuffle(edit order)
  [
    Levels {},
    summer_of([order[0]]),
    summer_of([order[1]]),
    summer_of([order[2]]),
    summer_of([order[0], order[2]]),
    summer_of(order),
  ]
}

fn summer_of(threats: [Threat]) -> Levels {
  Levels {
    heat: if threats.has(:heat) { hard_level } else { 0 },
    fish: if threats.has(:fish) { hard_level } else { 0 },
    salt: if threats.has(:salt) { hard_level } else { 0 },
  }
}

// Such as "heat and salt".
pub fn describe(threats: Levels) -> Text {
  match threats_in(threats).map(threat => threat.name) {
    [only] => only
    [first, second] => "{first} and {second}"
    [first, second, third] => "{first}, {second} and {third}"
    else => "calm"
  }
}

pub fn threats_in(levels: Levels) -> List<Threat> {
  Threat.all.filter(threat => levels.against(threat) > 0)
}
