// Counts of the fountain's fleas, and the stars that a summer earns by them.
import json { Json }
import ./genes { Kin, Year }
import ./seasons { autumn_starts }
import ./water { Flea }

pub const fleas_to_win = 40
pub const stars_in_summer = 2
pub const judging_starts = autumn_starts - 7

pub data Census is Json { descendants: Size = 0, mixed: Size = 0, ancestors: Size = 0 }

pub fn take_census(fleas: [Flea], home_year: Year) -> Census {
  // Each flea is counted once, and is an heir if any of her family came from the home layer.
  claim result.descendants + result.mixed + result.ancestors == fleas.size
  claim result.descendants + result.mixed
    == fleas.count(flea => flea.genes.newest_root >= home_year)

  Census {
    descendants: fleas.count(flea => flea.genes.kin(home_year) == :descendant),
    mixed: fleas.count(flea => flea.genes.kin(home_year) == :mixed),
    ancestors: fleas.count(flea => flea.genes.kin(home_year) == :ancestor),
  }
}

pub fn Census.count(self, kin: Kin) -> Size {
  match kin {
    :descendant => @descendants
    :mixed => @mixed
    :ancestor => @ancestors
  }
}

pub fn Census.total(self) -> Int { @descendants + @mixed + @ancestors }

// The fleas that carry on the descendants' family.
pub fn Census.heirs(self) -> Int { @descendants + @mixed }

// The lowest counts in the last week of a summer. A whole week is judged so that doomed fleas,
// poured in on the final day, can't win it.
pub data Outcome { fleas: Int, heirs: Int }

// `year` has a census for each day so far. This is none until its summer is over.
pub fn outcome_of(year: [Census]) -> Outcome? {
  if year.size < autumn_starts { return none }
  week = year[judging_starts..autumn_starts]
  Outcome {
    fleas: try week.map(census => census.total()).min(),
    heirs: try week.map(census => census.heirs()).min(),
  }
}

// One star is for keeping the fountain alive. The second is for saving the descendants' family,
// and not just replacing it.
pub fn Outcome.stars(self) -> Int {
  if @heirs >= fleas_to_win { 2 } else if @fleas >= fleas_to_win { 1 } else { 0 }
}
