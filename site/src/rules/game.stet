// A whole game, and the moves that a player can make in it.
import json { Json }
import random { Rng }
import unicode
import ./book { Book, families_of }
import ./census { Census, Outcome, outcome_of, take_census }
import ./entry { Entry, entry_of }
import ./fountain { Fountain, has_sunk_from, has_woken }
import ./genes { Genes, Levels, Threat, Year }
import ./history { quiet_years }
import ./jar { Jar, Source, Visitors, gains_nothing, has_lived_a_day, has_lost_egg }
import ./mud { Column, follows }
import ./names { Nicknames, hatching_order, line_name }
import ./refusal { Refusal }
import ./seasons { Day, Season, days_in_year, forecast, season_of, threats_on, years_in_era }
import ./water { has_bred, has_spared, only_gains }

pub const jar_count = 5
pub const cores_in_year = 2
const dry_years = 77

// A jar's place on the bench.
pub type Slot = Int where 0 <= it < jar_count

// An era begins with the fountain dry, and is over in its last winter.
pub type Phase = dry | running | winter | over

pub type Game {
  pub readonly seed: u32,
  draws: Int = 0,
  pub readonly fountain: Fountain,
  pub readonly jars: List<Jar?>,
  pub readonly lines_hatched: Size = 0,
  pub readonly cores_left: Size = cores_in_year,
  pub readonly summers: List<Levels>,
  // This is 0 until the era's first spring.
  pub readonly year_number: Int = 0,
  pub readonly day: Day = 0,
  // There's one for each day of this era that has passed.
  pub readonly censuses: List<Census> = [],
  // The stud book's entries for the lines that have left their jars. The rest are read off the
  // jars.
  former_lines: List<Entry> = [],
  // These are only for showing. Everything else here has the names that the lines hatched with.
  pub readonly nicknames: Nicknames = Nicknames(),
} where jars.size == jar_count and summers.size == years_in_era and 0 <= year_number <= years_in_era
  // It's the same fountain after every move.
  claim every pub method { @seed == old @seed }
  // No move can rewrite the mud's past.
  claim every pub method { follows(old @fountain.mud, @fountain.mud) }
  // The rest keep other moves, including any that's added later, from going around the rules that
  // the listed ones prove. First, a flea gets into the fountain in only three ways.
  claim every pub method except [begin_year, pass_day, release] {
    identical(@fountain.water, old @fountain.water)
  }
  // Eggs are buried only as time passes, and are moved only by a spring, a core or a hatching.
  claim every pub method except [pass_day, begin_next_era] {
    @fountain.mud.eggs.size == old @fountain.mud.eggs.size
  }
  claim every pub method except [begin_year, pass_day, begin_next_era, take_core, hatch] {
    identical(@fountain.mud, old @fountain.mud)
  }
  // So only a day's new eggs can change whether a layer is weak, and only while it's on top.
  claim every pub method except [pass_day] {
    every layer in 0..old @fountain.mud.layers.size {
      @fountain.mud.is_weak(layer) == (old @fountain.mud).is_weak(layer)
    }
  }
  claim every pub method {
    every layer in 0..old @fountain.mud.layers.size - 1 {
      @fountain.mud.is_weak(layer) == (old @fountain.mud).is_weak(layer)
    }
  }
  // Only hatching starts a line, and only a day gives one more fleas or eggs.
  claim every pub method except [pass_day, hatch, hatch_from_jar] {
    every slot, place in @jars {
      if place is some(after) {
        old @jars[slot] is some(before) and gains_nothing(before, after)
      }
    }
  }
  // Only these throw a line away, and app.stet claims that the page asks before each of them.
  claim every pub method except [empty_jar, begin_next_era] {
    every slot, place in old @jars {
      if place is some(before) {
        @jars[slot] is some(after) and after.name == before.name and after.genes == before.genes
      }
    }
  }
  // Besides those, only hatching one or changing their father takes eggs from a jar.
  claim every pub method except [empty_jar, begin_next_era, hatch_from_jar, bring_males] {
    every slot, place in old @jars {
      if place is some(before) and @jars[slot] is some(after) {
        before.eggs.size <= after.eggs.size and after.eggs[..before.eggs.size] == before.eggs
      }
    }
  }
  // And only a day, a test or a release takes fleas from one.
  claim every pub method except [pass_day, run_test, release] {
    every slot, place in old @jars {
      if place is some(before) and @jars[slot] is some(after) {
        after.water.fleas == before.water.fleas
      }
    }
  }
  // A line's males and its feeding stay as the player chose them.
  claim every pub method except [bring_males] {
    every slot, place in old @jars {
      if place is some(before) and @jars[slot] is some(after) { after.visitors == before.visitors }
    }
  }
  claim every pub method except [set_fed] {
    every slot, place in old @jars {
      if place is some(before) and @jars[slot] is some(after) { after.is_fed == before.is_fed }
    }
  }
  // There's one census for each day of the era so far, and none is rewritten.
  claim every pub method {
    if (old self).has_daily_censuses() { @has_daily_censuses() }
  }
  claim every pub method except [begin_next_era] {
    old @censuses.size <= @censuses.size and @censuses[..old @censuses.size] == old @censuses
  }
  // Only a test counts as one.
  claim every pub method except [run_test] {
    every slot, place in @jars {
      if place is some(jar) {
        jar.tested.is_empty() or jar.tested == old @jars[slot]?.tested
      }
    }
  }
  // The stud book loses nothing, and only those two moves write in it, as a line leaves her jar.
  claim every pub method except [empty_jar, begin_next_era] { @former_lines == old @former_lines }
  // A nickname stays until she's given another, whatever becomes of her jar or her era.
  claim every pub method except [rename] { identical(@nicknames, old @nicknames) }

pub Game is Json

spec fn Game.has_daily_censuses(self) -> Bool {
  @censuses.size == if @year_number == 0 { 0 } else { (@year_number - 1) * 60 + @day }
}

pub fn Game.new(seed: u32) -> Game {
  claim result.phase() == :dry and result.has_daily_censuses()
  claim result.fountain.water.fleas.is_empty() and result.jars.all(jar => jar is none)
  claim result.former_lines.is_empty()

  var rng = random.new(seed)
  Game { seed, fountain: Fountain(edit rng), jars: empty_bench(), summers: forecast(edit rng) }
}

fn empty_bench() -> List<Jar?> { List<Jar?>.filled(jar_count, none) }

// Each use of chance has a stream of its own, so a saved game needs only the seed and a count.
fn Game.next_rng(edit self) -> Rng {
  @draws += 1
  random.stream(@seed, @draws)
}

pub fn Game.phase(self) -> Phase {
  claim (result == :dry) == (@year_number == 0)
  claim (result == :running) == (@year_number > 0 and @day < 60)
  claim (result == :over) == (@year_number == 6 and @day == 60)

  if @year_number == 0 { return :dry }
  if @day < days_in_year { return :running }
  if @year_number < years_in_era { :winter } else { :over }
}

// No spring follows this year's, and so no more cores come until another era.
pub fn Game.is_last_year(self) -> Bool {
  claim result == (@year_number == 6)

  @year_number == years_in_era
}

pub fn Game.season(self) -> Season { season_of(@day) }
pub fn Game.home_year(self) -> Year { @fountain.mud.layers[@fountain.home_layer()].year }

// The calendar year of one of this era's summers, counted from 0.
pub fn Game.year_of(self, summer: Int) -> Int { @home_year() + dry_years + summer }

// This year's summer, counted from 0, whatever the season. A dry fountain has none.
pub fn Game.this_summer(self) -> Int? {
  claim (result is none) == (@phase() == :dry)
  claim if result is some(summer) { summer + 1 == @year_number }

  if @year_number == 0 { none } else { @year_number - 1 }
}

pub fn Game.threats_today(self) -> Levels {
  summer = @this_summer() else return Levels {}
  threats_on(@day, @summers[summer])
}

// The summer that's under way or still to come, counted from 0.
pub fn Game.next_summer(self) -> Int? {
  for summer in 0..years_in_era {
    if @outcome(summer) is none { return summer }
  }

  none
}

pub fn Game.hard_summers(self) -> List<Int> {
  List.filled_by(years_in_era, summer => summer).filter(summer => @summers[summer] != Levels {})
}

// The next hard summer, or else the last.
pub fn Game.summer_to_breed_for(self) -> Int {
  @hard_summers().first_where(summer => @outcome(summer) is none) else years_in_era - 1
}

pub fn Game.census(self) -> Census {
  claim result.descendants + result.mixed + result.ancestors == @fountain.water.fleas.size

  take_census(@fountain.water.fleas, @home_year())
}

pub fn Game.count_ready(self, summer: Int) -> Size {
  // They're at most one level short, over all of that summer's threats.
  claim result == @fountain.water.fleas.count(flea => flea.genes.shortfall(@summers[summer]) <= 1)

  @fountain.water.fleas.count(flea => flea.genes.can_bear(@summers[summer]))
}

pub fn Game.outcome(self, summer: Int) -> Outcome? {
  claim (result is none) == (@censuses.size < summer * 60 + 44)

  // A star needs forty on every day of the summer's last week, and forty on each is enough.
  claim if result is some(outcome) {
    week = @censuses[summer * 60 + 37..summer * 60 + 44]
    (outcome.stars() >= 1) == week.all(day => day.descendants + day.mixed + day.ancestors >= 40)
      and (outcome.stars() == 2) == week.all(day => day.descendants + day.mixed >= 40)
      and 0 <= outcome.stars() <= 2
  }

  outcome_of(@censuses[min(summer * days_in_year, @censuses.size)..])
}

pub fn Game.stars(self) -> Int {
  var stars = 0
  for summer in 0..years_in_era {
    if @outcome(summer) is some(outcome) { stars += outcome.stars() }
  }

  stars
}

// The genes of this era's eggs that still lie buried.
pub fn Game.legacy(self) -> List<Genes> {
  home = @fountain.home_layer()
  @fountain.mud.eggs.filter(egg => egg.layer > home and egg.stage == :buried).map(egg => egg.genes)
}

// How many of those could bear the era's last summer, which is its hardest.
pub fn Game.hardy_legacy(self) -> Size {
  @legacy().count(genes => genes.can_bear(@summers[years_in_era - 1]))
}

pub fn Game.next_era_year(self) -> Int { @year_of(years_in_era - 1) + quiet_years + dry_years }

// Lets the water in, or ends a winter. At any other time it does nothing.
pub fn Game.begin_year(edit self) {
  spec is_waiting = old @phase() is :dry | :winter
  claim is_waiting or identical(self, old self)
  claim has_woken(old @fountain, @fountain)
  claim if is_waiting {
    @year_number == old @year_number + 1
      and @day == 0
      and @fountain.mud.layers.size == old @fountain.mud.layers.size + 1
  }

  // Cores that were taken before the water came in count against the first year.
  claim @cores_left == if old @phase() == :winter { 2 } else { old @cores_left }

  if @phase() is not (:dry | :winter) { return }
  var rng = @next_rng()
  years_later = if @year_number == 0 { dry_years } else { 1 }
  @fountain.begin_spring(years_later, @summers[@year_number], edit rng)
  if @year_number > 0 { @cores_left = cores_in_year }
  @year_number += 1
  @day = 0
}

pub fn Game.pass_day(edit self) {
  spec is_running = old @phase() == :running
  claim if is_running { @day == old @day + 1 } else { identical(self, old self) }

  // Each jar goes by its own water, as it was when the day began.
  claim if is_running {
    every slot, jar in old @jars { has_lived_if_any(jar, @jars[slot]) }
  }

  // So does the fountain, though nobody in it outlives the year's last day.
  claim has_sunk_from(old @fountain.water, old @fountain.mud, @fountain.mud)
  claim if is_running and @day < days_in_year {
    has_bred(old @fountain.water, @fountain.water)
      and has_spared(old @fountain.water, @fountain.water, old @threats_today())
  }

  claim if is_running and @day == days_in_year { @fountain.water.fleas.is_empty() }

  // The day's census is of the fleas that it leaves alive.
  claim if is_running and @day < days_in_year { @censuses == old @censuses + [@census()] }

  // The fountain lives one day, from just as it was, and nothing else touches its mud.
  claim before Fountain.pass_day(fountain) { identical(fountain, old @fountain) }
  claim if is_running {
    Fountain.pass_day.calls.size == 1
      and every Fountain.pass_day(after) returned _ { identical(@fountain.mud, after.mud) }
  }

  if @phase() != :running { return }
  var rng = @next_rng()
  @fountain.pass_day(@season().growth, @threats_today(), edit rng)
  for at, edit place in @jars {
    invariant every slot, jar in old @jars {
      if slot < at { has_lived_if_any(jar, @jars[slot]) } else { identical(@jars[slot], jar) }
    }

    if edit place is some(jar) { jar.pass_day(edit rng) }
  }

  @censuses.push(@census())
  @day += 1
  if @day == days_in_year { @fountain.freeze() }
}

spec fn has_lived_if_any(before: Jar?, after: Jar?) -> Bool {
  jar = before else return after is none
  after is some(later) and has_lived_a_day(jar, later)
}

// Generations pass, and the eggs that the player left become sleepers like the rest.
pub fn Game.begin_next_era(edit self) {
  claim if old @phase() == :over { @phase() == :dry } else { identical(self, old self) }

  // Every egg keeps, whether it's in the mud or in a core.
  claim @fountain.mud.eggs[..old @fountain.mud.eggs.size] == old @fountain.mud.eggs

  // So does every entry in the stud book.
  claim if old @phase() == :over { @former_lines == old @former_lines + old @entries_in_jars() }

  if @phase() != :over { return }
  @former_lines += @entries_in_jars()
  var rng = @next_rng()
  @fountain.pass_quiet_years(edit rng)
  @summers = forecast(edit rng)
  @jars = empty_bench()
  @cores_left = cores_in_year
  @year_number = 0
  @day = 0
  @censuses = []
}

pub fn Game.take_core(edit self, column: Column) {
  claim succeeds
    == (old @cores_left > 0
      and any egg in old @fountain.mud.eggs { egg.column == column and egg.stage == :buried })
  claim if fails { identical(self, old self) } else { @cores_left == old @cores_left - 1 }

  // It lifts out the eggs that are buried in that column, and no others.
  claim if succeeds {
    every id, egg in old @fountain.mud.eggs {
      @fountain.mud.eggs[id].stage
        == if egg.column == column and egg.stage == :buried { :cored } else { egg.stage }
    }
  }

  if @cores_left == 0 { fail Refusal.no_cores_left }
  if @fountain.mud.buried_under(column) == 0 { fail Refusal.barren_column }
  @fountain.core(column)
  @cores_left -= 1
}

// Hatches an egg from a core in the first free jar, and returns that jar's place.
pub fn Game.hatch(edit self, id: Size) -> Slot {
  spec egg = old @fountain.mud.eggs.get(id)
  claim succeeds == (egg?.stage == :cored and old @jars.any(jar => jar is none))
  claim if fails { identical(self, old self) }

  // That egg is spent, and a jar that was free holds one flea with its genes.
  claim if succeeds {
    egg is some(spent)
      and @fountain.mud.eggs[id].stage == :hatched
      and old @jars[result] is none
      and @jars[result] is some(jar)
      and jar.is_just_hatched(spent.genes)
      and jar.source == :dug_up(@fountain.mud.layers[spent.layer].year)
  }

  // No other egg or jar is touched.
  claim every other, sleeper in old @fountain.mud.eggs {
    other == id or @fountain.mud.eggs[other] == sleeper
  }

  claim if succeeds {
    every slot, jar in old @jars { slot == result or identical(@jars[slot], jar) }
  }

  slot = @free_slot()
  genes = @fountain.hatch_cored(id) else fail Refusal.no_such_egg
  mud = @fountain.mud
  @start_line(slot, :dug_up(mud.layers[mud.eggs[id].layer].year), genes)
  slot
}

// Hatches one of the resting eggs that were laid in a jar.
pub fn Game.hatch_from_jar(edit self, parent: Slot) -> Slot {
  claim succeeds
    == (old @jars[parent] is some(jar) and jar.eggs.size > 0 and old @jars.any(it => it is none))
  claim if fails { identical(self, old self) }

  // A jar that was free holds one flea, who has the genes of the egg that her mother's jar has
  // lost.
  claim if succeeds {
    old @jars[result] is none
      and @jars[result] is some(daughter)
      and old @jars[parent] is some(before)
      and @jars[parent] is some(after)
      and daughter.is_just_hatched(daughter.genes)
      and has_lost_egg(before, after, daughter.genes)
      and daughter.source == :bred(before.name, before.visitors?.name else before.name)
  }

  // No other jar is touched.
  claim if succeeds {
    every slot, jar in old @jars {
      slot == result or slot == parent or identical(@jars[slot], jar)
    }
  }

  slot = @free_slot()
  edit jar = @jars[parent] else fail Refusal.no_such_egg
  genes = jar.take_egg() else fail Refusal.no_such_egg
  source = Source.bred(jar.name, jar.father_name())
  @start_line(slot, source, genes)
  slot
}

fn Game.free_slot(self) -> Slot {
  @jars.find_where(jar => jar is none) else fail Refusal.no_free_jar
}

fn Game.start_line(edit self, slot: Slot, take source: Source, genes: Genes) {
  @jars[slot] = Jar(line_name(@lines_hatched), source, genes)
  @lines_hatched += 1
}

pub fn Game.run_test(edit self, slot: Slot, threat: Threat) {
  claim succeeds
    == (old @jars[slot] is some(jar) and jar.water.fleas.size > 3 and not jar.tested.has(threat))
  claim if fails { identical(self, old self) }

  // It uses up three fleas, and counts only for that threat and that line.
  claim if succeeds {
    old @jars[slot] is some(before)
      and @jars[slot] is some(after)
      and after.water.fleas.size == before.water.fleas.size - 3
      and after.tested == before.tested + [threat]
  }

  claim every other, jar in old @jars { other == slot or identical(@jars[other], jar) }

  edit jar = @jars[slot] else fail Refusal.empty_jar
  jar.run_test(threat)
}

pub fn Game.release_refusal(self, slot: Slot) -> Refusal? {
  jar = @jars[slot] else return :empty_jar
  if @phase() != :running { return :no_water }
  jar.pour_refusal()
}

// Returns how many fleas went into the fountain.
pub fn Game.release(edit self, slot: Slot) -> Size {
  // No line is released untested, and a tested one is only refused for want of water or of fleas.
  claim succeeds
    == (old @jars[slot] is some(jar)
      and not jar.tested.is_empty()
      and jar.water.fleas.size >= 2
      and old @phase() == :running)
  claim if fails { identical(self, old self) }

  // One flea stays behind, and none is lost or gained on the way.
  claim if succeeds {
    old @jars[slot] is some(before)
      and @jars[slot] is some(after)
      and after.water.fleas.size == 1
      and after.water.fleas.size == before.water.fleas.size - result
      and @fountain.water.fleas.size == old @fountain.water.fleas.size + result
  }

  // Those that arrive have the genes of the line that was tested, and no other flea is touched.
  claim only_gains(old @fountain.water, @fountain.water)
  claim every flea in @fountain.water.fleas[old @fountain.water.fleas.size..] {
    flea.genes == old @jars[slot]?.genes
  }

  // Being poured makes nobody younger or older.
  claim if succeeds and old @jars[slot] is some(jar) {
    every i in 0..result {
      @fountain.water.fleas[old @fountain.water.fleas.size + i].age == jar.water.fleas[i].age
    }
  }

  claim every other, jar in old @jars { other == slot or identical(@jars[other], jar) }

  if @release_refusal(slot) is some(reason) { fail reason }
  edit jar = @jars[slot] else fail Refusal.empty_jar
  fleas = jar.pour()
  @fountain.pour_in(fleas)
  fleas.size
}

pub fn Game.set_fed(edit self, slot: Slot, is_fed: Bool) {
  claim if @jars[slot] is some(jar) { jar.is_fed == is_fed and (jar.water.food >= 25) == is_fed }
  claim every other, jar in old @jars { other == slot or identical(@jars[other], jar) }

  if edit @jars[slot] is some(jar) { jar.set_fed(is_fed) }
}

// Brings males from the jar at `from`, or with none, leaves the line to its own.
pub fn Game.bring_males(edit self, slot: Slot, from: Slot?) {
  spec sire = if from is some(other) and other != slot { old @jars[other] } else { none }
  claim succeeds == (from is none or from == slot or (sire?.water.fleas.size else 0) > 0)
  claim if fails { identical(self, old self) }
  claim if succeeds and @jars[slot] is some(jar) {
    jar.visitors?.genes == sire?.genes and jar.visitors?.name == sire?.name
  }

  // Where the page asks no question, no egg is lost, and the males who leave have a living line.
  claim if old @has_nothing_to_lose(slot) and old @jars[slot] is some(before) {
    @jars[slot]?.eggs == before.eggs
      and if before.visitors is some(males) {
        any place in @jars {
          place?.name == males.name and (place?.water.fleas.size else 0) > 0
        }
      }
  }

  claim every other, jar in old @jars { other == slot or identical(@jars[other], jar) }

  var visitors: Visitors? = none
  if from is some(other) and other != slot {
    father = @jars[other] else fail Refusal.empty_jar
    if father.count() == 0 { fail Refusal.empty_jar }
    visitors = Visitors { name: father.name, genes: father.genes }
  }

  if edit @jars[slot] is some(jar) { jar.set_visitors(visitors) }
}

// New males would cost that jar nothing. It has no eggs, and any visitors could be brought again.
pub fn Game.has_nothing_to_lose(self, slot: Slot) -> Bool {
  jar = @jars[slot] else return true
  if not jar.eggs.is_empty() { return false }
  males = jar.visitors else return true
  @jars.any(place => place is some(home) and home.name == males.name and home.count() > 0)
}

pub fn Game.lines(self) -> List<Jar> { @jars.filter_map(jar => jar) }

pub fn Game.slot_of(self, name: Str) -> Slot {
  claim succeeds == @jars.any(jar => jar?.name == name)
  claim if succeeds { @jars[result]?.name == name }

  @jars.find_where(jar => jar?.name == name) else fail Refusal.no_such_line
}

// The other lines that could father a jar's eggs. Males that are already visiting stay, even if
// their own jar has gone.
pub fn Game.suitors(self, jar: Jar) -> List<Text> {
  var names =
    @lines().filter(other => other.name != jar.name and other.count() > 0).map(other => other.name)
  if jar.visitors is some(visitors) and not names.has(visitors.name) { names.push(visitors.name) }
  names
}

pub fn Game.empty_jar(edit self, slot: Slot) {
  claim @jars[slot] is none
  claim every other, jar in old @jars { other == slot or identical(@jars[other], jar) }

  // Her entry stays in the stud book, with all the others.
  claim @former_lines
    == if old @jars[slot] is some(jar) {
      old @former_lines + [entry_of(jar, @fountain.mud)]
    } else {
      old @former_lines
    }

  if @jars[slot] is some(jar) { @former_lines.push(entry_of(jar, @fountain.mud)) }
  @jars[slot] = none
}

fn Game.entries_in_jars(self) -> List<Entry> { @lines().map(jar => entry_of(jar, @fountain.mud)) }

// The stud book's entries as it lists them: the shelf's first, and then the rest, newest first.
pub fn Game.entries(self) -> List<Entry> {
  @entries_in_jars() + @former_lines.sorted_by(entry => hatching_order(entry.name)).reversed()
}

pub fn Game.rename(edit self, line: Str, typed: Str) {
  spec wanted = unicode.trim(typed)
  claim succeeds
    == ((any entry in old @entries() { entry.name == line })
      and wanted != ""
      and unicode.grapheme_count(wanted) <= 16)
  claim if fails { identical(self, old self) } else { @nicknames.shown(line) == wanted }

  // It costs nothing, not even a draw of luck, and no other line's name changes.
  claim identical(self, Game { ..old self, nicknames: @nicknames })
  claim every other: Text {
    other == line or @nicknames.shown(other) == (old @nicknames).shown(other)
  }

  has_entry = @jars.any(jar => jar?.name == line) or @former_lines.any(entry => entry.name == line)
  if not has_entry { fail Refusal.no_entry }
  @nicknames.give(line, typed)
}

// The entries that bear on the jars' lines and their visitors, elders first.
pub fn Game.bench_entries(self) -> List<Entry> {
  names = @lines().flat_map(jar => [jar.name, jar.father_name()])
  families_of(names, @former_lines + @entries_in_jars())
}

// As much of the book as the jars need, since the whole of it grows with every era.
pub fn Game.bench_book(self) -> Book { Book(@bench_entries()) }
