import json
import random
import ./samples { purebred }

fn reared(days: Int) -> Jar {
  var jar = Jar("Agnes", :dug_up(1540), purebred(Levels { heat: 8, salt: 1 }))
  wait_days(edit jar, days)
  jar
}

fn wait_days(edit jar: Jar, days: Int) {
  var rng = random.new(3)
  for _ in 0..days { jar.pass_day(edit rng) }
}

test "a test shows one tolerance, and uses up three fleas" {
  var jar = reared(8)
  before = jar.count()
  expect jar.known(:heat) is none
  jar.run_test(:heat)
  expect jar.known(:heat) == 8 and jar.known(:salt) is none
  expect jar.count() == before - 3
  expect jar.run_test(:heat) fails Refusal.already_tested
}

test "a hatchling can't be tested or released" {
  var jar = reared(0)
  expect jar.run_test(:heat) fails Refusal.too_few_to_test
  expect jar.pour() fails Refusal.untested
}

test "pouring leaves one flea to keep the line going" {
  var jar = reared(14)
  jar.run_test(:fish)
  before = jar.count()
  expect jar.pour().size == before - 1
  expect jar.pour() fails Refusal.too_few_to_pour
}

test "short rations bring resting eggs, and feeding brings clones again" {
  var jar = reared(8)
  before = jar.count()
  jar.set_fed(false)
  wait_days(edit jar, 8)
  expect jar.count() == before and jar.eggs.size == most_eggs
  jar.set_fed(true)
  wait_days(edit jar, 3)
  expect jar.count() > before
}

test "an unfed line lives through its youth, and then dies out from old age" {
  var jar = reared(0)
  jar.set_fed(false)
  wait_days(edit jar, 14)
  expect jar.count() == 1
  wait_days(edit jar, 100)
  expect jar.count() == 0 and jar.eggs.size == 3
}

test "choosing the same males again keeps the eggs" {
  var jar = reared(20)
  jar.set_visitors(none)
  expect jar.eggs.size == most_eggs
}

test "new males rinse out the old eggs, and father the next" {
  var jar = reared(20)
  expect jar.eggs.size == most_eggs
  jar.set_visitors(Visitors { name: "Berta", genes: purebred(Levels { fish: 7 }) })
  expect jar.take_egg() is none
  wait_days(edit jar, 5)
  expect jar.take_egg()?.tolerance() == Levels { heat: 8, fish: 7, salt: 1 }
}

test "a saved jar reads back, unless one of its fleas has other genes" {
  saved = json.encode(reared(8))
  expect json.try_decode<Jar>(saved) == reared(8)
  (start, rest) = saved.cut_text(`"heat":8`)
  expect json.try_decode<Jar>(start + `"heat":9` + (rest else panic("it has no such gene"))) is none
}
