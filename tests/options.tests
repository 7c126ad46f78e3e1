// Compares the library with the model on random lodges of up to three days, without terms.

import random
import /rivertrips { Answer }
import /planning/placement { Request }
import /planning/samples { clock }
import /planning/schedule { Boat }
import /planning/timetable { River }
import ./compare { compare, kinds_of_reason }
import ./random_lodges { random_boat, random_request }
import ./wild_river { WildRiver }

with River = WildRiver {}

fn compare_on_a_lodge(edit rng: random.Rng) -> (Request, Answer) {
  days = 1 + rng.below(3)
  var boats = List<Boat>()
  for id in 1..=3 { boats.push(random_boat(edit rng, id, days)) }
  request = random_request(edit rng, days)
  (request, compare(boats, request))
}

test "the library agrees with the model" (seed: u32) {
  var rng = random.new(seed)
  for _ in 0..10 { _ = compare_on_a_lodge(edit rng) }
}

test "the random lodges often have options, and often have none" {
  var rng = random.new(1), without_options = 0
  for _ in 0..1_000 {
    if compare_on_a_lodge(edit rng).1.options.is_empty() { without_options += 1 }
  }

  expect 200 <= without_options <= 800
}

test "the random lodges reach later days, late requests, exact fits and every obstacle" {
  var rng = random.new(2), seen = Set<Text>()
  for _ in 0..10_000 {
    (request, answer) = compare_on_a_lodge(edit rng)
    for option in answer.options {
      sunset = option.trip.daylight.latest
      if option.trip.starts > clock(48) { seen.add("third day") }
      if request.now > sunset - 2h { seen.add("asked late") }
      if option.timetable.ends == sunset { seen.add("ends at sunset") }
      if request.party.pickup.window.latest == option.trip.starts { seen.add("closes at start") }
    }

    for refusal in answer.ruled_out.flat_map(out => out.refusals) {
      seen.extend(kinds_of_reason(refusal))
    }
  }

  expect seen.keys().sorted() == [
    "after_sunset", "asked late", "baggage", "before_sunrise", "closes at start", "ends at sunset",
    "held_up", "impassable", "late", "next_trip", "no_trips", "other_time", "passed", "seats",
    "third day",
  ]
}
