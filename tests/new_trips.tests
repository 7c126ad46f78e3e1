// Compares the library with the model for requests that have terms.

import random
import /rivertrips { book, find_options }
import /planning/placement { Disruption, Option, Request }
import /planning/schedule { Boat, Terms }
import /planning/timetable { River, RiverId }
import ./compare { compare, kinds_of_reason }
import ./model { with_new_trip }
import ./random_lodges { random_boat, random_moment, random_request, random_terms }
import ./wild_river { WildRiver }

with River = WildRiver {}

fn random_call_out(edit rng: random.Rng) -> (List<Boat>, Request, Terms) {
  days = 1 + rng.below(3)
  var boats = List<Boat>()
  for id in 1..=2 {
    boats.push(random_boat(edit rng, id, days, shift: rng.below(2) * 2m))
  }

  request = random_request(edit rng, days)
  (boats, request, random_terms(edit rng, request))
}

test "the library agrees with the model about new trips" (seed: u32) {
  var rng = random.new(seed)
  for _ in 0..3 {
    (boats, request, terms) = random_call_out(edit rng)
    options = compare(boats, request, terms).options
    expect options.filter(option => option.new_trip is none) == find_options(boats, request).options
  }
}

test "a new trip is booked exactly when its request would be offered it again" (seed: u32) {
  var rng = random.new(seed)
  (boats, request, terms) = random_call_out(edit rng)
  for option in find_options(boats, request, terms).options {
    if option.new_trip is none { continue }

    deadline = option.trip.starts - terms.notice
    expect book(boats, option, request.river, deadline) succeeds
    expect book(boats, option, request.river, deadline + 1us) fails :stale_option

    var again = Request { ..request, now: random_moment(edit rng, request.now - 10m, deadline) }
    var changed = copy boats
    match rng.below(4) {
      0 => again.river = RiverId(u64(rng.below(1000)))
      1 => changed[0] = random_boat(edit rng, 1, days: 1)
      2 => changed[0].trips.clear()
      else => {}
    }

    if compare(changed, again, terms).options.has(option) {
      expect book(changed, option, again.river, again.now) succeeds
    } else {
      expect book(changed, option, again.river, again.now) fails :stale_option
    }
  }
}

test "the random new trips reach each place among a boat's trips, ties, and each obstacle" {
  var rng = random.new(4), seen = Set<Text>()
  for _ in 0..600 {
    (boats, request, terms) = random_call_out(edit rng)
    answer = compare(boats, request, terms)
    for option in answer.options.filter(option => option.new_trip is not none) {
      (boat, slot) = with_new_trip(boats[Int(option.boat) - 1], option.trip)
      seen.add(match (slot == 0, slot == boat.trips.size - 1) {
        (true, true) => "alone"
        (true, false) => "first"
        (false, false) => "between"
        (false, true) => "last"
      })

      if boat.trips.size == 1 and option.trip.origin != terms.home { seen.add("away from home") }
      if answer.options.any(other => other.new_trip is none and is_tie(option, other)) {
        seen.add("tie")
      }
    }

    for refusal in answer.ruled_out.flat_map(out => out.refusals) {
      if refusal is :no_start(_) { seen.extend(kinds_of_reason(refusal)) }
    }
  }

  expect seen.keys().sorted() == [
    "after_sunset", "alone", "away from home", "baggage", "between", "first", "held_up",
    "impassable", "last", "late", "next_trip", "no_start_left", "seats", "tie",
  ]
}

fn is_tie(a: Option, b: Option) -> Bool {
  Disruption { ..a.disruption, extra_time: b.disruption.extra_time } == b.disruption
}
