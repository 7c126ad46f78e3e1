// Compares the library with the model for guests who are beside a waiting boat.

import random
import /rivertrips { book, find_options }
import /planning/placement { Request }
import /planning/samples { between }
import /planning/schedule { Boat }
import /planning/timetable { River, RiverId }
import ./compare { compare }
import ./model { call_at, run }
import ./random_lodges { random_boat, random_moment, random_party }
import ./wild_river { WildRiver }

with River = WildRiver {}

// A boat that's waiting for a stop, and a request from about then and mostly from that landing.
// Neither keeps to the five-minute marks.
fn random_wait(edit rng: random.Rng) -> (Boat, Request) {
  loop {
    river = RiverId(u64(rng.below(1000)))
    boat = random_boat(edit rng, 1, days: 1, shift: rng.below(5) * 1m)
    if boat.trips.is_empty() { continue }

    slot = rng.below(boat.trips.size)
    stops = boat.trips[slot].stops
    times = run(river, boat, slot, stops)
    waits =
      List.filled_by(times.begins.size, at => at).filter(at => times.arrives[at] < times.begins[at])
    at = rng.choice(waits) else continue

    now = random_moment(edit rng, times.arrives[at], times.begins[at])
    var party = random_party(edit rng, 1, now)
    if rng.below(8) > 0 { party.pickup.landing = call_at(stops[at]).landing }

    opens = random_moment(edit rng, now - 30m, now)
    closes = random_moment(edit rng, now, now + if rng.below(2) == 0 { 5m } else { 3h })
    party.pickup.window = between(min(opens, closes), closes)
    return (boat, Request { river, party, now })
  }
}

test "the library agrees with the model about boats that are waiting" (seed: u32) {
  var rng = random.new(seed)
  for _ in 0..10 {
    (boat, request) = random_wait(edit rng)
    _ = compare([boat], request)
  }
}

test "an option is booked exactly when its request would be offered it again" (seed: u32) {
  var rng = random.new(seed)
  for _ in 0..20 {
    (boat, request) = random_wait(edit rng)
    for option in find_options([boat], request).options {
      var again = Request { ..request, now: random_moment(edit rng, request.now, request.now + 5m) }
      again.now = max(again.now, request.now)
      if rng.below(4) == 0 { again.river = RiverId(u64(rng.below(1000))) }

      if compare([boat], again).options.has(option) {
        expect book([boat], option, again.river, again.now) succeeds
      } else {
        expect book([boat], option, again.river, again.now) fails :stale_option
      }
    }
  }
}

test "the random waits reach each way to board" {
  var rng = random.new(3), seen = Set<Text>()
  for _ in 0..3_000 {
    (boat, request) = random_wait(edit rng)
    for option in compare([boat], request).options {
      window = option.trip.stops[option.pickup_at].party.pickup.window
      if window == request.party.pickup.window {
        seen.add("as asked")
        continue
      }

      seen.add(if window.earliest < window.latest { "on a mark" } else { "as it closes" })
      if window.earliest == request.now { seen.add("at once") }
      if option.trip.stops[option.pickup_at + 1].call().window.earliest < window.earliest {
        seen.add("after the stop was due")
      }
    }
  }

  expect seen.keys().sorted()
    == ["after the stop was due", "as asked", "as it closes", "at once", "on a mark"]
}
