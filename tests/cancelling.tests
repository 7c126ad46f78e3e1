// Compares the library's cancellations with the model's.

import random
import /rivertrips { cancel_ride }
import /planning/schedule { Boat, Mistake, PartyId, Trip }
import /planning/timetable { River, RiverId }
import ./compare { kind_of }
import ./model { Cancellation, Cancelled, Run, cancelled, last_chance, others, run_as_it_stands }
import ./random_lodges { random_boat, random_moment }
import ./wild_river { WildRiver }

with River = WildRiver {}

// One for each party of a random lodge, at about its last chance.
fn random_cancellations(edit rng: random.Rng) -> List<Cancellation> {
  river = RiverId(u64(rng.below(1000)))
  var boats = List<Boat>(), calls = List<Cancellation>()
  for id in 1..=2 { boats.push(random_boat(edit rng, id, days: 2)) }

  for boat in boats {
    for slot, trip in boat.trips {
      before = run_as_it_stands(river, boat, slot, trip.stops)
      for at, stop in trip.stops {
        if stop.action != :pickup { continue }

        deadline = last_chance(trip, before, at)
        now = random_moment(edit rng, deadline - 1h, deadline)
        calls.push(Cancellation { boats, boat, slot, at, river, now })
      }
    }
  }

  calls
}

fn trip_of(call: Cancellation) -> Trip { call.boat.trips[call.slot] }

fn party_of(call: Cancellation) -> PartyId { trip_of(call).stops[call.at].party.id }

// How the trip runs with the party, and without it.
fn runs_of(call: Cancellation) -> (Run, Run) {
  trip = trip_of(call)
  before = run_as_it_stands(call.river, call.boat, call.slot, trip.stops)
  after = run_as_it_stands(call.river, call.boat, call.slot, others(trip, party_of(call)))
  (before, after)
}

// The library refuses for the model's reason, or else it returns the model's schedule, and the boat
// has done just what it had done.
fn compare_cancellation(call: Cancellation) -> Cancelled {
  outcome = cancelled(call)
  match outcome {
    :refused(mistake) => {
      expect cancel_ride(call.boats, party_of(call), call.river, call.now) fails mistake
    }
    :remaining(boats) => {
      expect cancel_ride(call.boats, party_of(call), call.river, call.now) == boats
      (before, after) = runs_of(call)
      expect after.done_by(call.now) == before.done_by(call.now)
    }
  }

  outcome
}

test "the library agrees with the model about cancelling" (seed: u32) {
  var rng = random.new(seed)
  for _ in 0..5 {
    for call in random_cancellations(edit rng) { _ = compare_cancellation(call) }
  }
}

fn note_refusal(edit seen: Set<Text>, call: Cancellation, mistake: Mistake) {
  :spoils_trip(obstacle) = mistake else {
    seen.add("{mistake}".cut('(').0)
    return
  }

  trip = trip_of(call)
  (before, _) = runs_of(call)
  seen.add(kind_of(obstacle))
  if before.ends is none { seen.add("{kind_of(obstacle)}, unfinished") }
  if trip.starts < trip.daylight.earliest { seen.add("spoiled before sunrise") }
}

fn note_success(edit seen: Set<Text>, call: Cancellation, remaining: [Boat]) {
  trip = trip_of(call)
  (before, after) = runs_of(call)
  if call.now > trip.starts {
    seen.add("under way")
    if call.at > before.leaves.size { seen.add("under way, pickup out of reach") }
    if trip.starts < trip.daylight.earliest { seen.add("under way before sunrise") }
  }

  if remaining.any(left => left.id == call.boat.id and left.trips.is_empty()) {
    seen.add("only trip goes")
  }

  if before.ends is none { seen.add("no timetable") }
  if before.ends is not none and not after.broken.is_empty() { seen.add("still broken") }
  if trip.stops.size == 2 {
    seen.add(if trip.origin == trip.destination { "trip goes" } else { "trip stays" })
  }
}

test "the random cancellations reach each refusal, and each kind of trip" {
  var rng = random.new(5), seen = Set<Text>()
  for _ in 0..1_000 {
    for call in random_cancellations(edit rng) {
      match compare_cancellation(call) {
        :refused(mistake) => note_refusal(edit seen, call, mistake)
        :remaining(boats) => note_success(edit seen, call, boats)
      }
    }
  }

  expect seen.keys().sorted() == [
    "after_sunset",
    "after_sunset, unfinished",
    "impassable",
    "impassable, unfinished",
    "late",
    "late, unfinished",
    "next_trip",
    "no timetable",
    "only trip goes",
    "spoiled before sunrise",
    "still broken",
    "too_late",
    "trip goes",
    "trip stays",
    "under way",
    "under way before sunrise",
    "under way, pickup out of reach",
  ]
}
