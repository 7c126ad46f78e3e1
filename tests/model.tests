// Compares the library with a plain model on random lodges. The model is written from SPEC.md and
// NOTES.md, and uses only the library's types.

import random
import /rivertrips { book, find_options }
import /planning/obstacle { Lateness, Obstacle, Reach }
import /planning/placement { Disruption, Request }
import /planning/samples { between, clock, dropoff, pickup }
import /planning/schedule {
  Boat, BoatId, Call, LandingId, Party, PartyId, Span, Stop, Trip, TripId,
}
import /planning/timetable { Leg, Load, River, RiverId }

// No rule of thumb holds on this river: any change of hour or load gives an unrelated answer.
fn wild_time(river: RiverId, leg: Leg) -> Span? {
  hour = (leg.departs - clock(0)) / 1h
  mix = Int(u64(river) % 1000)
    + Int(leg.from) * 7
    + Int(leg.to) * 31
    + hour * 101
    + leg.load.guests * 13
    + leg.load.baggage_kg * 3
  pick = mix * mix % 97
  if pick < 3 { none } else { pick % 15 * 5m }
}

data WildRiver {}

WildRiver is River {
  fn travel_time(self, river: RiverId, leg: Leg) -> Span? { wild_time(river, leg) }
}

with River = WildRiver {}

// `broken` has each limit that the run breaks, up to where the boat could go no further.
data Run { begins: List<Moment> = [], ends: Moment? = none, broken: List<Obstacle> = [] }

fn load_after(made: [Stop]) -> Load {
  aboard = made.filter(stop => made.count(other => other.party.id == stop.party.id) == 1)
  Load {
    guests: aboard.sum(stop => Int(stop.party.guests)),
    baggage_kg: aboard.sum(stop => Int(stop.party.baggage_kg)),
  }
}

fn run(river: RiverId, boat: Boat, slot: Int, stops: [Stop]) -> Run {
  trip = boat.trips[slot]
  var out = Run {}, time = trip.starts, here = trip.origin
  for made in 0..=stops.size {
    load = load_after(stops[..made])
    if load.guests > boat.seats { out.broken.push(:seats(load.guests - boat.seats)) }
    if load.baggage_kg > boat.baggage_limit_kg {
      out.broken.push(:baggage(load.baggage_kg - boat.baggage_limit_kg))
    }
  }

  if time < trip.daylight.earliest {
    out.broken.push(:before_sunrise)
    return out
  }

  calls =
    stops.map(stop => if stop.action == :pickup { stop.party.pickup } else { stop.party.dropoff })
  for made in 0..=stops.size {
    to = calls.get(made)?.landing else trip.destination
    if to != here {
      takes = wild_time(river, Leg {
        from: here,
        to,
        departs: time,
        load: load_after(stops[..made]),
      }) else {
        out.broken.push(:impassable(Reach { from: here, to }))
        return out
      }

      time += takes
      here = to
    }

    if calls.get(made) is some(call) {
      if time < call.window.earliest { time = call.window.earliest }
      by = time - call.window.latest
      if by > 0s {
        out.broken.push(:late(Lateness {
          party: stops[made].party.id,
          action: stops[made].action,
          by,
        }))
      }

      out.begins.push(time)
      time += call.takes
    }

    if time > trip.daylight.latest {
      out.broken.push(:after_sunset)
      return out
    }
  }

  out.ends = time
  if boat.trips.get(slot + 1) is some(next) and time > next.starts {
    out.broken.push(:next_trip(time - next.starts))
  }

  out
}

data Offer { boat: BoatId, stops: List<Stop>, begins: List<Moment>, disruption: Disruption }

// Every way that a trip could take the party, and every limit that the other ways break.
data Ways { offers: List<Offer> = [], broken: List<Obstacle> = [] }

fn ways(request: Request, boat: Boat, slot: Int) -> Ways {
  for earlier in 0..slot {
    back = run(request.river, boat, earlier, boat.trips[earlier].stops).ends
    if not (back is some(time) and time <= boat.trips[earlier + 1].starts) {
      return Ways { broken: [:held_up(boat.trips[earlier].id)] }
    }
  }

  trip = boat.trips[slot]
  before = run(request.river, boat, slot, trip.stops)
  if not before.broken.is_empty() { return Ways { broken: before.broken } }

  var found = Ways {}
  for last in 0..=trip.stops.size {
    for first in 0..=last {
      var leaves = trip.starts
      if trip.stops[..first].last() is some(stop) {
        leaves = before.begins[first - 1]
          + if stop.action == :pickup { stop.party.pickup.takes } else { stop.party.dropoff.takes }
      }

      if leaves < request.now {
        found.broken.push(:passed)
        continue
      }

      var stops = copy trip.stops[..first]
      stops.push(pickup(request.party))
      stops.extend(trip.stops[first..last])
      stops.push(dropoff(request.party))
      stops.extend(trip.stops[last..])
      after = run(request.river, boat, slot, stops)
      if not after.broken.is_empty() {
        found.broken.extend(after.broken)
        continue
      }

      var guest_delay = 0s
      for at, stop in trip.stops {
        begins = after.begins[stops.find(stop) else panic("every stop is kept")]
        if begins > before.begins[at] {
          guest_delay += (begins - before.begins[at]) * stop.party.guests
        }
      }

      extra_time = (after.ends else panic("it ended")) - (before.ends else panic("it ended"))
      ride_time = after.begins[last + 1] - after.begins[first]
      disruption = Disruption {
        total: guest_delay + extra_time,
        guest_delay,
        ride_time,
        extra_time,
      }

      found.offers.push(Offer { boat: boat.id, stops, begins: after.begins, disruption })
    }
  }

  found
}

fn rank(offer: Offer) -> (Duration, Duration, Duration) {
  (offer.disruption.total, offer.disruption.guest_delay, offer.disruption.ride_time)
}

// Times are whole multiples of five minutes, so that they often fall exactly on a limit.
fn random_call(edit rng: random.Rng, from: Moment) -> Call {
  earliest = from + (rng.below(24) - 12) * 5m
  window = between(earliest, earliest + (12 + rng.below(120)) * 5m)
  Call { landing: LandingId(rng.below(4)), window, takes: rng.below(3) * 5m }
}

fn random_party(edit rng: random.Rng, id: Int, from: Moment) -> Party {
  guests = u32(1 + rng.below(3))
  baggage_kg = u32(10 * rng.below(5))
  boards = random_call(edit rng, from)
  Party {
    id: PartyId(id),
    guests,
    baggage_kg,
    pickup: boards,
    dropoff: random_call(edit rng, from),
  }
}

fn random_boat(edit rng: random.Rng, id: Int) -> Boat {
  var trips = List<Trip>(), starts = clock(5, 55) + rng.below(24) * 5m, origin = LandingId(0)
  for slot in 0..rng.below(4) {
    var stops = List<Stop>()
    for n in 0..rng.below(4) {
      riders = random_party(edit rng, id * 100 + slot * 10 + n, starts)
      at = rng.below(stops.size + 1)
      stops.insert(at, pickup(riders))
      stops.insert(at + 1 + rng.below(stops.size - at), dropoff(riders))
    }

    destination = LandingId(rng.below(4))
    daylight = between(clock(6), clock(18))
    trips.push(Trip { id: TripId(id * 10 + slot), origin, destination, starts, daylight, stops })
    starts = min(starts + (24 + rng.below(48)) * 5m, clock(18))
    origin = destination
  }

  seats = u32(2 + rng.below(6))
  Boat { id: BoatId(id), seats, baggage_limit_kg: u32(30 + 10 * rng.below(8)), trips }
}

// Returns how many options there were.
fn compare_on_a_lodge(edit rng: random.Rng) -> Int {
  var boats = List<Boat>()
  for id in 1..=3 { boats.push(random_boat(edit rng, id)) }
  party = random_party(edit rng, 1, clock(5 + rng.below(14)))
  request = Request {
    river: RiverId(u64(rng.below(1000))),
    party,
    now: clock(4) + rng.below(72) * 5m,
  }

  answer = find_options(boats, request)

  var expected = List<Offer>()
  for boat in boats {
    all_ways = List.filled_by(boat.trips.size, slot => ways(request, boat, slot))
    for each_trip in all_ways {
      if each_trip.offers.min_by(rank) is some(best) { expected.push(best) }
    }

    ruled_out = answer.ruled_out.filter(out => out.boat == boat.id)
    expect ruled_out.size == if all_ways.all(found => found.offers.is_empty()) { 1 } else { 0 }
    for out in ruled_out {
      expect out.refusals.map(refusal => refusal.trip) == boat.trips.map(trip => trip.id)
      for slot, refusal in out.refusals {
        expect refusal.obstacles == [:other_time]
          or refusal.obstacles.all(obstacle => all_ways[slot].broken.has(obstacle))
      }
    }
  }

  offered = answer.options.map(option => Offer {
    boat: option.boat,
    stops: option.trip.stops,
    begins: option.timetable.visits.map(visit => visit.begins),
    disruption: option.disruption,
  })

  expect offered == expected.sorted_by(rank)

  for option in answer.options {
    booked = book(boats, option, request.river, request.now)
    expect booked.flat_map(boat => boat.trips)
      == boats
        .flat_map(boat => boat.trips)
        .map(trip => if trip.id == option.trip.id { option.trip } else { trip })
    expect find_options(booked, request) fails :already_booked(party.id)
  }

  offered.size
}

test "the library agrees with the model" (seed: u32) {
  var rng = random.new(seed)
  for _ in 0..10 { _ = compare_on_a_lodge(edit rng) }
}

test "the random lodges often have options, and often have none" {
  var rng = random.new(1), without_options = 0
  for _ in 0..1_000 {
    if compare_on_a_lodge(edit rng) == 0 { without_options += 1 }
  }

  expect 200 <= without_options <= 800
}
