// Random schedules, requests and terms, for comparing the library with the model.

import random
import /planning/placement { Request }
import /planning/samples { between, clock, dropoff, pickup }
import /planning/schedule {
  Boat, BoatId, Call, LandingId, Party, PartyId, Stop, Terms, Trip, TripId, Window,
}
import /planning/timetable { RiverId }
import ./model { day_of }

// A moment at either end of a stretch of time or just beside it, or on any minute of it.
pub fn random_moment(edit rng: random.Rng, from: Moment, to: Moment) -> Moment {
  match rng.below(4) {
    0 => from + (rng.below(3) - 1) * 1us
    1 => to + (rng.below(3) - 1) * 1us
    else => from + rng.below((to - from) / 1m + 1) * 1m
  }
}

// Times are whole multiples of five minutes, so that they often fall exactly on a limit.
fn random_call(edit rng: random.Rng, from: Moment) -> Call {
  earliest = from + (rng.below(24) - 12) * 5m
  window = between(earliest, earliest + (12 + rng.below(120)) * 5m)
  Call { landing: LandingId(rng.below(4)), window, takes: rng.below(3) * 5m }
}

pub fn random_party(edit rng: random.Rng, id: Int, from: Moment) -> Party {
  guests = u32(1 + rng.below(3))
  baggage_kg = u32(10 * rng.below(5))
  boards = random_call(edit rng, from)
  Party {
    id: PartyId(id),
    guests,
    baggage_kg,
    pickup: boards,
    dropoff: random_call(edit rng, from),
  }
}

pub fn random_boat(edit rng: random.Rng, id: Int, days: Int, shift: Duration = 0s) -> Boat {
  var trips = List<Trip>()
  for day in 0..days { add_random_day(edit rng, edit trips, id, day, shift) }

  seats = u32(2 + rng.below(6))
  var boat = Boat { id: BoatId(id), seats, baggage_limit_kg: u32(30 + 10 * rng.below(8)), trips }
  if rng.below(2) == 0 { boat.lies_at = LandingId(rng.below(4)) }
  boat
}

// Most days begin at about sunrise. The others begin at any hour, until just after sunset. All
// of the day's times are later by `shift`.
fn add_random_day(
  edit rng: random.Rng,
  edit trips: List<Trip>,
  boat: Int,
  day: Int,
  shift: Duration,
) {
  daylight = between(clock(24 * day + 6) + shift, clock(24 * day + 18) - day * 10m + shift)
  var starts = daylight.earliest + (rng.below(if rng.below(3) == 0 { 148 } else { 24 }) - 1) * 5m
  for _ in 0..rng.below(4) {
    id = boat * 10 + trips.size
    var stops = List<Stop>()
    for n in 0..rng.below(4) {
      riders = random_party(edit rng, id * 10 + n, starts)
      at = rng.below(stops.size + 1)
      stops.insert(at, pickup(riders))
      stops.insert(at + 1 + rng.below(stops.size - at), dropoff(riders))
    }

    origin = trips.last()?.destination else LandingId(0)
    destination = LandingId(rng.below(4))
    given = random_daylight(edit rng, daylight)
    trips.push(Trip { id: TripId(id), origin, destination, starts, daylight: given, stops })
    starts = max(starts, min(starts + (24 + rng.below(48)) * 5m, daylight.latest))
  }
}

// Most trips are given their day's own daylight. A few have to be over sooner.
fn random_daylight(edit rng: random.Rng, day: Window) -> Window {
  if rng.below(6) > 0 { return day }
  between(day.earliest, day.latest - rng.below(120) * 5m)
}

// Half of the requests come by 10:00 on the first day, and the rest at any time of the party's day.
pub fn random_request(edit rng: random.Rng, days: Int) -> Request {
  day = rng.below(days)
  party = random_party(edit rng, 1, clock(24 * day + 5 + rng.below(14)))
  now = if rng.below(2) == 0 {
    clock(4) + rng.below(72) * 5m
  } else {
    clock(24 * day + 4) + rng.below(180) * 5m
  }

  Request { river: RiverId(u64(rng.below(1000))), party, now }
}

// Most have the daylight of the party's day. The rest have any stretch of up to 24 hours.
pub fn random_terms(edit rng: random.Rng, request: Request) -> Terms {
  midnight = clock(24 * day_of(request.party.pickup.window.earliest))
  var daylight = between(midnight + 6h, midnight + 18h)
  if rng.below(4) == 0 {
    sunrise = random_moment(edit rng, midnight + 1h, midnight + 19h)
    daylight = between(sunrise, sunrise + rng.below(25) * 1h)
  }

  notice = rng.below(90) * 1m
  Terms {
    id: TripId(99),
    daylight,
    notice,
    charge: rng.below(4) * 5m,
    home: LandingId(rng.below(4)),
  }
}
