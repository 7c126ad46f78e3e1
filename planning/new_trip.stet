// Tries every start for a new trip on one boat.

import ./limits { check_boat_is_back, check_trip, is_back, is_safe }
import ./obstacle { Misses, Obstacle, Refusal, note }
import ./placement { Disruption, Option, Request, is_no_worse, only_adds }
import ./schedule { Boat, LandingId, Stop, Terms, Trip }

// A new trip starts on a multiple of this.
const start_mark = 5m

pub fn best_new_trip(request: Request, terms: Terms, boat: Boat) -> Option fails Refusal {
  claim if succeeds { is_best_start(request, terms, boat, result) }
  claim if fails { has_no_start(request, terms, boat) }

  // So a boat has at most one best new trip, which is what lets `book` work it out again.
  claim every other: Option {
    if is_best_start(request, terms, boat, other) { succeeds and result == other }
  }

  claim if fails refusal { is_for_new_trip(refusal, terms) }

  earliest = max(terms.daylight.earliest, request.now + terms.notice)
  latest = min(terms.daylight.latest, request.party.pickup.window.latest)
  first_mark = earliest.micros().ceil_div(start_mark.micros())
  last_mark = latest.micros().floor_div(start_mark.micros())
  if first_mark > last_mark {
    fail :no_start(Misses { trip: terms.id, obstacles: [:no_start_left] })
  }

  // One miss says nothing about the next start, since a later leg may be a faster one.
  var best: Option? = none, obstacles = List<Obstacle>()
  for mark in first_mark..last_mark + 1 {
    invariant is_best_start_before(request, terms, boat, best, mark)

    starts = Moment.epoch() + start_mark * mark
    option = start_at(request, terms, boat, starts) catch obstacle {
      note(edit obstacles, obstacle)
      continue
    }

    if best is some(leader) and leader.disruption <= option.disruption { continue }
    best = option
  }

  best else fail :no_start(Misses { trip: terms.id, obstacles })
}

fn start_at(request: Request, terms: Terms, boat: Boat, starts: Moment) -> Option fails Obstacle {
  claim if succeeds {
    is_sound_new_trip(request, terms, boat, result) and result.trip.starts == starts
  }

  // It's refused only if no new trip with this start keeps the rules.
  claim every other: Option {
    if other.trip.starts == starts and is_sound_new_trip(request, terms, boat, other) {
      succeeds and result == other
    }
  }

  slot = slot_for(boat, starts)
  berth = berth_before(boat, slot) else terms.home
  party = request.party
  trip = Trip {
    id: terms.id,
    origin: berth,
    destination: berth,
    starts,
    daylight: terms.daylight,
    stops: [Stop { party, action: :pickup }, Stop { party, action: :dropoff }],
  }

  check_boat_is_back(request.river, boat, :ahead_of(slot), trip)
  timetable = check_trip(request.river, boat, :ahead_of(slot), trip)

  extra_time = timetable.ends - starts
  ride_time = timetable.visits[1].begins - timetable.visits[0].begins
  Option {
    boat: boat.id,
    trip,
    new_trip: terms,
    pickup_at: 0,
    dropoff_at: 1,
    is_window_moved: false,
    timetable,
    disruption: Disruption {
      total: extra_time + terms.charge,
      guest_delay: 0s,
      ride_time,
      extra_time,
    },
  }
}

// How many of the boat's trips go before a new one that starts at this moment.
pub fn slot_for(boat: Boat, starts: Moment) -> Size {
  claim result == trips_before(boat, starts)

  boat.trips.find_where(trip => trip.starts > starts) else boat.trips.size
}

// Where the boat lies once it has made `slot` trips, or none if the schedule doesn't say.
fn berth_before(boat: Boat, slot: Size) -> LandingId? {
  boat.trips.get(slot - 1)?.destination else boat.trips.get(slot)?.origin else boat.lies_at
}

// The rest says what a right new trip is, for the claims.

// Rule 7 of NOTES.md: the new trip keeps the rules, and no other that keeps them beats it.
pub spec fn is_best_start(request: Request, terms: Terms, boat: Boat, option: Option) -> Bool {
  opaque

  claim if result { can_start(request, terms, boat, option) }

  can_start(request, terms, boat, option) and every other: Option {
    if can_start(request, terms, boat, other) { is_better_start(option, other) }
  }
}

// No new trip at all keeps the rules on this boat.
pub spec fn has_no_start(request: Request, terms: Terms, boat: Boat) -> Bool {
  opaque

  every other: Option { not can_start(request, terms, boat, other) }
}

const five_minutes_in_micros = 5 * 60 * 1_000_000

// What it means for a boat to be able to make this new trip. A start outside daylight or after the
// pickup window's close breaks a limit, so the search loses nothing by leaving those out.
pub spec fn can_start(request: Request, terms: Terms, boat: Boat, option: Option) -> Bool {
  option.trip.starts.micros() % five_minutes_in_micros == 0
    and option.trip.starts - request.now >= terms.notice
    and is_sound_new_trip(request, terms, boat, option)
}

// Rules 1 to 5 of NOTES.md for a trip that has just the party, and the disruption that it defines.
pub spec fn is_sound_new_trip(request: Request, terms: Terms, boat: Boat, option: Option) -> Bool {
  starts = option.trip.starts
  slot = trips_before(boat, starts)
  cost = option.disruption
  option.boat == boat.id
    and option.new_trip == terms
    and not option.is_window_moved
    and only_adds(request.party, empty_trip(terms, boat, starts), option)
    and is_safe(request.river, boat, :ahead_of(slot), option.trip, option.timetable)
    and is_back(request.river, boat, :ahead_of(slot), option.trip)
    and cost.guest_delay == 0s
    and cost.ride_time
      == option.timetable.visits[option.dropoff_at].begins
        - option.timetable.visits[option.pickup_at].begins
    and cost.extra_time == option.timetable.ends - starts
    and cost.total == cost.extra_time + terms.charge
}

// The new trip before it has the party's stops.
pub spec fn empty_trip(terms: Terms, boat: Boat, starts: Moment) -> Trip {
  slot = trips_before(boat, starts)
  lies_at = if boat.trips.is_empty() {
    boat.lies_at else terms.home
  } else if slot == 0 {
    boat.trips[0].origin
  } else {
    boat.trips[slot - 1].destination
  }

  Trip {
    id: terms.id,
    origin: lies_at,
    destination: lies_at,
    starts,
    daylight: terms.daylight,
    stops: [],
  }
}

// A new trip goes after each trip that starts no later than it does, and before the rest.
pub spec fn trips_before(boat: Boat, starts: Moment) -> Int {
  opaque

  claim 0 <= result <= boat.trips.size
  claim every at in 0..result { boat.trips[at].starts <= starts }
  claim result == boat.trips.size or starts < boat.trips[result].starts

  boat.trips.find_where(trip => not (trip.starts <= starts)) else boat.trips.size
}

pub spec fn is_for_new_trip(refusal: Refusal, terms: Terms) -> Bool {
  refusal is :no_start(misses) and misses.trip == terms.id and not misses.obstacles.is_empty()
}

// Of a boat's starts that tie, the earliest wins.
spec fn is_better_start(option: Option, other: Option) -> Bool {
  is_no_worse(option.disruption, other.disruption)
    and if option.disruption == other.disruption {
      option == other or option.trip.starts < other.trip.starts
    }
}

// `best` can be made, and is as good as every new trip that starts before this mark.
spec fn is_best_start_before(
  request: Request,
  terms: Terms,
  boat: Boat,
  best: Option?,
  mark: Int,
) -> Bool {
  limit = mark * five_minutes_in_micros
  if best is some(leader)
      and not (can_start(request, terms, boat, leader) and leader.trip.starts.micros() < limit) {
    return false
  }

  every other: Option {
    if can_start(request, terms, boat, other) and other.trip.starts.micros() < limit {
      best is some(leader) and is_better_start(leader, other)
    }
  }
}
