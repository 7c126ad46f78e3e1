// The lodge's boats, their trips and the parties that are booked on them.

import ./obstacle { Obstacle }

pub type LandingId = distinct Int
pub type PartyId = distinct Int
pub type TripId = distinct Int
pub type BoatId = distinct Int

pub type Guests = u32 where it >= 1
pub type Span = Duration where it >= 0s

// Both ends are included.
pub data Window { earliest: Moment, latest: Moment } where earliest <= latest

// One end of a party's ride. Boarding or going ashore begins inside `window`, and lasts `takes`.
pub data Call { landing: LandingId, window: Window, takes: Span }

// Guests who share one ride. Their ride back is another party, with another id.
pub data Party { id: PartyId, guests: Guests, baggage_kg: u32, pickup: Call, dropoff: Call }

pub type Action = pickup | dropoff

// A stop moves a whole party, so there's no way to split one.
pub data Stop { party: Party, action: Action }

// The boat is empty at `origin` when the trip starts. It makes its stops, and goes to
// `destination`.
pub data Trip {
  id: TripId,
  origin: LandingId,
  destination: LandingId,
  starts: Moment,
  daylight: Window,
  stops: List<Stop>,
}

// The seats are those for guests, and the trips are in the order that they're made.
pub data Boat {
  id: BoatId,
  seats: u32,
  baggage_limit_kg: u32,
  trips: List<Trip>,
  // Where it lies, which counts only while it has no trips to tell by.
  lies_at: LandingId? = none,
}

// What the lodge allows of a new trip.
pub data Terms {
  id: TripId,
  daylight: Window,
  // How long the crew needs, from the request until the trip starts.
  notice: Span,
  // What calling the crew out adds to the option's total.
  charge: Span,
  // Where a boat lies if it has neither trips nor a `lies_at`.
  home: LandingId,
} where daylight.latest - daylight.earliest <= 24h

// What's wrong with a schedule, or with what was asked of it.
pub type Mistake =
  | repeated_boat(BoatId)
  | repeated_trip(TripId)
  | trip_out_of_order(TripId)
  | trip_starts_elsewhere(TripId)
  | repeated_party(PartyId)
  | unpaired_stop(PartyId)
  | already_booked(PartyId)
  // The terms for a new trip give it an id that a trip already has.
  | trip_id_taken(TripId)
  // The option isn't one that would be offered now.
  | stale_option
  | not_booked(PartyId)
  // The boat has set off for the party, so it can't be cancelled.
  | too_late(PartyId)
  // Without the party, its trip would break this limit, which it now keeps.
  | spoils_trip(Obstacle)

pub fn Stop.call(self) -> Call {
  match @action {
    :pickup => @party.pickup
    :dropoff => @party.dropoff
  }
}

// The same party, with a pickup window that opens at another time.
pub fn Party.ready_at(self, earliest: Moment) -> Party {
  require earliest <= @pickup.window.latest

  Party { ..self, pickup: Call { ..@pickup, window: Window { ..@pickup.window, earliest } } }
}

// Fails unless the schedule makes sense, and doesn't have the newcomer in it yet.
pub fn check_request(boats: [Boat], newcomer: PartyId) fails Mistake {
  claim succeeds == (is_valid_schedule(boats) and not is_booked(boats, newcomer))

  if check_schedule(boats).has(newcomer) { fail :already_booked(newcomer) }
}

// Fails unless the schedule makes sense. It returns the ids of the parties that are booked.
pub fn check_schedule(boats: [Boat]) -> Set<PartyId> fails Mistake {
  claim succeeds == is_valid_schedule(boats)
  claim if succeeds {
    every id: PartyId { result.has(id) == is_booked(boats, id) }
  }

  var boat_ids = Set<BoatId>(), trip_ids = Set<TripId>(), party_ids = Set<PartyId>()
  for done, boat in boats {
    invariant is_valid_schedule(boats[..done])
    invariant every id: BoatId {
      boat_ids.has(id) == any other in boats[..done] { other.id == id }
    }

    invariant every id: TripId {
      trip_ids.has(id) == any other in boats[..done] { has_trip(other.trips, id) }
    }

    invariant every id: PartyId { party_ids.has(id) == is_booked(boats[..done], id) }

    if boat_ids.has(boat.id) { fail :repeated_boat(boat.id) }
    boat_ids.add(boat.id)

    check_trips(boat.trips, edit trip_ids, edit party_ids)
  }

  party_ids
}

pub fn is_taken(boats: [Boat], id: TripId) -> Bool {
  claim result == is_scheduled(boats, id)

  boats.any(boat => boat.trips.any(trip => trip.id == id))
}

fn check_trips(trips: [Trip], edit trip_ids: Set<TripId>, edit party_ids: Set<PartyId>)
    fails Mistake {
  claim succeeds
    == (are_valid_trips(trips)
      and every trip in trips { is_new(trip, old trip_ids, old party_ids) })
  claim if succeeds {
    every id: TripId {
      trip_ids.has(id) == ((old trip_ids).has(id) or has_trip(trips, id))
    }
  }

  claim if succeeds {
    every id: PartyId {
      party_ids.has(id) == ((old party_ids).has(id) or carries(trips, id))
    }
  }

  for at, trip in trips {
    invariant are_valid_trips(trips[..at])
    invariant every i in 0..at { is_new(trips[i], old trip_ids, old party_ids) }
    invariant every id: TripId {
      trip_ids.has(id) == ((old trip_ids).has(id) or has_trip(trips[..at], id))
    }

    invariant every id: PartyId {
      party_ids.has(id) == ((old party_ids).has(id) or carries(trips[..at], id))
    }

    if trip_ids.has(trip.id) { fail :repeated_trip(trip.id) }
    trip_ids.add(trip.id)

    if at > 0 { check_follows(trips[at - 1], trip) }
    check_stops(trip.stops, edit party_ids)
  }
}

// A move between trips takes time too, so it has to be in the schedule, as a trip with no stops.
fn check_follows(previous: Trip, trip: Trip) fails Mistake {
  if trip.starts < previous.starts { fail :trip_out_of_order(trip.id) }
  if trip.origin != previous.destination { fail :trip_starts_elsewhere(trip.id) }
}

// Each party has to be picked up once in the whole schedule, and leave that trip as it boarded.
fn check_stops(stops: [Stop], edit party_ids: Set<PartyId>) fails Mistake {
  claim succeeds
    == (is_paired(stops) and every stop in stops { not (old party_ids).has(stop.party.id) })
  claim if succeeds {
    every id: PartyId {
      party_ids.has(id) == ((old party_ids).has(id) or has_party(stops, id))
    }
  }

  var aboard = Map<PartyId, Party>()
  for at, stop in stops {
    invariant every id: PartyId {
      party_ids.has(id) == ((old party_ids).has(id) or any i in 0..at { stops[i].party.id == id })
    }

    invariant every i in 0..at { not (old party_ids).has(stops[i].party.id) }
    invariant is_paired_so_far(stops, at)

    // `aboard` has just those who have boarded and haven't left.
    invariant every i in 0..at {
      if is_aboard(stops, at, i) { aboard.get(stops[i].party.id) == stops[i].party }
    }

    invariant every id: PartyId {
      if aboard.has(id) {
        any i in 0..at { stops[i].party.id == id and is_aboard(stops, at, i) }
      }
    }

    id = stop.party.id
    match stop.action {
      :pickup => {
        if party_ids.has(id) { fail :repeated_party(id) }
        party_ids.add(id)
        aboard[id] = stop.party
      }
      :dropoff => if aboard.swap_remove(id) != stop.party { fail :unpaired_stop(id) }
    }
  }

  if aboard.keys().first() is some(id) { fail :unpaired_stop(id) }
}

// The rest says what a schedule that makes sense is, for the claims.

pub spec fn is_valid_schedule(boats: [Boat]) -> Bool {
  every boat in boats { are_valid_trips(boat.trips) } and every j in 0..boats.size {
    every i in 0..j { are_separate_boats(boats[i], boats[j]) }
  }
}

pub spec fn are_valid_trips(trips: [Trip]) -> Bool {
  every trip in trips { is_paired(trip.stops) }
    and every i in 1..trips.size {
      trips[i - 1].starts <= trips[i].starts and trips[i - 1].destination == trips[i].origin
    }
    and every j in 0..trips.size {
      every i in 0..j { are_separate_trips(trips[i], trips[j]) }
    }
}

pub spec fn are_separate_boats(a: Boat, b: Boat) -> Bool {
  a.id != b.id and every first in a.trips {
    every second in b.trips { are_separate_trips(first, second) }
  }
}

pub spec fn are_separate_trips(a: Trip, b: Trip) -> Bool {
  a.id != b.id and every stop in b.stops { not has_party(a.stops, stop.party.id) }
}

// Each party has two stops: its pickup, and later a drop-off of the very same party.
pub spec fn is_paired(stops: [Stop]) -> Bool {
  is_paired_so_far(stops, stops.size)
    and every i in 0..stops.size { not is_aboard(stops, stops.size, i) }
}

// The same of the first `made` stops, except that a party may still be aboard.
pub spec fn is_paired_so_far(stops: [Stop], made: Int) -> Bool {
  require made <= stops.size

  every j in 0..made {
    every i in 0..j {
      if stops[i].party.id == stops[j].party.id { is_ride(stops[i], stops[j]) }
    }
  }
    and every j in 0..made {
      if stops[j].action is :dropoff {
        any i in 0..j { stops[i].party.id == stops[j].party.id }
      }
    }
}

// Whether stop `at` picked up a party that's still in the boat after the first `made` stops.
pub spec fn is_aboard(stops: [Stop], made: Int, at: Int) -> Bool {
  require 0 <= at < made <= stops.size

  stops[at].action is :pickup
    and every j in at + 1..made { stops[j].party.id != stops[at].party.id }
}

pub spec fn is_ride(first: Stop, second: Stop) -> Bool {
  first.action is :pickup and second.action is :dropoff and first.party == second.party
}

pub spec fn has_party(stops: [Stop], id: PartyId) -> Bool {
  any stop in stops { stop.party.id == id }
}

pub spec fn is_booked(boats: [Boat], id: PartyId) -> Bool {
  any boat in boats { carries(boat.trips, id) }
}

pub spec fn carries(trips: [Trip], id: PartyId) -> Bool {
  any trip in trips { has_party(trip.stops, id) }
}

pub spec fn is_scheduled(boats: [Boat], id: TripId) -> Bool {
  any boat in boats { has_trip(boat.trips, id) }
}

spec fn has_trip(trips: [Trip], id: TripId) -> Bool {
  any trip in trips { trip.id == id }
}

spec fn is_new(trip: Trip, trip_ids: Set<TripId>, party_ids: Set<PartyId>) -> Bool {
  not trip_ids.has(trip.id) and every stop in trip.stops { not party_ids.has(stop.party.id) }
}
