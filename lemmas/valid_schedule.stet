// Lemmas that a schedule still makes sense once a party is put in or taken out. The other files
// share its terms for those edits.

part of proved

spec fn with_trip(boat: Boat, slot: Int, trip: Trip) -> Boat {
  require 0 <= slot < boat.trips.size

  Boat { ..boat, trips: boat.trips.with_item_at(slot, trip) }
}

// Where stop `at` is among the others, once a party's two are left out.
spec fn index_without(pickup_at: Int, dropoff_at: Int, at: Int) -> Int {
  if at < pickup_at { at } else if at < dropoff_at { at - 1 } else { at - 2 }
}

// The reverse of `index_without`: where one of the others is, with the ride's two stops put back.
spec fn index_with(ride: Ride, at: Int) -> Int {
  if at < ride.pickup_at { at } else if at + 1 < ride.dropoff_at { at + 1 } else { at + 2 }
}

proof fn stays_valid(boats: [Boat], at: Int, slot: Int, party: Party, option: Option) {
  require 0 <= at < boats.size, 0 <= slot < boats[at].trips.size
  require is_valid_schedule(boats), not is_booked(boats, party.id)
  require only_adds(party, boats[at].trips[slot], option)
  claim is_valid_schedule(boats.with_item_at(at, with_trip(boats[at], slot, option.trip)))

  before = boats[at].trips[slot]
  stays_paired(party, before, option)
  prove every i, stop in option.trip.stops {
    stop.party.id == party.id or has_party(before.stops, stop.party.id)
  } by {
    if i != option.pickup_at and i != option.dropoff_at {
      prove stop == before.stops[index_without(option.pickup_at, option.dropoff_at, i)]
    }
  }

  prove every boat in boats {
    every trip in boat.trips {
      if are_separate_trips(trip, before) or are_separate_trips(before, trip) {
        are_separate_trips(trip, option.trip) and are_separate_trips(option.trip, trip)
      }
    }
  }

  after = with_trip(boats[at], slot, option.trip)
  prove are_valid_trips(after.trips)
}

proof fn stays_valid_with_new_trip(
  boats: [Boat],
  at: Int,
  request: Request,
  terms: Terms,
  option: Option,
  after: Boat,
) {
  require 0 <= at < boats.size, is_valid_schedule(boats)
  require not is_booked(boats, request.party.id), not is_scheduled(boats, terms.id)
  require can_start(request, terms, boats[at], option), only_inserts(option.trip, boats[at], after)
  claim is_valid_schedule(boats.with_item_at(at, after))

  stays_paired(request.party, empty_trip(terms, boats[at], option.trip.starts), option)
  prove every boat in boats {
    every trip in boat.trips {
      are_separate_trips(trip, option.trip) and are_separate_trips(option.trip, trip)
    }
  }

  slot = trips_before(boats[at], option.trip.starts)
  prove every i in slot + 1..after.trips.size { after.trips[i] == boats[at].trips[i - 1] }
  prove are_valid_trips(after.trips)
}

proof fn stays_paired(party: Party, before: Trip, option: Option) {
  require only_adds(party, before, option),
    is_paired(before.stops),
    not has_party(before.stops, party.id)
  claim is_paired(option.trip.stops)

  stops = option.trip.stops
  prove every at in 0..stops.size {
    if at != option.pickup_at and at != option.dropoff_at {
      stops[at] == before.stops[index_without(option.pickup_at, option.dropoff_at, at)]
        and stops[at].party.id != party.id
    }
  }
}

proof fn stays_valid_without_ride(boats: [Boat], at: Int, slot: Int, party: PartyId, ride: Ride) {
  require 0 <= at < boats.size, 0 <= slot < boats[at].trips.size
  require is_valid_schedule(boats), is_ride_of(party, boats[at].trips[slot].stops, ride)

  spec after = after_cancelling(boats[at], slot, ride)

  claim is_valid_schedule(boats.with_item_at(at, after))
  claim not is_booked(boats.with_item_at(at, after), party)

  before = boats[at].trips[slot]
  rest = without_ride(before, ride)
  stays_paired_without_ride(party, before, ride)

  prove every boat in boats {
    every trip in boat.trips {
      if are_separate_trips(trip, before) or are_separate_trips(before, trip) {
        are_separate_trips(trip, rest) and are_separate_trips(rest, trip)
      }
    }
  }

  prove are_valid_trips(after.trips)
  prove before.stops[ride.pickup_at].party.id == party
  prove every i, boat in boats {
    every j, trip in boat.trips {
      if i != at or j != slot { not has_party(trip.stops, party) }
    }
  }
}

proof fn stays_paired_without_ride(party: PartyId, trip: Trip, ride: Ride) {
  require is_paired(trip.stops), is_ride_of(party, trip.stops, ride)
  claim is_paired(without_ride(trip, ride).stops)

  stops = without_ride(trip, ride).stops
  prove every at, stop in trip.stops {
    if stop.party.id != party {
      stop == stops[index_without(ride.pickup_at, ride.dropoff_at, at)]
    }
  }
}
