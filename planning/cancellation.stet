// Takes a party's two stops out of a trip.

import ./obstacle { Lateness, Obstacle }
import ./schedule { Boat, Mistake, PartyId, Stop, Trip, has_party, is_paired }
import ./timetable {
  RiverId, Timetable, call_of, is_in_daylight, is_true_timetable, sail, sets_off,
}

// Where a party's two stops are among a trip's.
pub data Ride { pickup_at: Size, dropoff_at: Size } where pickup_at < dropoff_at

pub fn find_ride(stops: [Stop], party: PartyId) -> Ride? {
  claim (result is not none) == has_party(stops, party)
  claim if is_paired(stops) and result is some(ride) { is_ride_of(party, stops, ride) }

  pickup_at = try stops.find_where(stop => stop.party.id == party)
  dropoff_at = try stops.find_last_where(stop => stop.party.id == party)
  Ride { pickup_at, dropoff_at }
}

// Returns what's left of the boat's trip number `slot`.
pub fn take_out(river: RiverId, boat: Boat, slot: Size, ride: Ride, now: Moment) -> Trip
    fails Mistake {
  require slot < boat.trips.size and ride.dropoff_at < boat.trips[slot].stops.size
  claim succeeds == can_take_out(river, boat, slot, ride, now)
  claim if succeeds { result == without_ride(boat.trips[slot], ride) }
  claim if fails mistake {
    if is_in_time(river, boat.trips[slot], ride, now) {
      mistake is :spoils_trip(_)
    } else {
      mistake is :too_late(_)
    }
  }

  trip = boat.trips[slot]
  party = trip.stops[ride.pickup_at].party.id
  var rest = copy trip
  _ = rest.stops.remove(ride.dropoff_at)
  _ = rest.stops.remove(ride.pickup_at)

  current = sail(river, trip) catch _ {
    // With no timetable, the boat could be anywhere once it has started.
    if trip.starts < now { fail :too_late(party) }
    return rest
  }

  if sets_off(trip, current, ride.pickup_at) < now { fail :too_late(party) }

  var promised = copy current
  _ = promised.visits.remove(ride.dropoff_at)
  _ = promised.visits.remove(ride.pickup_at)
  check_promises(river, boat, slot + 1, rest, promised) catch obstacle {
    fail :spoils_trip(obstacle)
  }

  rest
}

// Fails if `trip` breaks a limit that it kept with the times in `promised`. Fewer stops needn't be
// quicker, since the boat then leaves at other hours, with other loads and by other passages.
fn check_promises(river: RiverId, boat: Boat, next_slot: Size, trip: Trip, promised: Timetable)
    fails Obstacle {
  require trip.stops.size == promised.visits.size
  claim succeeds == breaks_nothing_new(river, boat, next_slot, trip, promised)

  timetable = sail(river, trip)
  for at, stop in trip.stops {
    latest = stop.call().window.latest
    begins = timetable.visits[at].begins
    if promised.visits[at].begins <= latest < begins {
      fail :late(Lateness { party: stop.party.id, action: stop.action, by: begins - latest })
    }
  }

  if boat.trips.get(next_slot) is some(next) and promised.ends <= next.starts < timetable.ends {
    fail :next_trip(timetable.ends - next.starts)
  }
}

// The rest says when a party can be taken out, and what's left, for the claims.

// These two stops are the party's, and no others are.
pub spec fn is_ride_of(party: PartyId, stops: [Stop], ride: Ride) -> Bool {
  ride.dropoff_at < stops.size and every at, stop in stops {
    (stop.party.id == party) == (at == ride.pickup_at or at == ride.dropoff_at)
  }
}

pub spec fn without_ride(trip: Trip, ride: Ride) -> Trip {
  require ride.dropoff_at < trip.stops.size

  Trip { ..trip, stops: trip.stops.without(ride.dropoff_at).without(ride.pickup_at) }
}

pub spec fn can_take_out(river: RiverId, boat: Boat, slot: Int, ride: Ride, now: Moment) -> Bool {
  require 0 <= slot < boat.trips.size, ride.dropoff_at < boat.trips[slot].stops.size

  trip = boat.trips[slot]
  is_in_time(river, trip, ride, now) and every current: Timetable {
    if is_timed(river, trip, current) {
      visits = current.visits.without(ride.dropoff_at).without(ride.pickup_at)
      breaks_nothing_new(river, boat, slot + 1, without_ride(trip, ride), Timetable {
        ..current,
        visits,
      })
    }
  }
}

// The trip has yet to start, or by its timetable, the stop before the pickup has yet to finish.
pub spec fn is_in_time(river: RiverId, trip: Trip, ride: Ride, now: Moment) -> Bool {
  require ride.dropoff_at < trip.stops.size

  now <= trip.starts or any current: Timetable {
    is_timed(river, trip, current)
      and ride.pickup_at > 0
      and now <= current.visits[ride.pickup_at - 1].leaves
  }
}

spec fn is_timed(river: RiverId, trip: Trip, timetable: Timetable) -> Bool {
  is_true_timetable(river, trip, timetable) and is_in_daylight(trip, timetable)
}

// Rules 3 and 4 of NOTES.md, for each limit that the promised times kept.
spec fn breaks_nothing_new(
  river: RiverId,
  boat: Boat,
  next_slot: Int,
  trip: Trip,
  promised: Timetable,
) -> Bool {
  require trip.stops.size == promised.visits.size

  any times: Timetable {
    is_timed(river, trip, times)
      and every at, stop in trip.stops {
        closes = call_of(stop).window.latest
        if promised.visits[at].begins <= closes { times.visits[at].begins <= closes }
      }
      and if boat.trips.get(next_slot) is some(next) and promised.ends <= next.starts {
        times.ends <= next.starts
      }
  }
}
