// Takes a party's two stops out of a trip.

import ./obstacle { Lateness, Obstacle }
import ./schedule { Boat, Mistake, PartyId, Stop, Trip }
import ./timetable { RiverId, Timetable, sail, sets_off }

// Where a party's two stops are among a trip's.
pub data Ride { pickup_at: Size, dropoff_at: Size } where pickup_at < dropoff_at

pub fn find_ride(stops: [Stop], party: PartyId) -> Ride? {
  pickup_at = try stops.find_where(stop => stop.party.id == party)
  dropoff_at = try stops.find_last_where(stop => stop.party.id == party)
  Ride { pickup_at, dropoff_at }
}

// Returns what's left of the boat's trip number `slot`.
pub fn take_out(river: RiverId, boat: Boat, slot: Size, ride: Ride, now: Moment) -> Trip
    fails Mistake {
  require slot < boat.trips.size and ride.dropoff_at < boat.trips[slot].stops.size

  trip = boat.trips[slot]
  party = trip.stops[ride.pickup_at].party.id
  var rest = copy trip
  _ = rest.stops.remove(ride.dropoff_at)
  _ = rest.stops.remove(ride.pickup_at)

  current = sail(river, trip) catch _ {
    // With no timetable, the boat could be anywhere once it has started.
    if trip.starts < now { fail :too_late(party) }
    return rest
  }

  if sets_off(trip, current, ride.pickup_at) < now { fail :too_late(party) }

  var promised = copy current
  _ = promised.visits.remove(ride.dropoff_at)
  _ = promised.visits.remove(ride.pickup_at)
  check_promises(river, boat, slot + 1, rest, promised) catch obstacle {
    fail :spoils_trip(obstacle)
  }

  rest
}

// Fails if `trip` breaks a limit that it kept with the times in `promised`. Fewer stops needn't be
// quicker, since the boat then leaves at other hours, with other loads and by other passages.
fn check_promises(river: RiverId, boat: Boat, next_slot: Size, trip: Trip, promised: Timetable)
    fails Obstacle {
  require trip.stops.size == promised.visits.size

  timetable = sail(river, trip)
  for at, stop in trip.stops {
    latest = stop.call().window.latest
    begins = timetable.visits[at].begins
    if promised.visits[at].begins <= latest < begins {
      fail :late(Lateness { party: stop.party.id, action: stop.action, by: begins - latest })
    }
  }

  if boat.trips.get(next_slot) is some(next) and promised.ends <= next.starts < timetable.ends {
    fail :next_trip(timetable.ends - next.starts)
  }
}
