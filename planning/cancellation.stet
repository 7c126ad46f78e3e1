// Takes a party's two stops out of a trip.

import ./limits { Position, is_over_for_next, missed_next_trip, missed_window }
import ./obstacle { Obstacle }
import ./schedule { Boat, Mistake, PartyId, Stop, Trip, has_party, is_paired }
import ./timetable {
  Progress, RiverId, Visit, call_of, has_times, is_true_progress, progress_of, sets_off,
}

// Where a party's two stops are among a trip's.
pub data Ride { pickup_at: Size, dropoff_at: Size } where pickup_at < dropoff_at

pub fn find_ride(stops: [Stop], party: PartyId) -> Ride? {
  claim (result is not none) == has_party(stops, party)
  claim if is_paired(stops) and result is some(ride) { is_ride_of(party, stops, ride) }

  pickup_at = try stops.find_where(stop => stop.party.id == party)
  dropoff_at = try stops.find_last_where(stop => stop.party.id == party)
  Ride { pickup_at, dropoff_at }
}

// Returns what's left of the boat's trip number `slot`.
pub fn take_out(river: RiverId, boat: Boat, slot: Size, ride: Ride, now: Moment) -> Trip
    fails Mistake {
  require slot < boat.trips.size and ride.dropoff_at < boat.trips[slot].stops.size
  claim succeeds == can_take_out(river, boat, slot, ride, now)
  claim if succeeds { result == without_ride(boat.trips[slot], ride) }
  claim if fails mistake {
    if is_in_time(river, boat.trips[slot], ride, now) {
      mistake is :spoils_trip(_)
    } else {
      mistake is :too_late(_)
    }
  }

  trip = boat.trips[slot]
  party = trip.stops[ride.pickup_at].party.id
  var rest = copy trip
  _ = rest.stops.remove(ride.dropoff_at)
  _ = rest.stops.remove(ride.pickup_at)

  current = progress_of(river, trip)

  // Nothing is known of the boat after its last stop that has times, so it may have gone anywhere.
  timed_before = min(ride.pickup_at, current.visits.size)
  if sets_off(trip, current.visits, timed_before) < now { fail :too_late(party) }

  // The party's own stops promise nothing, and may not have times.
  var promised = copy current
  if ride.dropoff_at < current.visits.size { _ = promised.visits.remove(ride.dropoff_at) }
  if ride.pickup_at < current.visits.size { _ = promised.visits.remove(ride.pickup_at) }
  check_promises(river, boat, :in_place_of(slot), rest, promised) catch obstacle {
    fail :spoils_trip(obstacle)
  }

  rest
}

// Fails if `trip` breaks a limit that it kept with the times in `promised`. Fewer stops needn't be
// quicker, since the boat then leaves at other hours, with other loads and by other passages.
fn check_promises(river: RiverId, boat: Boat, position: Position, trip: Trip, promised: Progress)
    fails Obstacle {
  require promised.visits.size <= trip.stops.size
  claim succeeds == breaks_nothing_new(river, boat, position, trip, promised)

  progress = progress_of(river, trip)
  if progress.ending is :cut_short(obstacle)
      and (promised.ending is :arrives(_) or progress.visits.size < promised.visits.size) {
    fail obstacle
  }

  for at, visit in promised.visits {
    stop = trip.stops[at]
    if missed_window(stop, visit) is none
        and missed_window(stop, progress.visits[at]) is some(obstacle) {
      fail obstacle
    }
  }

  if promised.ending is :arrives(was_due)
      and progress.ending is :arrives(ends)
      and missed_next_trip(boat, position, was_due) is none
      and missed_next_trip(boat, position, ends) is some(obstacle) {
    fail obstacle
  }
}

// The rest says when a party can be taken out, and what's left, for the claims.

// These two stops are the party's, and no others are.
pub spec fn is_ride_of(party: PartyId, stops: [Stop], ride: Ride) -> Bool {
  ride.dropoff_at < stops.size and every at, stop in stops {
    (stop.party.id == party) == (at == ride.pickup_at or at == ride.dropoff_at)
  }
}

pub spec fn without_ride(trip: Trip, ride: Ride) -> Trip {
  require ride.dropoff_at < trip.stops.size

  Trip { ..trip, stops: trip.stops.without(ride.dropoff_at).without(ride.pickup_at) }
}

pub spec fn can_take_out(river: RiverId, boat: Boat, slot: Int, ride: Ride, now: Moment) -> Bool {
  require 0 <= slot < boat.trips.size, ride.dropoff_at < boat.trips[slot].stops.size

  trip = boat.trips[slot]
  is_in_time(river, trip, ride, now) and any current: Progress {
    is_true_progress(river, trip, current)
      and breaks_nothing_new(
        river,
        boat,
        :in_place_of(slot),
        without_ride(trip, ride),
        others_times(current, ride),
      )
  }
}

// The times of everyone else's stops.
spec fn others_times(current: Progress, ride: Ride) -> Progress {
  visits = current.visits
  if visits.size <= ride.pickup_at { return current }
  if visits.size <= ride.dropoff_at {
    return Progress { ..current, visits: visits.without(ride.pickup_at) }
  }

  Progress { ..current, visits: visits.without(ride.dropoff_at).without(ride.pickup_at) }
}

// The trip has yet to start, or some stop before the pickup has times and has yet to finish.
pub spec fn is_in_time(river: RiverId, trip: Trip, ride: Ride, now: Moment) -> Bool {
  now <= trip.starts or any visits: List<Visit> {
    has_times(river, trip, visits)
      and 0 < visits.size <= ride.pickup_at
      and now <= visits[visits.size - 1].leaves
  }
}

// Rules 3 and 4 of NOTES.md, for each limit that the promised times kept.
spec fn breaks_nothing_new(
  river: RiverId,
  boat: Boat,
  position: Position,
  trip: Trip,
  promised: Progress,
) -> Bool {
  any times: Progress {
    is_true_progress(river, trip, times)
      and promised.visits.size <= times.visits.size
      and every at, visit in promised.visits {
        closes = call_of(trip.stops[at]).window.latest
        if visit.begins <= closes { times.visits[at].begins <= closes }
      }
      and if promised.ending is :arrives(was_due) {
        times.ending is :arrives(ends)
          and if is_over_for_next(boat, position, was_due) {
            is_over_for_next(boat, position, ends)
          }
      }
  }
}
