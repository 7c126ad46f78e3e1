// Decides whether a boat can make a trip: its seats, its baggage, the windows and its other trips.

import ./obstacle { Lateness, Obstacle }
import ./schedule { Boat, Stop, Trip }
import ./timetable {
  Load, RiverId, Timetable, Visit, baggage_aboard, call_of, guests_aboard, is_in_daylight,
  is_true_timetable, sail,
}

// Where a trip goes among its boat's, which are numbered from 0. An existing trip goes in place of
// itself. A new one goes ahead of a trip, or of the number that would come after the last.
pub type Position = in_place_of(Size) | ahead_of(Size)

fn Position.earlier_trips(self) -> Size {
  match self {
    :in_place_of(slot) | :ahead_of(slot) => slot
  }
}

fn Position.next_slot(self) -> Int {
  match self {
    :in_place_of(slot) => slot + 1
    :ahead_of(slot) => slot
  }
}

// Times the trip, or fails with the first limit that it breaks.
pub fn check_trip(river: RiverId, boat: Boat, position: Position, trip: Trip) -> Timetable
    fails Obstacle {
  claim if succeeds { is_safe(river, boat, position, trip, result) }
  claim every other: Timetable {
    if is_safe(river, boat, position, trip, other) { succeeds and result == other }
  }

  // The load comes first, so that the river isn't asked about a placement that's overloaded.
  check_load(boat, trip.stops)
  timetable = sail(river, trip)
  check_windows(trip.stops, timetable)
  if missed_next_trip(boat, position, timetable.ends) is some(obstacle) { fail obstacle }

  timetable
}

// A trip's times mean nothing if the boat won't be there to start it. The lodge is trusted to put
// right an earlier day's trouble overnight. An earlier trip is timed even if it's overloaded.
pub fn check_boat_is_back(river: RiverId, boat: Boat, position: Position, trip: Trip)
    fails Obstacle {
  require position.earlier_trips() <= boat.trips.size
  claim succeeds == is_back(river, boat, position, trip)

  count = position.earlier_trips()
  for at, earlier in boat.trips[..count] {
    // One day's trips needn't share a sunset, so only a sunrise tells that a night has gone by.
    if max(earlier.starts, earlier.daylight.latest) < trip.daylight.earliest { continue }

    timetable = sail(river, earlier) catch _ { fail :held_up(earlier.id) }
    due_back = if at + 1 < count { boat.trips[at + 1].starts } else { trip.starts }
    if timetable.ends > due_back { fail :held_up(earlier.id) }
  }
}

fn check_load(boat: Boat, stops: [Stop]) fails Obstacle {
  claim succeeds == is_within_capacity(boat, stops)

  var load = Load { guests: 0, baggage_kg: 0 }, most_guests = 0, most_kg = 0
  for stop in stops {
    load = load.after(stop)
    most_guests = max(most_guests, load.guests)
    most_kg = max(most_kg, load.baggage_kg)
  }

  if most_guests > boat.seats { fail :seats(most_guests - boat.seats) }
  if most_kg > boat.baggage_limit_kg { fail :baggage(most_kg - boat.baggage_limit_kg) }
}

fn check_windows(stops: [Stop], timetable: Timetable) fails Obstacle {
  require stops.size == timetable.visits.size
  claim succeeds
    == every at, stop in stops { timetable.visits[at].begins <= call_of(stop).window.latest }

  for at, stop in stops {
    if missed_window(stop, timetable.visits[at]) is some(obstacle) { fail obstacle }
  }
}

// The obstacle, if the stop begins after its window has closed.
pub fn missed_window(stop: Stop, visit: Visit) -> Obstacle? {
  by = visit.begins - stop.call().window.latest
  if by > 0s {
    :late(Lateness { party: stop.party.id, action: stop.action, by })
  } else {
    none
  }
}

// The obstacle, if a trip that ends at this moment overruns the start of the boat's next one.
pub fn missed_next_trip(boat: Boat, position: Position, ends: Moment) -> Obstacle? {
  next = try boat.trips.get(position.next_slot())
  if ends > next.starts { :next_trip(ends - next.starts) } else { none }
}

// The rest says what it is to keep the limits, for the claims.

// Rules 2 to 5 of NOTES.md.
pub spec fn is_safe(
  river: RiverId,
  boat: Boat,
  position: Position,
  trip: Trip,
  timetable: Timetable,
) -> Bool {
  is_true_timetable(river, trip, timetable)
    and is_within_capacity(boat, trip.stops)
    and is_in_daylight(trip, timetable)
    and keeps_windows(trip.stops, timetable)
    and is_over_for_next(boat, position, timetable.ends)
}

pub spec fn is_over_for_next(boat: Boat, position: Position, ends: Moment) -> Bool {
  next_slot = match position {
    :in_place_of(slot) => slot + 1
    :ahead_of(slot) => Int(slot)
  }

  if boat.trips.get(next_slot) is some(next) { ends <= next.starts } else { true }
}

// The rest of rule 3: each of the day's earlier trips is made in daylight, and in time for the
// next. A trip is of that day if it starts, or its sun sets, once this one's sun has risen.
pub spec fn is_back(river: RiverId, boat: Boat, position: Position, trip: Trip) -> Bool {
  require slot_of(position) <= boat.trips.size

  slot = slot_of(position)
  sunrise = trip.daylight.earliest
  every earlier in 0..slot {
    if sunrise <= boat.trips[earlier].starts or sunrise <= boat.trips[earlier].daylight.latest {
      ends_by(
        river,
        boat.trips[earlier],
        if earlier == slot - 1 { trip.starts } else { boat.trips[earlier + 1].starts },
      )
    }
  }
}

spec fn slot_of(position: Position) -> Int {
  match position {
    :in_place_of(slot) | :ahead_of(slot) => slot
  }
}

spec fn ends_by(river: RiverId, trip: Trip, deadline: Moment) -> Bool {
  any timetable: Timetable {
    is_true_timetable(river, trip, timetable)
      and is_in_daylight(trip, timetable)
      and timetable.ends <= deadline
  }
}

spec fn is_within_capacity(boat: Boat, stops: [Stop]) -> Bool {
  every at in 0..stops.size {
    guests_aboard(stops[..at + 1]) <= boat.seats
      and baggage_aboard(stops[..at + 1]) <= boat.baggage_limit_kg
  }
}

spec fn keeps_windows(stops: [Stop], timetable: Timetable) -> Bool {
  stops.size == timetable.visits.size and every at, stop in stops {
    call_of(stop).window.earliest <= timetable.visits[at].begins <= call_of(stop).window.latest
  }
}
