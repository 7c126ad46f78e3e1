// Tries every start for a new trip on one boat.

import ./limits { check_boat_is_back, check_trip }
import ./obstacle { Obstacle, note }
import ./placement { Disruption, Option, Request }
import ./schedule { Boat, LandingId, Stop, Terms, Trip }
import ./search { Refusal }

// A new trip starts on a multiple of this.
const start_mark = 5m

pub fn best_new_trip(request: Request, terms: Terms, boat: Boat) -> Option fails Refusal {
  earliest = max(terms.daylight.earliest, request.now + terms.notice)
  latest = min(terms.daylight.latest, request.party.pickup.window.latest)
  first_mark = earliest.micros().ceil_div(start_mark.micros())
  last_mark = latest.micros().floor_div(start_mark.micros())
  if first_mark > last_mark {
    fail Refusal { trip: terms.id, is_new_trip: true, obstacles: [:no_start_left] }
  }

  // One miss says nothing about the next start, since a later leg may be a faster one.
  var best: Option? = none, obstacles = List<Obstacle>()
  for mark in first_mark..last_mark + 1 {
    starts = Moment.epoch() + start_mark * mark
    option = start_at(request, terms, boat, starts) catch obstacle {
      note(edit obstacles, obstacle)
      continue
    }

    if best is some(leader) and leader.disruption <= option.disruption { continue }
    best = option
  }

  best else fail Refusal { trip: terms.id, is_new_trip: true, obstacles }
}

fn start_at(request: Request, terms: Terms, boat: Boat, starts: Moment) -> Option fails Obstacle {
  slot = slot_for(boat, starts)
  berth = berth_before(boat, slot) else terms.home
  party = request.party
  trip = Trip {
    id: terms.id,
    origin: berth,
    destination: berth,
    starts,
    daylight: terms.daylight,
    stops: [Stop { party, action: :pickup }, Stop { party, action: :dropoff }],
  }

  check_boat_is_back(request.river, boat, slot, trip)
  timetable = check_trip(request.river, boat, slot, trip)

  extra_time = timetable.ends - starts
  ride_time = timetable.visits[1].begins - timetable.visits[0].begins
  Option {
    boat: boat.id,
    trip,
    new_trip: terms,
    pickup_at: 0,
    dropoff_at: 1,
    is_window_moved: false,
    timetable,
    disruption: Disruption {
      total: extra_time + terms.charge,
      guest_delay: 0s,
      ride_time,
      extra_time,
    },
  }
}

// How many of the boat's trips go before a new one that starts at this moment.
pub fn slot_for(boat: Boat, starts: Moment) -> Size {
  boat.trips.find_where(trip => trip.starts > starts) else boat.trips.size
}

// Where the boat lies once it has made `slot` trips, or none if it has no trips to tell by.
fn berth_before(boat: Boat, slot: Size) -> LandingId? {
  boat.trips.get(slot - 1)?.destination else boat.trips.get(slot)?.origin
}
