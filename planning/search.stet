// Tries every placement of a party in one trip.

import ./limits { check_boat_is_back, check_trip }
import ./obstacle { Obstacle, note }
import ./placement { Option, Request, is_sound, place }
import ./schedule { Boat, Party, Trip, TripId }
import ./timetable { Timetable, is_true_timetable }

// Why a trip can't take the party.
pub data Refusal {
  trip: TripId,
  // The trip breaks a limit even without the new party, and `obstacles` says which.
  is_already_broken: Bool = false,
  // Each placement stops at the first limit that it breaks. These are the nearest misses of those.
  obstacles: List<Obstacle>,
}

pub fn best_option(request: Request, boat: Boat, slot: Size) -> Option fails Refusal {
  require slot < boat.trips.size
  claim if succeeds { is_sound(request, boat, slot, result) }
  claim if fails refusal {
    refusal.trip == boat.trips[slot].id and not refusal.obstacles.is_empty()
  }

  // If any placement passes, there's an option, and no placement that passes is less disruptive.
  claim if open_trip(request, boat, slot) returns current {
    every dropoff_at in 1..current.visits.size + 2 {
      every pickup_at in 0..dropoff_at {
        if place(request, boat, slot, current, pickup_at, dropoff_at) returns other {
          succeeds and result.disruption <= other.disruption
        }
      }
    }
  }

  current = open_trip(request, boat, slot)

  // One miss says nothing about the next placement, since a later leg may be a faster one.
  var best: Option? = none, obstacles = List<Obstacle>()
  for dropoff_at in 1..current.visits.size + 2 {
    // `best` is as good as every placement with an earlier drop-off.
    invariant every d in 1..dropoff_at {
      every p in 0..d {
        if place(request, boat, slot, current, p, d) returns other { is_as_good(best, other) }
      }
    }

    for pickup_at in 0..dropoff_at {
      invariant every d in 1..dropoff_at {
        every p in 0..d {
          if place(request, boat, slot, current, p, d) returns other { is_as_good(best, other) }
        }
      }

      // It's also as good as those with this drop-off and an earlier pickup.
      invariant every p in 0..pickup_at {
        if place(request, boat, slot, current, p, dropoff_at) returns other {
          is_as_good(best, other)
        }
      }

      option = place(request, boat, slot, current, pickup_at, dropoff_at) catch obstacle {
        note(edit obstacles, obstacle)
        continue
      }

      if best is some(leader) and leader.disruption <= option.disruption { continue }
      best = option
    }
  }

  best else fail Refusal { trip: boat.trips[slot].id, obstacles }
}

// Returns the trip's timetable as it stands, unless no placement is worth trying.
pub fn open_trip(request: Request, boat: Boat, slot: Size) -> Timetable fails Refusal {
  require slot < boat.trips.size
  claim if succeeds { is_true_timetable(request.river, boat.trips[slot], result) }

  // These two come first, so that a season's other days cost no questions to the river.
  trip = boat.trips[slot]
  if trip.daylight.latest < request.now { fail Refusal { trip: trip.id, obstacles: [:passed] } }
  if is_at_other_time(request.party, trip) {
    fail Refusal { trip: trip.id, obstacles: [:other_time] }
  }

  {
    check_boat_is_back(request.river, boat, slot)
    check_trip(request.river, boat, slot, trip)
  } catch obstacle {
    fail Refusal { trip: trip.id, is_already_broken: true, obstacles: [obstacle] }
  }
}

fn is_at_other_time(party: Party, trip: Trip) -> Bool {
  [party.pickup.window, party.dropoff.window].any(window => {
    window.latest < trip.starts or window.earliest > trip.daylight.latest
  })
}

spec fn is_as_good(best: Option?, other: Option) -> Bool {
  best is some(leader) and leader.disruption <= other.disruption
}
