// Tries every placement of a party in one trip.

import ./limits { check_boat_is_back, check_trip, is_back, is_safe }
import ./obstacle { Breach, Misses, Obstacle, Refusal, note }
import ./placement {
  Option, Request, is_measured, is_no_worse, is_sound, is_true_disruption, is_workable, place,
}
import ./schedule { Boat, Party, Trip, TripId }
import ./timetable { Timetable, is_true_timetable }

pub fn best_option(request: Request, boat: Boat, slot: Size) -> Option fails Refusal {
  require slot < boat.trips.size
  claim if succeeds { is_best(request, boat, slot, result) }
  claim if fails { is_hopeless(request, boat, slot) }

  // So a trip has at most one best option, which is what lets `book` work it out again.
  claim every other: Option {
    if is_best(request, boat, slot, other) { succeeds and result == other }
  }

  claim if fails refusal { is_for_trip(refusal, boat.trips[slot]) }

  current = open_trip(request, boat, slot)

  // One miss says nothing about the next placement, since a later leg may be a faster one.
  var best: Option? = none, obstacles = List<Obstacle>()
  for dropoff_at in 1..current.visits.size + 2 {
    invariant is_best_so_far(request, boat, slot, current, best, 0, dropoff_at)

    for pickup_at in 0..dropoff_at {
      invariant is_best_so_far(request, boat, slot, current, best, pickup_at, dropoff_at)

      option = place(request, boat, slot, current, pickup_at, dropoff_at) catch obstacle {
        note(edit obstacles, obstacle)
        continue
      }

      if best is some(leader) and leader.disruption <= option.disruption { continue }
      best = option
    }
  }

  best else fail :no_placement(Misses { trip: boat.trips[slot].id, obstacles })
}

// Returns the trip's timetable as it stands, unless no placement is worth trying.
pub fn open_trip(request: Request, boat: Boat, slot: Size) -> Timetable fails Refusal {
  require slot < boat.trips.size
  claim if succeeds {
    is_safe(request.river, boat, :in_place_of(slot), boat.trips[slot], result)
      and is_back(request.river, boat, :in_place_of(slot), boat.trips[slot])
  }

  claim if succeeds {
    every other: Timetable {
      if is_true_timetable(request.river, boat.trips[slot], other) { other == result }
    }
  }

  // The shortcuts lose nothing.
  claim if fails { is_hopeless(request, boat, slot) }

  // These two come first, so that a season's other days cost no questions to the river.
  trip = boat.trips[slot]
  if trip.daylight.latest < request.now {
    fail :no_placement(Misses { trip: trip.id, obstacles: [:passed] })
  }

  if is_at_other_time(request.party, trip) {
    fail :no_placement(Misses { trip: trip.id, obstacles: [:other_time] })
  }

  {
    check_boat_is_back(request.river, boat, :in_place_of(slot), trip)
    check_trip(request.river, boat, :in_place_of(slot), trip)
  } catch obstacle {
    fail :already_broken(Breach { trip: trip.id, obstacle })
  }
}

fn is_at_other_time(party: Party, trip: Trip) -> Bool {
  [party.pickup.window, party.dropoff.window].any(window => {
    window.latest < trip.starts or window.earliest > trip.daylight.latest
  })
}

// Rule 7 of NOTES.md: the option keeps the rules, and no other that keeps them is less disruptive.
pub spec fn is_best(request: Request, boat: Boat, slot: Int, option: Option) -> Bool {
  opaque

  claim if result { is_sound(request, boat, slot, option) }

  is_workable(request, boat, slot, option)
    and is_measured(request.river, boat.trips[slot], option)
    and every other: Option {
      if is_workable(request, boat, slot, other)
          and is_measured(request.river, boat.trips[slot], other) {
        wins_over(option, other)
      }
    }
}

// Of a trip's options that tie, the one with the earliest drop-off wins, and then the earliest
// pickup.
pub spec fn wins_over(option: Option, other: Option) -> Bool {
  is_no_worse(option.disruption, other.disruption)
    and if option.disruption == other.disruption {
      option == other or is_before(option, other.pickup_at, other.dropoff_at)
    }
}

spec fn is_before(option: Option, pickup_at: Int, dropoff_at: Int) -> Bool {
  option.dropoff_at < dropoff_at
    or (option.dropoff_at == dropoff_at and option.pickup_at < pickup_at)
}

// The refusal names this existing trip, and at least one obstacle.
pub spec fn is_for_trip(refusal: Refusal, trip: Trip) -> Bool {
  match refusal {
    :no_placement(misses) => misses.trip == trip.id and not misses.obstacles.is_empty()
    :already_broken(breach) => breach.trip == trip.id
    :no_start(_) | :no_trips => false
  }
}

// No option at all keeps the rules on this trip.
pub spec fn is_hopeless(request: Request, boat: Boat, slot: Int) -> Bool {
  opaque

  every other: Option { not is_workable(request, boat, slot, other) }
}

// `best` is workable, and as good as every option that the search meets before these two places.
spec fn is_best_so_far(
  request: Request,
  boat: Boat,
  slot: Int,
  current: Timetable,
  best: Option?,
  pickup_at: Int,
  dropoff_at: Int,
) -> Bool {
  require 0 <= slot < boat.trips.size

  stops = boat.trips[slot].stops
  if best is some(leader)
      and not (is_workable(request, boat, slot, leader)
        and is_before(leader, pickup_at, dropoff_at)
        and is_true_disruption(stops, current, leader)) {
    return false
  }

  every other: Option {
    if is_workable(request, boat, slot, other) and is_before(other, pickup_at, dropoff_at) {
      best is some(leader)
        and if is_true_disruption(stops, current, other) { wins_over(leader, other) }
    }
  }
}
