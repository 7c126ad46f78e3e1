// Lemmas for the promises that nothing changes what a boat has already done.

part of proved

proof fn offers_keep_past(boats: [Boat], request: Request) {
  claim every option: Option {
    every boat in boats {
      every slot in 0..boat.trips.size {
        if is_best(request, boat, slot, option) {
          boat.trips[slot].id == option.trip.id and keeps_past(request, boat.trips[slot], option)
        }
      }
    }
  } by {
    best_option_keeps_past(request, boat, slot, option)
  }
}

proof fn best_option_keeps_past(request: Request, boat: Boat, slot: Int, option: Option) {
  require is_best(request, boat, slot, option)
  claim keeps_past(request, boat.trips[slot], option)

  trip = boat.trips[slot]
  prove every current: Timetable {
    every made in 0..=trip.stops.size {
      if is_true_timetable(request.river, trip, current) {
        request.now <= current.ends and keeps_step(request.now, trip, current, option, made)
      }
    }
  } by {
    step_is_kept(request, trip, current, option, made)
  }
}

proof fn step_is_kept(request: Request, trip: Trip, current: Timetable, option: Option, made: Int) {
  require is_true_timetable(request.river, trip, current), 0 <= made <= trip.stops.size
  require is_true_timetable(request.river, option.trip, option.timetable)
  require only_adds(as_placed(request, trip, option), trip, option), is_ahead(request, trip, option)
  claim request.now <= current.ends and keeps_step(request.now, trip, current, option, made)

  at = option.pickup_at
  same_start(request.river, trip, current.visits, option.trip, option.timetable.visits, at)
  prove request.now <= if at < trip.stops.size { current.visits[at].begins } else { current.ends }
  if at < trip.stops.size {
    time_runs_forward(request.river, trip, current.visits, at, trip.stops.size - 1)
  }

  if made > at {
    time_runs_forward(request.river, trip, current.visits, at, made - 1)
  }

  if made < at {
    same_start(request.river, trip, current.visits, option.trip, option.timetable.visits, made)
  }
}

proof fn cancellations_keep_past(boats: [Boat], party: PartyId, river: RiverId, now: Moment) {
  claim every ride: Ride {
    every boat in boats {
      every slot, trip in boat.trips {
        if is_ride_of(party, trip.stops, ride) and can_take_out(river, boat, slot, ride, now) {
          has_same_past(river, now, boat, after_cancelling(boat, slot, ride))
        }
      }
    }
  } by {
    taking_out_keeps_past(river, boat, slot, ride, now)
  }
}

proof fn taking_out_keeps_past(river: RiverId, boat: Boat, slot: Int, ride: Ride, now: Moment) {
  require 0 <= slot < boat.trips.size, ride.dropoff_at < boat.trips[slot].stops.size
  require can_take_out(river, boat, slot, ride, now)
  claim has_same_past(river, now, boat, after_cancelling(boat, slot, ride))

  trip = boat.trips[slot]
  rest = without_ride(trip, ride)
  prove every shared: List<Visit> {
    if are_true_visits(river, trip, shared)
        and 0 < shared.size <= ride.pickup_at
        and now <= shared[shared.size - 1].leaves {
      are_alike_until(river, now, trip, rest)
    }
  } by {
    past_is_in_same_start(river, now, trip, rest, shared)

    // Nor has the trip that's left done anything new.
    past_is_in_same_start(river, now, rest, trip, shared)
  }
}

// Two trips begin with the same stops, and the last of those isn't over yet.
proof fn past_is_in_same_start(river: RiverId, now: Moment, a: Trip, b: Trip, shared: [Visit]) {
  require are_true_visits(river, a, shared), begin_alike(a, b, shared.size)
  require shared.size > 0, now <= shared[shared.size - 1].leaves
  claim has_done_no_more(river, now, a, b)

  prove every visits: List<Visit> {
    if are_true_visits(river, a, visits) { shares_past(river, now, a, b, visits) }
  } by {
    if visits.size >= shared.size { same_start(river, a, shared, a, visits, shared.size) }
    if visits.size > shared.size {
      time_runs_forward(river, a, visits, shared.size - 1, visits.size - 1)
    }
  }
}
