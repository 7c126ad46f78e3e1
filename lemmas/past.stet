// Lemmas for the promises that nothing changes what a boat has already done.

part of proved

proof fn offers_keep_past(boats: [Boat], request: Request) {
  claim every option: Option {
    every boat in boats {
      every slot in 0..boat.trips.size {
        if is_best(request, boat, slot, option) {
          boat.trips[slot].id == option.trip.id and keeps_past(request, boat.trips[slot], option)
        }
      }
    }
  } by {
    best_option_keeps_past(request, boat, slot, option)
  }
}

proof fn best_option_keeps_past(request: Request, boat: Boat, slot: Int, option: Option) {
  require is_best(request, boat, slot, option)
  claim keeps_past(request, boat.trips[slot], option)

  trip = boat.trips[slot]
  prove every current: Timetable {
    every made in 0..=trip.stops.size {
      if is_true_timetable(request.river, trip, current) {
        request.now <= current.ends and keeps_step(request.now, trip, current, option, made)
      }
    }
  } by {
    step_is_kept(request, trip, current, option, made)
  }
}

proof fn step_is_kept(request: Request, trip: Trip, current: Timetable, option: Option, made: Int) {
  require is_true_timetable(request.river, trip, current), 0 <= made <= trip.stops.size
  require is_true_timetable(request.river, option.trip, option.timetable)
  require only_adds(as_placed(request, trip, option), trip, option), is_ahead(request, trip, option)
  claim request.now <= current.ends and keeps_step(request.now, trip, current, option, made)

  at = option.pickup_at
  same_start(request.river, trip, current.visits, option.trip, option.timetable.visits, at)
  prove request.now <= if at < trip.stops.size { current.visits[at].begins } else { current.ends }
  if at < trip.stops.size {
    time_runs_forward(request.river, trip, current.visits, at, trip.stops.size - 1)
  }

  if made > at {
    time_runs_forward(request.river, trip, current.visits, at, made - 1)
  }

  if made < at {
    same_start(request.river, trip, current.visits, option.trip, option.timetable.visits, made)
  }
}
