// Lemmas for the promises that a boat's trips don't get in each other's way, and that booking or
// cancelling leaves each of them running.

part of proved

proof fn offers_have_their_boats(boats: [Boat], request: Request, terms: Terms?) {
  claim every option: Option {
    every boat in boats {
      every slot in 0..boat.trips.size {
        if is_valid_schedule(boats) and is_best(request, boat, slot, option) {
          boat.trips[slot].id == option.trip.id
            and are_over_before(request.river, boat.trips[..slot], boat.trips[slot])
        }
      }
    }
  }

  claim every option: Option {
    every boat in boats {
      if terms is some(given)
          and is_valid_schedule(boats)
          and is_best_start(request, given, boat, option) {
        boat.id == option.boat and is_clear_of(request.river, boat.trips, option)
      }
    }
  }
}

proof fn best_option_spoils_nothing(boats: [Boat], request: Request, option: Option) {
  claim every at, boat in boats {
    every slot in 0..boat.trips.size {
      if is_valid_schedule(boats)
          and not is_booked(boats, request.party.id)
          and is_best(request, boat, slot, option) {
        booked = boats.with_item_at(at, with_trip(boat, slot, option.trip))
        is_valid_schedule(booked)
          and every i, other in boats { runs_same_trips(request.river, other, booked[i]) }
      }
    }
  } by {
    stays_valid(boats, at, slot, as_placed(request, boat.trips[slot], option), option)
    other_trips_are_unharmed(request, boat, slot, option)
  }
}

proof fn other_trips_are_unharmed(request: Request, boat: Boat, slot: Int, option: Option) {
  require is_sound(request, boat, slot, option)
  claim runs_same_trips(request.river, boat, with_trip(boat, slot, option.trip))
}

proof fn best_start_spoils_nothing(boats: [Boat], request: Request, terms: Terms, option: Option) {
  claim every after: Boat {
    every at, boat in boats {
      if is_valid_schedule(boats)
          and not is_booked(boats, request.party.id)
          and not is_scheduled(boats, terms.id)
          and is_best_start(request, terms, boat, option)
          and only_inserts(option.trip, boat, after) {
        booked = boats.with_item_at(at, after)
        is_valid_schedule(booked)
          and every i, other in boats { runs_old_trips(request.river, other, booked[i]) }
      }
    }
  } by {
    stays_valid_with_new_trip(boats, at, request, terms, option, after)
    new_trip_harms_no_other(request, terms, boat, option, after)
  }
}

proof fn new_trip_harms_no_other(
  request: Request,
  terms: Terms,
  boat: Boat,
  option: Option,
  after: Boat,
) {
  require can_start(request, terms, boat, option), only_inserts(option.trip, boat, after)
  claim runs_old_trips(request.river, boat, after)

  slot = trips_before(boat, option.trip.starts)

  // The trip just before it has a new deadline. Either it was checked against that, or its sun set
  // before this one's rose.
  prove every current: Timetable {
    every i in 0..slot {
      if is_safe(request.river, boat, :in_place_of(i), boat.trips[i], current) {
        is_safe(request.river, after, :in_place_of(i), after.trips[i], current)
      }
    }
  } by {
    has_one_end(request.river, boat.trips[i], current)
  }
}

proof fn has_one_end(river: RiverId, trip: Trip, times: Timetable) {
  require is_true_timetable(river, trip, times)
  claim every other: Timetable {
    if is_true_timetable(river, trip, other) { other.ends == times.ends }
  } by {
    same_start(river, trip, times.visits, trip, other.visits, trip.stops.size)
  }
}

proof fn cancellations_harm_no_trip(boats: [Boat], party: PartyId, river: RiverId, now: Moment) {
  claim every ride: Ride {
    every boat in boats {
      every slot, trip in boat.trips {
        if is_valid_schedule(boats)
            and is_ride_of(party, trip.stops, ride)
            and can_take_out(river, boat, slot, ride, now) {
          is_no_worse_off(river, boat, after_cancelling(boat, slot, ride))
        }
      }
    }
  } by {
    // A trip that goes altogether only gives the one before it more time.
    if trip.stops.size > 2 or trip.origin != trip.destination {
      taking_out_harms_no_trip(river, boat, slot, party, ride, now)
    }
  }
}

proof fn taking_out_harms_no_trip(
  river: RiverId,
  boat: Boat,
  slot: Int,
  party: PartyId,
  ride: Ride,
  now: Moment,
) {
  require 0 <= slot < boat.trips.size, is_paired(boat.trips[slot].stops)
  require is_ride_of(party, boat.trips[slot].stops, ride),
    can_take_out(river, boat, slot, ride, now)
  claim is_no_worse_off(river, boat, with_trip(boat, slot, without_ride(boat.trips[slot], ride)))

  trip = boat.trips[slot]
  rest = without_ride(trip, ride)
  after = with_trip(boat, slot, rest)
  prove every at in 0..rest.stops.size {
    rest.stops[at] == trip.stops[index_with(ride, at)]
      and guests_aboard(rest.stops[..at + 1])
        <= guests_aboard(trip.stops[..index_with(ride, at) + 1])
      and baggage_aboard(rest.stops[..at + 1])
        <= baggage_aboard(trip.stops[..index_with(ride, at) + 1])
  } by {
    load_is_no_greater(party, trip, ride, at)
  }

  prove every current: Timetable {
    every times: Progress {
      if is_safe(river, boat, :in_place_of(slot), trip, current)
          and is_true_progress(river, rest, times)
          and times.ending is :arrives(ends) {
        is_safe(river, after, :in_place_of(slot), rest, Timetable { visits: times.visits, ends })
      }
    }
  } by {
    prove has_times(river, trip, current.visits)
  }

  prove if is_unbroken(river, boat, slot) { is_unbroken(river, after, slot) }
}
