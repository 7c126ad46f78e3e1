// Lemmas that those who are in the boat always fit, once a party is put in or taken out.

part of proved

proof fn offers_have_room(boats: [Boat], request: Request) {
  claim every option: Option {
    every boat in boats {
      every slot in 0..boat.trips.size {
        if is_valid_schedule(boats)
            and not is_booked(boats, request.party.id)
            and is_best(request, boat, slot, option) {
          is_paired(option.trip.stops) and has_room(boat, option.trip.stops)
        }
      }
    }
  } by {
    trip = boat.trips[slot]
    safe_option_has_room(
      request.river,
      boat,
      :in_place_of(slot),
      as_placed(request, trip, option),
      trip,
      option,
    )
  }
}

proof fn new_trips_have_room(boats: [Boat], request: Request, terms: Terms) {
  claim every option: Option {
    every boat in boats {
      if is_best_start(request, terms, boat, option) {
        is_paired(option.trip.stops) and has_room(boat, option.trip.stops)
      }
    }
  } by {
    starts = option.trip.starts
    empty = empty_trip(terms, boat, starts)
    safe_option_has_room(
      request.river,
      boat,
      :ahead_of(trips_before(boat, starts)),
      request.party,
      empty,
      option,
    )
  }
}

proof fn safe_option_has_room(
  river: RiverId,
  boat: Boat,
  position: Position,
  party: Party,
  before: Trip,
  option: Option,
) {
  require only_adds(party, before, option),
    is_safe(river, boat, position, option.trip, option.timetable)
  require is_paired(before.stops), not has_party(before.stops, party.id)
  claim is_paired(option.trip.stops) and has_room(boat, option.trip.stops)

  stops = option.trip.stops
  stays_paired(party, before, option)
  prove every made in 1..=stops.size {
    guests_riding(stops, made, made) == guests_aboard(stops[..made])
      and baggage_riding(stops, made, made) == baggage_aboard(stops[..made])
  } by {
    total_is_who_is_aboard(stops, made)
  }
}

proof fn total_is_who_is_aboard(stops: [Stop], made: Int) {
  require is_paired(stops), 0 <= made <= stops.size
  claim guests_riding(stops, made, made) == guests_aboard(stops[..made])
  claim baggage_riding(stops, made, made) == baggage_aboard(stops[..made])
  decreases made

  if made > 0 {
    total_is_who_is_aboard(stops, made - 1)
    last = stops[made - 1]
    if last.action is :pickup {
      prove every at in 0..made - 1 { is_aboard(stops, made, at) == is_aboard(stops, made - 1, at) }
      prove guests_riding(stops, made, made - 1) == guests_riding(stops, made - 1, made - 1)
      prove baggage_riding(stops, made, made - 1) == baggage_riding(stops, made - 1, made - 1)
    } else if stops.find_where(stop => stop.party.id == last.party.id) is some(boarded) {
      prove boarded < made - 1
        and stops[boarded].party == last.party
        and is_aboard(stops, made - 1, boarded)
      prove every at in 0..made - 1 {
        is_aboard(stops, made, at) == (at != boarded and is_aboard(stops, made - 1, at))
      }

      prove guests_riding(stops, made, made - 1)
        == guests_riding(stops, made - 1, made - 1) - last.party.guests
      prove baggage_riding(stops, made, made - 1)
        == baggage_riding(stops, made - 1, made - 1) - last.party.baggage_kg
    }
  }
}

proof fn load_is_no_greater(party: PartyId, trip: Trip, ride: Ride, at: Int) {
  require is_paired(trip.stops), is_ride_of(party, trip.stops, ride), 0 <= at < trip.stops.size - 2

  spec before = trip.stops[..index_with(ride, at) + 1]
  spec after = without_ride(trip, ride).stops[..at + 1]

  claim guests_aboard(after) <= guests_aboard(before)
  claim baggage_aboard(after) <= baggage_aboard(before)

  prove is_ride(trip.stops[ride.pickup_at], trip.stops[ride.dropoff_at])
  if at < ride.pickup_at {
    prove after == before
  } else if at + 1 < ride.dropoff_at {
    prove after == before.without(ride.pickup_at)
  } else {
    prove after == before.without(ride.dropoff_at).without(ride.pickup_at)
  }
}
