// Lemmas for the promises that cancelling leaves everyone else on their trip, and in time.

part of proved

proof fn cancellations_keep_others(boats: [Boat], party: PartyId) {
  claim every ride: Ride {
    every at, boat in boats {
      every slot, trip in boat.trips {
        if is_valid_schedule(boats) and is_ride_of(party, trip.stops, ride) {
          remaining = boats.with_item_at(at, after_cancelling(boat, slot, ride))
          is_valid_schedule(remaining)
            and not is_booked(remaining, party)
            and keeps_others(party, boats, remaining)
        }
      }
    }
  } by {
    stays_valid_without_ride(boats, at, slot, party, ride)
    others_stay(boats, at, slot, party, ride)
  }
}

proof fn others_stay(boats: [Boat], at: Int, slot: Int, party: PartyId, ride: Ride) {
  require 0 <= at < boats.size, 0 <= slot < boats[at].trips.size
  require is_valid_schedule(boats), is_ride_of(party, boats[at].trips[slot].stops, ride)
  claim keeps_others(party, boats, boats.with_item_at(at, after_cancelling(boats[at], slot, ride)))

  just_others_are_left(party, boats[at].trips[slot], ride)
  prove every i, boat in boats {
    every j, trip in boat.trips {
      if i != at or j != slot { stops_of_others(party, trip.stops) == trip.stops }
    }
  } by {
    prove not has_party(trip.stops, party)
  }
}

proof fn just_others_are_left(party: PartyId, trip: Trip, ride: Ride) {
  require is_ride_of(party, trip.stops, ride)
  claim without_ride(trip, ride).stops == stops_of_others(party, trip.stops)

  boarded = trip.stops.without(ride.dropoff_at)
  prove stops_of_others(party, boarded) == stops_of_others(party, trip.stops)
  prove stops_of_others(party, boarded.without(ride.pickup_at)) == stops_of_others(party, boarded)
}

proof fn cancellations_serve_others(boats: [Boat], party: PartyId, river: RiverId, now: Moment) {
  claim every ride: Ride {
    every boat in boats {
      every slot, trip in boat.trips {
        if is_ride_of(party, trip.stops, ride) and can_take_out(river, boat, slot, ride, now) {
          still_serves_others(river, party, boat, after_cancelling(boat, slot, ride))
        }
      }
    }
  } by {
    taking_out_serves_others(river, boat, slot, party, ride, now)
  }
}

proof fn taking_out_serves_others(
  river: RiverId,
  boat: Boat,
  slot: Int,
  party: PartyId,
  ride: Ride,
  now: Moment,
) {
  require 0 <= slot < boat.trips.size, is_ride_of(party, boat.trips[slot].stops, ride)
  require can_take_out(river, boat, slot, ride, now)
  claim still_serves_others(river, party, boat, after_cancelling(boat, slot, ride))

  trip = boat.trips[slot]
  rest = without_ride(trip, ride)
  prove every visits: List<Visit> {
    every at, visit in visits {
      if has_times(river, trip, visits)
          and trip.stops[at].party.id != party
          and visit.begins <= call_of(trip.stops[at]).window.latest {
        is_served(river, rest, trip.stops[at])
      }
    }
  } by {
    prove rest.stops[index_without(ride.pickup_at, ride.dropoff_at, at)] == trip.stops[at]
  }
}
