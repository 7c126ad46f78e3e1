// Lemmas for the promises that a boat's trips don't get in each other's way, and that booking or
// cancelling leaves each of them running.

part of proved

proof fn offers_have_their_boats(boats: [Boat], request: Request, terms: Terms?) {
  claim every option: Option {
    every boat in boats {
      every slot in 0..boat.trips.size {
        if is_valid_schedule(boats) and is_best(request, boat, slot, option) {
          boat.trips[slot].id == option.trip.id
            and are_over_before(request.river, boat.trips[..slot], boat.trips[slot])
        }
      }
    }
  } by {
    best_option_has_its_boat(request, boat, slot, option)
  }

  claim every option: Option {
    every boat in boats {
      if terms is some(given)
          and is_valid_schedule(boats)
          and is_best_start(request, given, boat, option) {
        boat.id == option.boat and is_clear_of(request.river, boat.trips, option)
      }
    }
  }
}

proof fn best_option_has_its_boat(request: Request, boat: Boat, slot: Int, option: Option) {
  require is_best(request, boat, slot, option), are_valid_trips(boat.trips)
  claim are_over_before(request.river, boat.trips[..slot], boat.trips[slot])

  prove every i in 0..=slot { boat.trips[i].starts <= boat.trips[slot].starts }
}
