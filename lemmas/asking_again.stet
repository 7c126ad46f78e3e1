// Lemmas for the promises that compare two requests for one party. Booking is such a second
// request. Most say that it makes no difference how long a pickup window has been open.

part of proved

proof fn ready_guests_can_board(boats: [Boat], request: Request, option: Option, ready: Moment) {
  spec mark = request.party.pickup.window.earliest
  spec sooner = Request { ..request, party: with_opening(request.party, ready) }

  require ready < request.now <= mark < request.now + 5m, mark.micros() % 300_000_000 == 0
  require option.timetable.visits.get(option.pickup_at) is some(visit)
    and visit.arrives < request.now

  claim every boat in boats {
    every slot in 0..boat.trips.size {
      if is_best(request, boat, slot, option) { not is_hopeless(sooner, boat, slot) }
    }
  } by {
    prove is_workable(sooner, boat, slot, Option { ..option, is_window_moved: true })
  }
}

proof fn stays_best_for_booking(boats: [Boat], request: Request, option: Option) {
  claim every boat in boats {
    every slot in 0..boat.trips.size {
      if is_best(request, boat, slot, option) {
        is_best(request_of(option, request.river, request.now), boat, slot, option)
      }
    }
  } by {
    if option.is_window_moved {
      best_for_either(request, request_of(option, request.river, request.now), boat, slot, option)
    }
  }
}

proof fn booking_asks_as_the_party_would(option: Option, boats: [Boat], later: Request) {
  require option.pickup_at < option.trip.stops.size

  spec repeated = request_of(option, later.river, later.now)

  require if option.is_window_moved {
    are_both_ready(later, repeated) and are_both_ready(repeated, later)
  } else {
    later == repeated
  }

  claim every boat in boats {
    every slot in 0..boat.trips.size {
      is_best(later, boat, slot, option) == is_best(repeated, boat, slot, option)
    }
  } by {
    // It takes the same lemma in each direction.
    if option.is_window_moved and is_best(later, boat, slot, option) {
      best_for_either(later, repeated, boat, slot, option)
    }

    if option.is_window_moved and is_best(repeated, boat, slot, option) {
      best_for_either(repeated, later, boat, slot, option)
    }
  }
}

// So if this is a trip's best option, it's the one that the trip offers.
proof fn a_trip_has_one_best_option(option: Option, boats: [Boat], request: Request) {
  claim every boat in boats {
    every slot in 0..boat.trips.size {
      if is_best(request, boat, slot, option) {
        not is_hopeless(request, boat, slot) and every other: Option {
          if is_best(request, boat, slot, other) { other == option }
        }
      }
    }
  }
}

proof fn a_boat_has_one_best_start(option: Option, boats: [Boat], request: Request, terms: Terms) {
  claim every boat in boats {
    if is_best_start(request, terms, boat, option) {
      not has_no_start(request, terms, boat) and every other: Option {
        if is_best_start(request, terms, boat, other) { other == option }
      }
    }
  }
}

// The two requests are the same, but for how long the party's pickup window has been open.
spec fn are_both_ready(a: Request, b: Request) -> Bool {
  opens = b.party.pickup.window.earliest
  b == Request { ..a, party: with_opening(a.party, opens) }
    and a.party.pickup.window.earliest < a.now
    and opens < a.now
}

// The same placement, as it would be offered to this party.
spec fn made_out_to(party: Party, option: Option) -> Option {
  if option.is_window_moved or not (option.pickup_at < option.dropoff_at < option.trip.stops.size) {
    return option
  }

  stops = option.trip.stops
    .with_item_at(option.pickup_at, Stop { party, action: :pickup })
    .with_item_at(option.dropoff_at, Stop { party, action: :dropoff })
  Option { ..option, trip: Trip { ..option.trip, stops } }
}

proof fn best_for_either(a: Request, b: Request, boat: Boat, slot: Int, option: Option) {
  require are_both_ready(a, b), option.is_window_moved, is_best(a, boat, slot, option)
  claim is_best(b, boat, slot, option)

  // The option works for b too, and each of its rivals there is one that it beat for a.
  workable_for_either(a, b, boat, slot, option)
  prove every other: Option {
    if is_workable(b, boat, slot, other) and is_measured(b.river, boat.trips[slot], other) {
      wins_over(option, other)
    }
  } by {
    workable_for_either(b, a, boat, slot, other)
    prove is_measured(a.river, boat.trips[slot], made_out_to(a.party, other))
  }
}

proof fn workable_for_either(a: Request, b: Request, boat: Boat, slot: Int, option: Option) {
  require are_both_ready(a, b), is_workable(a, boat, slot, option)
  claim is_workable(b, boat, slot, made_out_to(b.party, option))

  if not option.is_window_moved {
    twin = made_out_to(b.party, option)
    stops = option.trip.stops
    prove only_adds(b.party, boat.trips[slot], twin)
    prove every made in 0..=stops.size {
      guests_aboard(twin.trip.stops[..made]) == guests_aboard(stops[..made])
        and baggage_aboard(twin.trip.stops[..made]) == baggage_aboard(stops[..made])
    }

    prove is_true_timetable(b.river, twin.trip, option.timetable)
    prove is_sound(b, boat, slot, twin)
  }
}
