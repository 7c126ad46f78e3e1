// Fits a party's pickup and drop-off into a lodge's boat trips, or into a new one, and takes them
// out again. The caller keeps the schedule, and provides the port River.

import ./planning/cancellation {
  Ride, can_take_out, find_ride, is_in_time, is_ride_of, take_out, without_ride,
}
import ./planning/new_trip {
  best_new_trip, has_no_start, is_best_start, is_for_new_trip, slot_for, trips_before,
}
import ./planning/obstacle { Refusal }
import ./planning/placement { Option, Request, is_no_worse, with_opening }
import ./planning/schedule {
  Boat, BoatId, LandingId, Mistake, PartyId, Terms, Trip, check_request, check_schedule, is_booked,
  is_scheduled, is_taken, is_valid_schedule,
}
import ./planning/search { best_option, is_best, is_for_trip, is_hopeless }
import ./planning/timetable { River, RiverId, progress_of }

// So what `progress_of` claims about its questions to the river holds for the whole library.
claim never uses River except [progress_of]

// A boat that has no option. It has a refusal for each of its trips, and then one for the new trip
// if the request has terms. If that makes none, it has one that says that it has no trips.
pub data RuledOut { boat: BoatId, refusals: List<Refusal> }

// The options are least disruptive first. Of those that tie, existing trips come before new ones,
// and then the schedule's order decides.
pub data Answer { options: List<Option>, ruled_out: List<RuledOut> }

// Offers the best option of each trip that can take the party, and with terms, each boat's best new
// trip. It says why the other boats have none.
export fn find_options(boats: [Boat], request: Request, terms: Terms? = none) -> Answer
    fails Mistake {
  claim succeeds == is_valid_request(boats, request, terms)

  claim if succeeds {
    every option in result.options {
      any boat in boats { is_best_on(request, terms, boat, option) }
    }
  }

  claim if succeeds {
    every i in 1..result.options.size { may_precede(result.options[i - 1], result.options[i]) }
  }

  // Each trip that can take the party makes an offer, and so does each boat that can make a new
  // trip. No boat goes unmentioned.
  claim if succeeds {
    every boat in boats { has_best_of(result.options, request, boat, boat.trips.size) }
  }

  claim if succeeds {
    every boat in boats { has_best_start(result.options, request, terms, boat) }
  }

  claim if succeeds {
    every boat in boats { is_mentioned(result, request, terms, boat) }
  }

  // A boat is ruled out only if no trip, existing or new, can take the party, and each has a
  // reason.
  claim if succeeds {
    every out in result.ruled_out {
      any boat in boats { rules_out(out, request, terms, boat) }
    }
  }

  check_request(boats, request.party.id)
  if terms is some(given) and is_taken(boats, given.id) { fail :trip_id_taken(given.id) }

  var options = List<Option>(), ruled_out = List<RuledOut>()
  for done, boat in boats {
    // Each option is its trip's best.
    invariant every option in options {
      any other in boats { is_best_on(request, terms, other, option) }
    }

    // Each trip so far has made its offer if it has one.
    invariant every i in 0..done { has_best_of(options, request, boats[i], boats[i].trips.size) }

    // So has each of those boats' new trips.
    invariant every i in 0..done { has_best_start(options, request, terms, boats[i]) }

    // Each boat so far has an option or is ruled out.
    invariant every i in 0..done {
      is_mentioned(Answer { options, ruled_out }, request, terms, boats[i])
    }

    // No boat is ruled out wrongly.
    invariant every out in ruled_out {
      any other in boats { rules_out(out, request, terms, other) }
    }

    options.append(options_on(request, terms, boat)) catch out { ruled_out.push(out) }
  }

  options.sort_with((a, b) => a.rank() < b.rank())
  Answer { options, ruled_out }
}

// One boat's options: its trips' in order, and then its new trip's.
fn options_on(request: Request, terms: Terms?, boat: Boat) -> List<Option> fails RuledOut {
  claim if succeeds {
    not result.is_empty()
      and every option in result { is_best_on(request, terms, boat, option) }
      and has_best_of(result, request, boat, boat.trips.size)
      and has_best_start(result, request, terms, boat)
  }

  claim if fails out { rules_out(out, request, terms, boat) }

  if boat.trips.is_empty() and terms is none {
    fail RuledOut { boat: boat.id, refusals: [:no_trips] }
  }

  var options = List<Option>(), refusals = List<Refusal>()
  for slot in 0..boat.trips.size {
    invariant options.size + refusals.size == slot

    // Each trip so far has offered its best option, or else is rightly refused.
    invariant every option in options { is_best_on(request, terms, boat, option) }
    invariant has_best_of(options, request, boat, slot)
    invariant if options.is_empty() {
      every at, refusal in refusals { refuses(refusal, request, boat, at) }
    }

    options.push(best_option(request, boat, slot)) catch refusal { refusals.push(refusal) }
  }

  if terms is some(given) {
    options.push(best_new_trip(request, given, boat)) catch refusal { refusals.push(refusal) }
  }

  if options.is_empty() { fail RuledOut { boat: boat.id, refusals } }
  options
}

// The first Moment that there is.
const long_ago = Moment.from_ms(-576_460_752_303_424)

// Returns the schedule with the option in it. The option is worked out afresh and has to come out
// the same, since another party may have taken the seats, or the boat may have left.
export fn book(boats: [Boat], option: Option, river: RiverId, now: Moment) -> List<Boat>
    fails Mistake {
  claim if succeeds and option.new_trip is none {
    option.pickup_at < option.trip.stops.size and any at, boat in boats {
      any slot in 0..boat.trips.size {
        is_best(request_of(option, river, now), boat, slot, option)
          and result == boats.with_item_at(at, Boat {
            ..boat,
            trips: boat.trips.with_item_at(slot, option.trip),
          })
      }
    }
  }

  claim if succeeds and option.new_trip is some(terms) {
    option.pickup_at < option.trip.stops.size
      and result.size == boats.size
      and any at, boat in boats {
        is_best_start(request_of(option, river, now), terms, boat, option)
          and only_inserts(option.trip, boat, result[at])
          and result == boats.with_item_at(at, result[at])
      }
  }

  // It refuses nothing that would be offered now.
  claim succeeds
    == (option.pickup_at < option.trip.stops.size
      and is_on_offer(boats, request_of(option, river, now), option))

  pickup = option.trip.stops.get(option.pickup_at) else fail :stale_option

  // The trip's other placements have to be tried as they were for the request, and a moved window
  // would make some of them wait. Any opening that's past gives the same options.
  party = if option.is_window_moved { pickup.party.ready_at(long_ago) } else { pickup.party }
  request = Request { river, party, now }
  check_request(boats, request.party.id)
  if option.new_trip is some(terms) and is_taken(boats, terms.id) { fail :stale_option }

  at = boats.find_where(boat => boat.id == option.boat) else fail :stale_option
  slot = slot_of(option, boats[at]) else fail :stale_option
  fresh = {
    if option.new_trip is some(terms) {
      best_new_trip(request, terms, boats[at])
    } else {
      best_option(request, boats[at], slot)
    }
  } catch _ {
    fail :stale_option
  }

  if fresh != option { fail :stale_option }

  var booked = copy boats
  if option.new_trip is none {
    booked[at].trips[slot] = option.trip
  } else {
    booked[at].trips.insert(slot, option.trip)
  }

  booked
}

// The number that the option's trip would have among the boat's, or none if it has been taken away.
fn slot_of(option: Option, boat: Boat) -> Size? {
  if option.new_trip is not none { return slot_for(boat, option.trip.starts) }
  boat.trips.find_where(trip => trip.id == option.trip.id)
}

// Returns the schedule without the party's two stops. A trip that's left with none goes too, unless
// it takes the boat somewhere else. If that was the boat's only trip, the boat records where it
// lies.
export fn cancel_ride(boats: [Boat], party: PartyId, river: RiverId, now: Moment) -> List<Boat>
    fails Mistake {
  claim if succeeds {
    is_valid_schedule(boats) and any at, boat in boats {
      any slot, trip in boat.trips {
        any ride: Ride {
          is_ride_of(party, trip.stops, ride)
            and can_take_out(river, boat, slot, ride, now)
            and result == boats.with_item_at(at, after_cancelling(boat, slot, ride))
        }
      }
    }
  }

  // A schedule that makes sense is refused for one of three reasons, and the reason is true.
  claim if fails mistake {
    if is_valid_schedule(boats) { is_true_reason(boats, party, river, now, mistake) }
  }

  _ = check_schedule(boats)

  for at, boat in boats {
    for slot, trip in boat.trips {
      ride = find_ride(trip.stops, party) else continue
      rest = take_out(river, boat, slot, ride, now)

      var remaining = copy boats
      if rest.stops.is_empty() and rest.origin == rest.destination {
        _ = remaining[at].trips.remove(slot)
        if remaining[at].trips.is_empty() { remaining[at].lies_at = trip.origin }
      } else {
        remaining[at].trips[slot] = rest
      }

      return remaining
    }
  }

  fail :not_booked(party)
}

// The rest says what the exports promise, for the claims.

pub spec fn after_cancelling(boat: Boat, slot: Int, ride: Ride) -> Boat {
  require 0 <= slot < boat.trips.size, ride.dropoff_at < boat.trips[slot].stops.size

  trip = boat.trips[slot]
  if trip.stops.size == 2 and trip.origin == trip.destination {
    lies_at: LandingId? = if boat.trips.size == 1 { trip.origin } else { boat.lies_at }
    return Boat { ..boat, trips: boat.trips.without(slot), lies_at }
  }

  Boat { ..boat, trips: boat.trips.with_item_at(slot, without_ride(trip, ride)) }
}

spec fn is_true_reason(
  boats: [Boat],
  party: PartyId,
  river: RiverId,
  now: Moment,
  mistake: Mistake,
) -> Bool {
  if mistake is :not_booked(_) { return not is_booked(boats, party) }

  any boat in boats {
    any slot, trip in boat.trips {
      any ride: Ride {
        is_ride_of(party, trip.stops, ride)
          and if is_in_time(river, trip, ride, now) {
            mistake is :spoils_trip(_) and not can_take_out(river, boat, slot, ride, now)
          } else {
            mistake is :too_late(_)
          }
      }
    }
  }
}

pub spec fn request_of(option: Option, river: RiverId, now: Moment) -> Request {
  require option.pickup_at < option.trip.stops.size

  party = option.trip.stops[option.pickup_at].party
  Request {
    river,
    party: if option.is_window_moved { with_opening(party, long_ago) } else { party },
    now,
  }
}

// The boat has the new trip in its place, and is otherwise the same.
pub spec fn only_inserts(trip: Trip, before: Boat, after: Boat) -> Bool {
  slot = trips_before(before, trip.starts)
  slot < after.trips.size
    and after.trips[slot] == trip
    and after.trips.without(slot) == before.trips
    and Boat { ..after, trips: before.trips } == before
}

spec fn is_valid_request(boats: [Boat], request: Request, terms: Terms?) -> Bool {
  is_valid_schedule(boats)
    and not is_booked(boats, request.party.id)
    and if terms is some(given) { not is_scheduled(boats, given.id) }
}

spec fn is_on_offer(boats: [Boat], request: Request, option: Option) -> Bool {
  is_valid_request(boats, request, option.new_trip)
    and any boat in boats { is_best_on(request, option.new_trip, boat, option) }
}

spec fn is_best_on(request: Request, terms: Terms?, boat: Boat, option: Option) -> Bool {
  any slot in 0..boat.trips.size { is_best(request, boat, slot, option) }
    or (terms is some(given) and is_best_start(request, given, boat, option))
}

// The order of options that NOTES.md defines.
spec fn may_precede(first: Option, second: Option) -> Bool {
  a = first.disruption
  b = second.disruption
  is_tie = a.total == b.total and a.guest_delay == b.guest_delay and a.ride_time == b.ride_time
  if is_tie and (first.new_trip is none) != (second.new_trip is none) {
    return first.new_trip is none
  }

  a <= b and is_no_worse(a, b)
}

spec fn is_mentioned(answer: Answer, request: Request, terms: Terms?, boat: Boat) -> Bool {
  any option in answer.options { option.boat == boat.id }
    or any out in answer.ruled_out { rules_out(out, request, terms, boat) }
}

spec fn has_best_of(options: [Option], request: Request, boat: Boat, trip_count: Int) -> Bool {
  require trip_count <= boat.trips.size

  every slot in 0..trip_count {
    is_hopeless(request, boat, slot)
      or any option in options { is_best(request, boat, slot, option) }
  }
}

spec fn has_best_start(options: [Option], request: Request, terms: Terms?, boat: Boat) -> Bool {
  given = terms else return true
  has_no_start(request, given, boat)
    or any option in options { is_best_start(request, given, boat, option) }
}

// It names this boat, and rightly refuses each of its trips and then any new one.
spec fn rules_out(out: RuledOut, request: Request, terms: Terms?, boat: Boat) -> Bool {
  if out.boat != boat.id { return false }
  if boat.trips.is_empty() and terms is none { return out.refusals == [:no_trips] }

  out.refusals.size == boat.trips.size + (if terms is none { 0 } else { 1 })
    and every slot in 0..boat.trips.size { refuses(out.refusals[slot], request, boat, slot) }
    and if terms is some(given) {
      has_no_start(request, given, boat) and is_for_new_trip(out.refusals[boat.trips.size], given)
    }
}

spec fn refuses(refusal: Refusal, request: Request, boat: Boat, slot: Int) -> Bool {
  require 0 <= slot < boat.trips.size

  is_hopeless(request, boat, slot) and is_for_trip(refusal, boat.trips[slot])
}
