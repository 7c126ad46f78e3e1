// What a lodge can rely on, from its guests' side. These follow from the claims on the exports, and
// the rules that they cite are in NOTES.md.
//
// Each promise is followed by the terms that it's the first to use. Its body just names the lemmas
// that prove it, if it needs any, and the file in lemmas/ that has them. That a schedule still
// makes sense after a change is shown in lemmas/valid_schedule.stet.

part lemmas/asking_again
part lemmas/other_parties
part lemmas/other_trips
part lemmas/past
part lemmas/room
part lemmas/valid_schedule

import ./planning/cancellation { Ride, can_take_out, is_ride_of, without_ride }
import ./planning/limits { Position, is_back, is_safe }
import ./planning/new_trip { can_start, empty_trip, has_no_start, is_best_start, trips_before }
import ./planning/obstacle { Refusal }
import ./planning/placement {
  Option, Request, as_placed, is_ahead, is_measured, is_sound, is_unbroken, is_workable, only_adds,
  with_opening,
}
import ./planning/schedule {
  Boat, Party, PartyId, Stop, Terms, Trip, are_separate_boats, are_separate_trips, are_valid_trips,
  has_party, is_aboard, is_paired, is_booked, is_ride, is_scheduled, is_valid_schedule,
}
import ./planning/search { is_best, is_hopeless, wins_over }
import ./planning/timetable {
  Leg, Progress, RiverId, Timetable, Visit, are_true_visits, baggage_aboard, call_of, guests_aboard,
  has_times, is_true_progress, is_true_timetable, leg_to, sail, begin_alike, same_start,
  time_runs_forward,
}
import ./rivertrips { after_cancelling, book, cancel_ride, find_options, only_inserts, request_of }

// ---- Asking for options ----

// Rules 1 and 2. Everyone who boards goes ashore once, and those who are in the boat always fit.
pub proof fn nobody_is_stranded_or_crowded(boats: [Boat], request: Request, terms: Terms?) {
  claim if find_options(boats, request, terms) returns answer {
    every option in answer.options {
      is_paired(option.trip.stops)
        and any boat in boats { boat.id == option.boat and has_room(boat, option.trip.stops) }
    }
  }

  // In lemmas/room.stet.
  offers_have_room(boats, request)
  if terms is some(given) { new_trips_have_room(boats, request, given) }
}

// Adds up the parties that are in the boat, where the code keeps a running total.
spec fn has_room(boat: Boat, stops: [Stop]) -> Bool {
  every made in 1..=stops.size {
    guests_riding(stops, made, made) <= boat.seats
      and baggage_riding(stops, made, made) <= boat.baggage_limit_kg
  }
}

spec fn guests_riding(stops: [Stop], made: Int, count: Int) -> Int {
  require 0 <= count <= made <= stops.size

  range_list(0, count)
    .sum(at => if is_aboard(stops, made, at) { Int(stops[at].party.guests) } else { 0 })
}

spec fn baggage_riding(stops: [Stop], made: Int, count: Int) -> Int {
  require 0 <= count <= made <= stops.size

  range_list(0, count)
    .sum(at => if is_aboard(stops, made, at) { Int(stops[at].party.baggage_kg) } else { 0 })
}

// Rule 3. A boat that has set off since sunrise is back before any later trip that's offered,
// whatever daylight the earlier trip was given. A new trip is also over before all of the later
// ones.
pub proof fn no_boat_is_in_two_places(boats: [Boat], request: Request, terms: Terms?) {
  claim if find_options(boats, request, terms) returns answer {
    every option in answer.options {
      any boat in boats {
        if option.new_trip is none {
          any slot, trip in boat.trips {
            trip.id == option.trip.id and are_over_before(request.river, boat.trips[..slot], trip)
          }
        } else {
          boat.id == option.boat and is_clear_of(request.river, boat.trips, option)
        }
      }
    }
  }

  // In lemmas/other_trips.stet.
  offers_have_their_boats(boats, request, terms)
}

// Each earlier trip that started since this one's sunrise has ended when this one starts.
spec fn are_over_before(river: RiverId, earlier: [Trip], trip: Trip) -> Bool {
  every other in earlier {
    if other.starts >= trip.daylight.earliest {
      any times: Timetable {
        is_true_timetable(river, other, times) and times.ends <= trip.starts
      }
    }
  }
}

// Each of these trips starts once the option's has ended, or else is over when that starts, unless
// it's from before that day.
spec fn is_clear_of(river: RiverId, trips: [Trip], option: Option) -> Bool {
  every other in trips {
    other.starts >= option.timetable.ends
      or max(other.starts, other.daylight.latest) < option.trip.daylight.earliest
      or any times: Timetable {
        is_true_timetable(river, other, times) and times.ends <= option.trip.starts
      }
  }
}

// Rule 7. A clerk who's told that a boat is ruled out is always told why.
pub proof fn every_boat_that_is_ruled_out_has_a_reason(
  boats: [Boat],
  request: Request,
  terms: Terms?,
) {
  claim if find_options(boats, request, terms) returns answer {
    every out in answer.ruled_out {
      not out.refusals.is_empty() and every refusal in out.refusals { gives_a_reason(refusal) }
    }
  }
}

spec fn gives_a_reason(refusal: Refusal) -> Bool {
  match refusal {
    :no_placement(misses) | :no_start(misses) => not misses.obstacles.is_empty()
    :already_broken(_) | :no_trips => true
  }
}

// Rule 10. A new trip comes only on the request's terms, and the crew has its notice counted from
// the request, and again from the booking.
pub proof fn the_crew_has_its_notice(
  boats: [Boat],
  request: Request,
  terms: Terms?,
  option: Option,
) {
  claim if option.new_trip is some(given)
      and find_options(boats, request, terms) returns answer
      and answer.options.has(option) {
    terms == given and option.trip.starts - request.now >= given.notice
  }

  claim if option.new_trip is some(given)
      and book(boats, option, request.river, request.now) succeeds {
    option.trip.starts - request.now >= given.notice
  }
}

// Rule 8. No option asks the crew to have done something else than they have done by now.
pub proof fn the_past_is_left_alone(boats: [Boat], request: Request, terms: Terms?) {
  claim if find_options(boats, request, terms) returns answer {
    every option in answer.options {
      if option.new_trip is none {
        any boat in boats {
          any trip in boat.trips {
            trip.id == option.trip.id and keeps_past(request, trip, option)
          }
        }
      } else {
        request.now <= option.trip.starts
          and every visit in option.timetable.visits { request.now <= visit.begins }
      }
    }
  }

  // In lemmas/past.stet.
  offers_keep_past(boats, request)
}

// The trip hasn't ended, and the option has each leg and each stop that it has begun.
spec fn keeps_past(request: Request, trip: Trip, option: Option) -> Bool {
  every current: Timetable {
    if is_true_timetable(request.river, trip, current) {
      request.now <= current.ends and every made in 0..=trip.stops.size {
        keeps_step(request.now, trip, current, option, made)
      }
    }
  }
}

// The leg after this many stops is the same if it has begun, and so is the stop at its end.
spec fn keeps_step(now: Moment, trip: Trip, current: Timetable, option: Option, made: Int) -> Bool {
  require 0 <= made <= trip.stops.size, trip.stops.size == current.visits.size

  visits = option.timetable.visits
  if not (made < visits.size and visits.size == option.trip.stops.size) { return false }

  leg = next_leg(trip, current.visits, made)
  (if leg.departs < now { next_leg(option.trip, visits, made) == leg })
    and if made < trip.stops.size and current.visits[made].begins < now {
      option.trip.stops[made] == trip.stops[made] and visits[made] == current.visits[made]
    }
}

spec fn next_leg(trip: Trip, visits: [Visit], made: Int) -> Leg {
  require 0 <= made <= visits.size <= trip.stops.size

  to = if made < trip.stops.size { call_of(trip.stops[made]).landing } else { trip.destination }
  leg_to(to, trip, visits, made)
}

// If a boat that's already there would take guests who'll be ready at the next five-minute mark, it
// also takes them if they were ready before now.
pub proof fn being_ready_sooner_loses_no_ride(
  boats: [Boat],
  request: Request,
  terms: Terms?,
  option: Option,
  ready: Moment,
) {
  spec mark = request.party.pickup.window.earliest
  spec sooner = Request { ..request, party: with_opening(request.party, ready) }

  require ready < request.now <= mark < request.now + 5m, mark.micros() % 300_000_000 == 0
  require option.timetable.visits.get(option.pickup_at) is some(visit)
    and visit.arrives < request.now

  claim if find_options(boats, request, terms) returns answer
      and answer.options.has(option)
      and find_options(boats, sooner, terms) returns sooner_answer {
    any other in sooner_answer.options { other.trip.id == option.trip.id }
  }

  // In lemmas/asking_again.stet.
  ready_guests_can_board(boats, request, option, ready)
}

// ---- Booking ----

// Rule 9. An option can be booked, so long as the schedule, the river and the time are the same.
pub proof fn an_offer_can_be_booked(
  boats: [Boat],
  request: Request,
  terms: Terms?,
  option: Option,
) {
  claim if find_options(boats, request, terms) returns answer and answer.options.has(option) {
    book(boats, option, request.river, request.now) succeeds
  }

  // In lemmas/asking_again.stet.
  stays_best_for_booking(boats, request, option)
}

// Then or later, whatever has become of the schedule and the river, an option is booked exactly
// when the party that asked for it would be offered it again. An existing trip's option doesn't
// depend on the terms, so if their id has been taken, it's asked for again without them.
pub proof fn booking_repeats_the_request(
  boats: [Boat],
  request: Request,
  terms: Terms?,
  option: Option,
  later_boats: [Boat],
  later: Request,
) {
  spec is_id_taken = terms is some(given) and is_scheduled(later_boats, given.id)
  spec later_terms = if option.new_trip is none and is_id_taken { none } else { terms }

  require later.party == request.party, later.now >= request.now

  claim if find_options(boats, request, terms) returns answer and answer.options.has(option) {
    (book(later_boats, option, later.river, later.now) succeeds)
      == (find_options(later_boats, later, later_terms) returns again and again.options.has(option))
  }

  // In lemmas/asking_again.stet.
  if any boat in boats {
    any slot in 0..boat.trips.size { is_best(request, boat, slot, option) }
  } {
    booking_asks_as_the_party_would(option, later_boats, later)
    a_trip_has_one_best_option(option, later_boats, later)
  }

  if terms is some(given) { a_boat_has_one_best_start(option, later_boats, later, given) }
}

// Rule 5. The trip that's booked has the times that its option showed, whenever it's timed on that
// river.
pub proof fn a_booking_keeps_its_times(boats: [Boat], option: Option, river: RiverId, now: Moment) {
  claim if book(boats, option, river, now) returns booked {
    any boat in booked { boat.trips.has(option.trip) }
      and sail(river, option.trip) returns times
      and times == option.timetable
  }
}

// Rule 6, for an option on an existing trip. The schedule that comes back makes sense, so the next
// request can be made of it. A trip that kept its limits still does, on the same river.
pub proof fn joining_a_trip_spoils_nothing(
  boats: [Boat],
  option: Option,
  river: RiverId,
  now: Moment,
) {
  claim if option.new_trip is none and book(boats, option, river, now) returns booked {
    is_valid_schedule(booked)
      and booked.size == boats.size
      and every at, boat in boats { runs_same_trips(river, boat, booked[at]) }
  }

  // In lemmas/other_trips.stet.
  if option.pickup_at < option.trip.stops.size {
    best_option_spoils_nothing(boats, request_of(option, river, now), option)
  }
}

// Each trip is in the place that it had, and still runs.
spec fn runs_same_trips(river: RiverId, before: Boat, after: Boat) -> Bool {
  before.trips.size == after.trips.size
    and every slot in 0..before.trips.size { still_runs(river, before, slot, after, slot) }
}

// The boat's trip number `slot` is now its number `new_slot`. If it kept its limits it still does,
// and if its boat was back in time for it, that still is.
spec fn still_runs(river: RiverId, before: Boat, slot: Int, after: Boat, new_slot: Int) -> Bool {
  trip = before.trips.get(slot) else return false
  later = after.trips.get(new_slot) else return false
  later.id == trip.id
    and (if is_unbroken(river, before, slot) { is_unbroken(river, after, new_slot) })
    and if is_back(river, before, :in_place_of(slot), trip) {
      is_back(river, after, :in_place_of(new_slot), later)
    }
}

// Rule 6, for a new trip. Every other trip is still on its boat, just as it was.
pub proof fn a_new_trip_spoils_nothing(boats: [Boat], option: Option, river: RiverId, now: Moment) {
  claim if option.new_trip is not none and book(boats, option, river, now) returns booked {
    is_valid_schedule(booked)
      and booked.size == boats.size
      and every at, boat in boats { runs_old_trips(river, boat, booked[at]) }
  }

  // In lemmas/other_trips.stet.
  if option.new_trip is some(terms) and option.pickup_at < option.trip.stops.size {
    best_start_spoils_nothing(boats, request_of(option, river, now), terms, option)
  }
}

// Each trip is just as it was, in its place or the one after, and still runs.
spec fn runs_old_trips(river: RiverId, before: Boat, after: Boat) -> Bool {
  every slot, trip in before.trips {
    (after.trips.get(slot) == trip and still_runs(river, before, slot, after, slot))
      or (after.trips.get(slot + 1) == trip and still_runs(river, before, slot, after, slot + 1))
  }
}

// ---- Cancelling ----

// Rule 1. The party is gone, so it can ask again, and everyone else is where they were.
pub proof fn only_that_party_is_cancelled(
  boats: [Boat],
  party: PartyId,
  river: RiverId,
  now: Moment,
) {
  claim if cancel_ride(boats, party, river, now) returns remaining {
    is_valid_schedule(remaining)
      and not is_booked(remaining, party)
      and keeps_others(party, boats, remaining)
  }

  // In lemmas/other_parties.stet.
  cancellations_keep_others(boats, party)
}

// Each trip is still on its boat with everyone else's stops, unless it was a round trip for just
// this party.
spec fn keeps_others(party: PartyId, before: [Boat], after: [Boat]) -> Bool {
  before.size == after.size and every at, boat in before {
    every trip in boat.trips {
      stops = stops_of_others(party, trip.stops)
      after[at].trips.has(Trip { ..trip, stops })
        or (has_party(trip.stops, party) and stops.is_empty() and trip.origin == trip.destination)
    }
  }
}

spec fn stops_of_others(party: PartyId, stops: [Stop]) -> [Stop] {
  stops.filter(stop => stop.party.id != party)
}

// Rule 8. A trip that has started is still on its boat, and has done just what it had done by now,
// even if it can't be finished.
pub proof fn cancelling_leaves_the_past_alone(
  boats: [Boat],
  party: PartyId,
  river: RiverId,
  now: Moment,
) {
  claim if cancel_ride(boats, party, river, now) returns remaining {
    remaining.size == boats.size
      and every at, boat in boats { has_same_past(river, now, boat, remaining[at]) }
  }

  // In lemmas/past.stet.
  cancellations_keep_past(boats, party, river, now)
}

spec fn has_same_past(river: RiverId, now: Moment, before: Boat, after: Boat) -> Bool {
  every trip in before.trips {
    if trip.starts < now {
      any other in after.trips { other == trip or are_alike_until(river, now, trip, other) }
    }
  }
}

spec fn are_alike_until(river: RiverId, now: Moment, a: Trip, b: Trip) -> Bool {
  a.id == b.id and has_done_no_more(river, now, a, b) and has_done_no_more(river, now, b, a)
}

// Each stop and each leg that `a` has begun by now is in `b` too, however far either of them gets.
spec fn has_done_no_more(river: RiverId, now: Moment, a: Trip, b: Trip) -> Bool {
  every visits: List<Visit> {
    if are_true_visits(river, a, visits) { shares_past(river, now, a, b, visits) }
  }
}

// The same, for the last of these visits of `a` and the leg after it.
spec fn shares_past(river: RiverId, now: Moment, a: Trip, b: Trip, visits: [Visit]) -> Bool {
  require visits.size <= a.stops.size

  made = visits.size
  if visits.last() is some(last) and last.begins >= now { return true }

  leg = next_leg(a, visits, made)
  are_true_visits(river, b, visits)
    and a.stops[..made] == b.stops[..made]
    and if leg.departs < now { next_leg(b, visits, made) == leg }
}

// Rules 2 to 4. A trip that kept its limits still does, and its boat is still back in time for it.
pub proof fn cancelling_spoils_nothing(boats: [Boat], party: PartyId, river: RiverId, now: Moment) {
  claim if cancel_ride(boats, party, river, now) returns remaining {
    remaining.size == boats.size
      and every at, boat in boats { is_no_worse_off(river, boat, remaining[at]) }
  }

  // In lemmas/other_trips.stet.
  cancellations_harm_no_trip(boats, party, river, now)
}

// It's the same boat. Each of its trips is one that it had, and is in no more trouble than it was.
spec fn is_no_worse_off(river: RiverId, before: Boat, after: Boat) -> Bool {
  lies_at = if after.trips.is_empty() { after.lies_at } else { before.lies_at }
  after == Boat { ..before, trips: after.trips, lies_at } and every slot in 0..after.trips.size {
    still_runs(river, before, slot, after, slot) or still_runs(river, before, slot + 1, after, slot)
  }
}

// Rule 4. Whoever would have been picked up or dropped off in time, and by sunset, still is,
// whatever else is wrong with their trip.
pub proof fn cancelling_breaks_no_window(
  boats: [Boat],
  party: PartyId,
  river: RiverId,
  now: Moment,
) {
  claim if cancel_ride(boats, party, river, now) returns remaining {
    remaining.size == boats.size
      and every at, boat in boats { still_serves_others(river, party, boat, remaining[at]) }
  }

  // In lemmas/other_parties.stet.
  cancellations_serve_others(boats, party, river, now)
}

spec fn still_serves_others(river: RiverId, party: PartyId, before: Boat, after: Boat) -> Bool {
  every trip in before.trips {
    every stop in trip.stops {
      if stop.party.id != party and is_served(river, trip, stop) {
        any other in after.trips { other.id == trip.id and is_served(river, other, stop) }
      }
    }
  }
}

// The trip begins this stop by the close of its window, and finishes it by sunset.
spec fn is_served(river: RiverId, trip: Trip, stop: Stop) -> Bool {
  any visits: List<Visit> {
    has_times(river, trip, visits) and any at, visit in visits {
      trip.stops[at] == stop and visit.begins <= call_of(stop).window.latest
    }
  }
}

// Rule 11. At any moment and whatever the terms' home is, each boat would leave from the same
// landing as it would have before the cancellation.
pub proof fn cancelling_moves_no_boat(
  boats: [Boat],
  party: PartyId,
  river: RiverId,
  now: Moment,
  terms: Terms,
  starts: Moment,
) {
  claim if cancel_ride(boats, party, river, now) returns remaining {
    remaining.size == boats.size and every at, boat in boats {
      empty_trip(terms, remaining[at], starts).origin == empty_trip(terms, boat, starts).origin
    }
  }
}
