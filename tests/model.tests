// A plain model of the library, which the other files here compare it with. It's written from
// SPEC.md, README.md and the rules in NOTES.md, and uses only the library's types.

import /rivertrips { RuledOut }
import /planning/obstacle { Breach, Lateness, Misses, Obstacle, Reach, Refusal }
import /planning/placement { Disruption, Option, Request }
import /planning/samples { between, clock, dropoff, pickup }
import /planning/schedule { Boat, BoatId, Call, Mistake, Party, PartyId, Stop, Terms, Trip, TripId }
import /planning/timetable { Leg, Load, RiverId }
import ./wild_river { wild_time }

// ---- A trip and its limits: rules 2 to 5 ----

// What someone on the bank would see the boat do.
pub type Event = sets_off(Leg) | begins(Stop) | ends

// `broken` has each limit that the run breaks, up to where the boat could go no further.
pub data Run {
  arrives: List<Moment> = [],
  begins: List<Moment> = [],
  // Just for the stops that are finished by sunset.
  leaves: List<Moment> = [],
  ends: Moment? = none,
  broken: List<Obstacle> = [],
  events: List<(Moment, Event)> = [],
}

pub fn Run.done_by(self, now: Moment) -> List<(Moment, Event)> {
  @events.filter(((time, _)) => time < now)
}

fn load_after(made: [Stop]) -> Load {
  aboard = made.filter(stop => made.count(other => other.party.id == stop.party.id) == 1)
  Load {
    guests: aboard.sum(stop => Int(stop.party.guests)),
    baggage_kg: aboard.sum(stop => Int(stop.party.baggage_kg)),
  }
}

pub fn call_at(stop: Stop) -> Call {
  if stop.action == :pickup { stop.party.pickup } else { stop.party.dropoff }
}

pub fn run(river: RiverId, boat: Boat, slot: Int, stops: [Stop]) -> Run {
  trip = boat.trips[slot]
  var out = Run {}, time = trip.starts, here = trip.origin
  for made in 0..=stops.size {
    load = load_after(stops[..made])
    if load.guests > boat.seats { out.broken.push(:seats(load.guests - boat.seats)) }
    if load.baggage_kg > boat.baggage_limit_kg {
      out.broken.push(:baggage(load.baggage_kg - boat.baggage_limit_kg))
    }
  }

  if time < trip.daylight.earliest {
    out.broken.push(:before_sunrise)
    return out
  }

  if time > trip.daylight.latest {
    out.broken.push(:after_sunset)
    return out
  }

  calls = stops.map(call_at)
  for made in 0..=stops.size {
    to = calls.get(made)?.landing else trip.destination
    if to != here {
      leg = Leg { from: here, to, departs: time, load: load_after(stops[..made]) }
      out.events.push((time, :sets_off(leg)))
      takes = wild_time(river, leg) else {
        out.broken.push(:impassable(Reach { from: here, to }))
        return out
      }

      time += takes
      here = to
    }

    if calls.get(made) is some(call) {
      out.arrives.push(time)
      if time < call.window.earliest { time = call.window.earliest }
      by = time - call.window.latest
      if by > 0s {
        out.broken.push(:late(Lateness {
          party: stops[made].party.id,
          action: stops[made].action,
          by,
        }))
      }

      out.begins.push(time)
      out.events.push((time, :begins(stops[made])))
      time += call.takes
      if time <= trip.daylight.latest { out.leaves.push(time) }
    }

    if time > trip.daylight.latest {
      out.broken.push(:after_sunset)
      return out
    }
  }

  out.ends = time
  out.events.push((time, :ends))
  if boat.trips.get(slot + 1) is some(next) and time > next.starts {
    out.broken.push(:next_trip(time - next.starts))
  }

  out
}

// The one limit that a run is blamed for, of all that it breaks.
fn first_limit(broken: [Obstacle]) -> Obstacle {
  first = broken.min_by(obstacle => match obstacle {
    :seats(over) => (0, -over)
    :baggage(over) => (1, -over)
    :before_sunrise | :after_sunset | :impassable(_) => (2, 0)
    :late(_) => (3, 0)
    :next_trip(_) => (4, 0)
    :held_up(_) | :passed | :other_time | :no_start_left => panic("no run breaks these")
  })

  first else panic("the run broke a limit")
}

// ---- The ways to take a party: rules 1, 8 and 10 ----

pub data Offer {
  boat: BoatId,
  trip: Trip,
  is_new: Bool,
  begins: List<Moment>,
  disruption: Disruption,
}

// Every way that a trip could take the party, and the limit that stops each of the other ways.
data Ways {
  offers: List<Offer> = [],
  misses: List<Obstacle> = [],
  already_broken: Obstacle? = none,
}

// The library has no calendar, and has to tell the days apart by their daylight.
pub fn day_of(moment: Moment) -> Int { (moment - clock(0)) / 24h }

// The party as it's written down, if it's picked up just before stop `at` of the run `before`.
fn written_down(request: Request, trip: Trip, before: Run, at: Int) -> Party {
  var riders = request.party
  window = riders.pickup.window
  if at < trip.stops.size
      and call_at(trip.stops[at]).landing == riders.pickup.landing
      and before.arrives[at] < request.now <= before.begins[at]
      and window.earliest < request.now <= window.latest {
    var mark = clock(0)
    while mark < request.now { mark += 5m }
    riders.pickup.window = between(min(mark, window.latest), window.latest)
  }

  riders
}

// Tries each placement in an existing trip. None may change what the boat has done by now.
fn ways(request: Request, boat: Boat, slot: Int) -> Ways {
  trip = boat.trips[slot]
  for earlier in 0..slot {
    is_same_day = day_of(boat.trips[earlier].starts) == day_of(trip.starts)
    back = run(request.river, boat, earlier, boat.trips[earlier].stops).ends
    if is_same_day and not (back is some(time) and time <= boat.trips[earlier + 1].starts) {
      return Ways { already_broken: :held_up(boat.trips[earlier].id) }
    }
  }

  before = run(request.river, boat, slot, trip.stops)
  if not before.broken.is_empty() { return Ways { already_broken: first_limit(before.broken) } }

  var found = Ways {}
  for last in 0..=trip.stops.size {
    for first in 0..=last {
      riders = written_down(request, trip, before, first)
      var stops = copy trip.stops[..first]
      stops.push(pickup(riders))
      stops.extend(trip.stops[first..last])
      stops.push(dropoff(riders))
      stops.extend(trip.stops[last..])
      after = run(request.river, boat, slot, stops)
      if after.done_by(request.now) != before.done_by(request.now) {
        found.misses.push(:passed)
        continue
      }

      if not after.broken.is_empty() {
        found.misses.push(first_limit(after.broken))
        continue
      }

      var guest_delay = 0s
      for at, stop in trip.stops {
        begins = after.begins[stops.find(stop) else panic("every stop is kept")]
        if begins > before.begins[at] {
          guest_delay += (begins - before.begins[at]) * stop.party.guests
        }
      }

      extra_time = (after.ends else panic("it ended")) - (before.ends else panic("it ended"))
      ride_time = after.begins[last + 1] - after.begins[first]
      disruption = Disruption {
        total: guest_delay + extra_time,
        guest_delay,
        ride_time,
        extra_time,
      }

      found.offers.push(Offer {
        boat: boat.id,
        trip: Trip { ..trip, stops },
        is_new: false,
        begins: after.begins,
        disruption,
      })
    }
  }

  found
}

// The boat with a new trip in its place, and where that is.
pub fn with_new_trip(boat: Boat, trip: Trip) -> (Boat, Int) {
  earlier = boat.trips.filter(other => other.starts <= trip.starts)
  later = boat.trips.filter(other => other.starts > trip.starts)
  (Boat { ..boat, trips: earlier + [trip] + later }, earlier.size)
}

// Tries each five-minute mark that gives the crew its notice.
fn new_ways(request: Request, terms: Terms, boat: Boat) -> Ways {
  var found = Ways {}
  midnight = clock(24 * day_of(terms.daylight.earliest))
  marks = List.filled_by(2 * 24 * 12, n => midnight + n * 5m).filter(mark => {
    terms.daylight.earliest <= mark <= terms.daylight.latest
      and request.now + terms.notice <= mark <= request.party.pickup.window.latest
  })

  if marks.is_empty() { found.misses.push(:no_start_left) }

  stops: List<Stop> = [pickup(request.party), dropoff(request.party)]
  for starts in marks {
    var lies_at = boat.trips.first()?.origin else boat.lies_at else terms.home
    for other in boat.trips {
      if other.starts <= starts { lies_at = other.destination }
    }

    trip = Trip {
      id: terms.id,
      origin: lies_at,
      destination: lies_at,
      starts,
      daylight: terms.daylight,
      stops,
    }

    (planned, slot) = with_new_trip(boat, trip)
    if still_out(request.river, planned, slot) is some(id) {
      found.misses.push_unique(:held_up(id))
      continue
    }

    times = run(request.river, planned, slot, stops)
    if not times.broken.is_empty() {
      found.misses.push_unique(first_limit(times.broken))
      continue
    }

    length = (times.ends else panic("it ended")) - starts
    disruption = Disruption {
      total: length + terms.charge,
      guest_delay: 0s,
      ride_time: times.begins[1] - times.begins[0],
      extra_time: length,
    }

    found.offers.push(Offer { boat: boat.id, trip, is_new: true, begins: times.begins, disruption })
  }

  found
}

// The first trip that the boat isn't back from in time. A new trip's daylight may span two dates,
// so here the calendar can't tell which trips are of its day.
fn still_out(river: RiverId, boat: Boat, slot: Int) -> TripId? {
  sunrise = boat.trips[slot].daylight.earliest
  for at, trip in boat.trips[..slot] {
    if sunrise > trip.starts and sunrise > trip.daylight.latest { continue }
    back = run(river, boat, at, trip.stops).ends else return trip.id
    if back > boat.trips[at + 1].starts { return trip.id }
  }

  none
}

// ---- The answer, and booking: rules 6 and 7 ----

// Only the wording of a refusal depends on this. Whether there's an offer is left to `ways`.
fn refusal_of(request: Request, trip: Trip, found: Ways) -> Refusal {
  boards = request.party.pickup.window
  lands = request.party.dropoff.window
  if request.now > trip.daylight.latest {
    return :no_placement(Misses { trip: trip.id, obstacles: [:passed] })
  }

  if min(boards.latest, lands.latest) < trip.starts
      or max(boards.earliest, lands.earliest) > trip.daylight.latest {
    return :no_placement(Misses { trip: trip.id, obstacles: [:other_time] })
  }

  if found.already_broken is some(obstacle) {
    return :already_broken(Breach { trip: trip.id, obstacle })
  }

  :no_placement(Misses { trip: trip.id, obstacles: found.nearest_misses() })
}

fn Ways.nearest_misses(self) -> List<Obstacle> {
  var nearest = List<Obstacle>()
  for miss in @misses {
    if not @misses.any(other => is_nearer(other, miss)) { nearest.push_unique(miss) }
  }

  nearest
}

fn is_nearer(a: Obstacle, b: Obstacle) -> Bool {
  match (a, b) {
    (:seats(x), :seats(y)) | (:baggage(x), :baggage(y)) => x < y
    (:next_trip(x), :next_trip(y)) => x < y
    (:late(x), :late(y)) => x.party == y.party and x.action == y.action and x.by < y.by
    else => false
  }
}

fn rank(offer: Offer) -> (Duration, Duration, Duration, Bool) {
  (offer.disruption.total, offer.disruption.guest_delay, offer.disruption.ride_time, offer.is_new)
}

pub data Expected { offers: List<Offer> = [], ruled_out: List<RuledOut> = [] }

// Each trip's best offer and each boat's best new trip, or else why the boat has none.
pub fn expected_answer(boats: [Boat], request: Request, terms: Terms?) -> Expected {
  var expected = Expected {}
  for boat in boats {
    var all_ways = List<Ways>(), refusals = List<Refusal>()
    for slot, trip in boat.trips {
      found = ways(request, boat, slot)
      refusals.push(refusal_of(request, trip, found))
      all_ways.push(found)
    }

    if terms is some(given) {
      found = new_ways(request, given, boat)
      refusals.push(:no_start(Misses { trip: given.id, obstacles: found.nearest_misses() }))
      all_ways.push(found)
    }

    if all_ways.is_empty() { refusals.push(:no_trips) }

    offers = all_ways.filter_map(found => found.offers.min_by(rank))
    if offers.is_empty() {
      expected.ruled_out.push(RuledOut { boat: boat.id, refusals })
    }

    expected.offers.extend(offers)
  }

  expected.offers.sort_by(rank)
  expected
}

// The option's trip replaces the one with its id, or is added if it's new.
pub fn after_booking(boats: [Boat], option: Option) -> List<Boat> {
  boats.map(boat => {
    if option.new_trip is not none and boat.id == option.boat {
      return with_new_trip(boat, option.trip).0
    }

    Boat {
      ..boat,
      trips: boat.trips.map(trip => if trip.id == option.trip.id { option.trip } else { trip }),
    }
  })
}

// ---- Cancelling: rules 1, 4, 8 and 11 ----

pub type Cancelled = remaining(List<Boat>) | refused(Mistake)

pub fn others(trip: Trip, id: PartyId) -> List<Stop> {
  trip.stops.filter(stop => stop.party.id != id)
}

// The last moment at which the party that boards at this stop can be cancelled.
pub fn last_chance(trip: Trip, before: Run, at: Int) -> Moment {
  before.leaves.first_items(at).last() else trip.starts
}

fn is_same_limit(a: Obstacle, b: Obstacle) -> Bool { a == b or is_nearer(a, b) or is_nearer(b, a) }

// For cancelling, a trip is timed even if it starts before sunrise.
pub fn run_as_it_stands(river: RiverId, boat: Boat, slot: Int, stops: [Stop]) -> Run {
  var early = copy boat
  early.trips[slot].daylight.earliest = clock(-24)
  run(river, early, slot, stops)
}

// The limits that count against a cancellation. `promised` is the others' stops that had times.
fn lost_limits(before: Run, promised: [Stop], after: Run) -> List<Obstacle> {
  is_finished = before.ends is not none
  after.broken.filter(limit => {
    is_new = not before.broken.any(known => is_same_limit(known, limit))
    match limit {
      :impassable(_) | :after_sunset => is_finished or after.leaves.size < promised.size
      :late(late) => {
        is_new and promised.any(stop => stop.party.id == late.party and stop.action == late.action)
      }
      else => is_new and is_finished
    }
  })
}

// A call to cancel the party that boards at stop `at` of this boat's trip number `slot`.
pub data Cancellation {
  boats: List<Boat>,
  boat: Boat,
  slot: Int,
  at: Int,
  river: RiverId,
  now: Moment,
}

pub fn cancelled(call: Cancellation) -> Cancelled {
  Cancellation { boats, boat, slot, at, river, now } = call
  trip = boat.trips[slot]
  id = trip.stops[at].party.id
  before = run_as_it_stands(river, boat, slot, trip.stops)
  if now > last_chance(trip, before, at) { return :refused(:too_late(id)) }

  stops = others(trip, id)
  promised = trip.stops[..before.leaves.size].filter(stop => stop.party.id != id)
  lost = lost_limits(before, promised, run_as_it_stands(river, boat, slot, stops))
  if not lost.is_empty() { return :refused(:spoils_trip(first_limit(lost))) }

  var trips = copy boat.trips[..slot]
  if not stops.is_empty() or trip.destination != trip.origin { trips.push(Trip { ..trip, stops }) }
  trips.extend(boat.trips[slot + 1..])
  var left = Boat { ..boat, trips }
  if trips.is_empty() { left.lies_at = trip.destination }
  :remaining(boats.map(other => if other == boat { left } else { other }))
}
