// Compares the library with a plain model on random lodges. The model is written from SPEC.md and
// NOTES.md, and uses only the library's types.

import random
import /rivertrips { Answer, RuledOut, book, cancel_ride, find_options }
import /planning/obstacle { Breach, Lateness, Misses, Obstacle, Reach, Refusal }
import /planning/placement { Disruption, Option, Request }
import /planning/samples { between, clock, dropoff, pickup }
import /planning/schedule {
  Boat, BoatId, Call, LandingId, Mistake, Party, PartyId, Span, Stop, Terms, Trip, TripId, Window,
}
import /planning/timetable { Leg, Load, River, RiverId }

// No rule of thumb holds on this river: any change of hour or load gives an unrelated answer.
fn wild_time(river: RiverId, leg: Leg) -> Span? {
  hour = (leg.departs - clock(0)) / 1h
  mix = Int(u64(river) % 1000)
    + Int(leg.from) * 7
    + Int(leg.to) * 31
    + hour * 101
    + leg.load.guests * 13
    + leg.load.baggage_kg * 3
  pick = mix * mix % 97
  if pick < 3 { none } else { pick % 15 * 5m }
}

data WildRiver {}

WildRiver is River {
  fn travel_time(self, river: RiverId, leg: Leg) -> Span? { wild_time(river, leg) }
}

with River = WildRiver {}

// What someone on the bank would see the boat do.
type Event = sets_off(Leg) | begins(Stop) | ends

// `broken` has each limit that the run breaks, up to where the boat could go no further.
data Run {
  arrives: List<Moment> = [],
  begins: List<Moment> = [],
  // Just for the stops that are finished by sunset.
  leaves: List<Moment> = [],
  ends: Moment? = none,
  broken: List<Obstacle> = [],
  events: List<(Moment, Event)> = [],
}

fn Run.done_by(self, now: Moment) -> List<(Moment, Event)> {
  @events.filter(((time, _)) => time < now)
}

fn load_after(made: [Stop]) -> Load {
  aboard = made.filter(stop => made.count(other => other.party.id == stop.party.id) == 1)
  Load {
    guests: aboard.sum(stop => Int(stop.party.guests)),
    baggage_kg: aboard.sum(stop => Int(stop.party.baggage_kg)),
  }
}

fn call_at(stop: Stop) -> Call {
  if stop.action == :pickup { stop.party.pickup } else { stop.party.dropoff }
}

fn run(river: RiverId, boat: Boat, slot: Int, stops: [Stop]) -> Run {
  trip = boat.trips[slot]
  var out = Run {}, time = trip.starts, here = trip.origin
  for made in 0..=stops.size {
    load = load_after(stops[..made])
    if load.guests > boat.seats { out.broken.push(:seats(load.guests - boat.seats)) }
    if load.baggage_kg > boat.baggage_limit_kg {
      out.broken.push(:baggage(load.baggage_kg - boat.baggage_limit_kg))
    }
  }

  if time < trip.daylight.earliest {
    out.broken.push(:before_sunrise)
    return out
  }

  if time > trip.daylight.latest {
    out.broken.push(:after_sunset)
    return out
  }

  calls = stops.map(call_at)
  for made in 0..=stops.size {
    to = calls.get(made)?.landing else trip.destination
    if to != here {
      leg = Leg { from: here, to, departs: time, load: load_after(stops[..made]) }
      out.events.push((time, :sets_off(leg)))
      takes = wild_time(river, leg) else {
        out.broken.push(:impassable(Reach { from: here, to }))
        return out
      }

      time += takes
      here = to
    }

    if calls.get(made) is some(call) {
      out.arrives.push(time)
      if time < call.window.earliest { time = call.window.earliest }
      by = time - call.window.latest
      if by > 0s {
        out.broken.push(:late(Lateness {
          party: stops[made].party.id,
          action: stops[made].action,
          by,
        }))
      }

      out.begins.push(time)
      out.events.push((time, :begins(stops[made])))
      time += call.takes
      if time <= trip.daylight.latest { out.leaves.push(time) }
    }

    if time > trip.daylight.latest {
      out.broken.push(:after_sunset)
      return out
    }
  }

  out.ends = time
  out.events.push((time, :ends))
  if boat.trips.get(slot + 1) is some(next) and time > next.starts {
    out.broken.push(:next_trip(time - next.starts))
  }

  out
}

// The one limit that a run is blamed for, of all that it breaks.
fn first_limit(broken: [Obstacle]) -> Obstacle {
  first = broken.min_by(obstacle => match obstacle {
    :seats(over) => (0, -over)
    :baggage(over) => (1, -over)
    :before_sunrise | :after_sunset | :impassable(_) => (2, 0)
    :late(_) => (3, 0)
    :next_trip(_) => (4, 0)
    :held_up(_) | :passed | :other_time | :no_start_left => panic("no run breaks these")
  })

  first else panic("the run broke a limit")
}

data Offer { boat: BoatId, trip: Trip, is_new: Bool, begins: List<Moment>, disruption: Disruption }

// Every way that a trip could take the party, and the limit that stops each of the other ways.
data Ways {
  offers: List<Offer> = [],
  misses: List<Obstacle> = [],
  already_broken: Obstacle? = none,
}

// The library has no calendar, and has to tell the days apart by their daylight.
fn day_of(moment: Moment) -> Int { (moment - clock(0)) / 24h }

// The party as it's written down, if it's picked up just before stop `at` of the run `before`.
fn written_down(request: Request, trip: Trip, before: Run, at: Int) -> Party {
  var riders = request.party
  window = riders.pickup.window
  if at < trip.stops.size
      and call_at(trip.stops[at]).landing == riders.pickup.landing
      and before.arrives[at] < request.now <= before.begins[at]
      and window.earliest < request.now <= window.latest {
    var mark = clock(0)
    while mark < request.now { mark += 5m }
    riders.pickup.window = between(min(mark, window.latest), window.latest)
  }

  riders
}

fn ways(request: Request, boat: Boat, slot: Int) -> Ways {
  trip = boat.trips[slot]
  for earlier in 0..slot {
    is_same_day = day_of(boat.trips[earlier].starts) == day_of(trip.starts)
    back = run(request.river, boat, earlier, boat.trips[earlier].stops).ends
    if is_same_day and not (back is some(time) and time <= boat.trips[earlier + 1].starts) {
      return Ways { already_broken: :held_up(boat.trips[earlier].id) }
    }
  }

  before = run(request.river, boat, slot, trip.stops)
  if not before.broken.is_empty() { return Ways { already_broken: first_limit(before.broken) } }

  var found = Ways {}
  for last in 0..=trip.stops.size {
    for first in 0..=last {
      riders = written_down(request, trip, before, first)
      var stops = copy trip.stops[..first]
      stops.push(pickup(riders))
      stops.extend(trip.stops[first..last])
      stops.push(dropoff(riders))
      stops.extend(trip.stops[last..])
      after = run(request.river, boat, slot, stops)
      if after.done_by(request.now) != before.done_by(request.now) {
        found.misses.push(:passed)
        continue
      }

      if not after.broken.is_empty() {
        found.misses.push(first_limit(after.broken))
        continue
      }

      var guest_delay = 0s
      for at, stop in trip.stops {
        begins = after.begins[stops.find(stop) else panic("every stop is kept")]
        if begins > before.begins[at] {
          guest_delay += (begins - before.begins[at]) * stop.party.guests
        }
      }

      extra_time = (after.ends else panic("it ended")) - (before.ends else panic("it ended"))
      ride_time = after.begins[last + 1] - after.begins[first]
      disruption = Disruption {
        total: guest_delay + extra_time,
        guest_delay,
        ride_time,
        extra_time,
      }

      found.offers.push(Offer {
        boat: boat.id,
        trip: Trip { ..trip, stops },
        is_new: false,
        begins: after.begins,
        disruption,
      })
    }
  }

  found
}

// The boat with a new trip in its place, and where that is.
fn with_new_trip(boat: Boat, trip: Trip) -> (Boat, Int) {
  earlier = boat.trips.filter(other => other.starts <= trip.starts)
  later = boat.trips.filter(other => other.starts > trip.starts)
  (Boat { ..boat, trips: earlier + [trip] + later }, earlier.size)
}

fn new_ways(request: Request, terms: Terms, boat: Boat) -> Ways {
  var found = Ways {}
  midnight = clock(24 * day_of(terms.daylight.earliest))
  marks = List.filled_by(2 * 24 * 12, n => midnight + n * 5m).filter(mark => {
    terms.daylight.earliest <= mark <= terms.daylight.latest
      and request.now + terms.notice <= mark <= request.party.pickup.window.latest
  })

  if marks.is_empty() { found.misses.push(:no_start_left) }

  stops: List<Stop> = [pickup(request.party), dropoff(request.party)]
  for starts in marks {
    var lies_at = boat.trips.first()?.origin else boat.lies_at else terms.home
    for other in boat.trips {
      if other.starts <= starts { lies_at = other.destination }
    }

    trip = Trip {
      id: terms.id,
      origin: lies_at,
      destination: lies_at,
      starts,
      daylight: terms.daylight,
      stops,
    }

    (planned, slot) = with_new_trip(boat, trip)
    if still_out(request.river, planned, slot) is some(id) {
      found.misses.push_unique(:held_up(id))
      continue
    }

    times = run(request.river, planned, slot, stops)
    if not times.broken.is_empty() {
      found.misses.push_unique(first_limit(times.broken))
      continue
    }

    length = (times.ends else panic("it ended")) - starts
    disruption = Disruption {
      total: length + terms.charge,
      guest_delay: 0s,
      ride_time: times.begins[1] - times.begins[0],
      extra_time: length,
    }

    found.offers.push(Offer { boat: boat.id, trip, is_new: true, begins: times.begins, disruption })
  }

  found
}

// The first trip that the boat isn't back from in time. A new trip's daylight may span two dates,
// so here the calendar can't tell which trips are of its day.
fn still_out(river: RiverId, boat: Boat, slot: Int) -> TripId? {
  sunrise = boat.trips[slot].daylight.earliest
  for at, trip in boat.trips[..slot] {
    if sunrise > trip.starts and sunrise > trip.daylight.latest { continue }
    back = run(river, boat, at, trip.stops).ends else return trip.id
    if back > boat.trips[at + 1].starts { return trip.id }
  }

  none
}

// Only the wording of a refusal depends on this. Whether there's an offer is left to `ways`.
fn refusal_of(request: Request, trip: Trip, found: Ways) -> Refusal {
  boards = request.party.pickup.window
  lands = request.party.dropoff.window
  if request.now > trip.daylight.latest {
    return :no_placement(Misses { trip: trip.id, obstacles: [:passed] })
  }

  if min(boards.latest, lands.latest) < trip.starts
      or max(boards.earliest, lands.earliest) > trip.daylight.latest {
    return :no_placement(Misses { trip: trip.id, obstacles: [:other_time] })
  }

  if found.already_broken is some(obstacle) {
    return :already_broken(Breach { trip: trip.id, obstacle })
  }

  :no_placement(Misses { trip: trip.id, obstacles: found.nearest_misses() })
}

fn Ways.nearest_misses(self) -> List<Obstacle> {
  var nearest = List<Obstacle>()
  for miss in @misses {
    if not @misses.any(other => is_nearer(other, miss)) { nearest.push_unique(miss) }
  }

  nearest
}

fn is_nearer(a: Obstacle, b: Obstacle) -> Bool {
  match (a, b) {
    (:seats(x), :seats(y)) | (:baggage(x), :baggage(y)) => x < y
    (:next_trip(x), :next_trip(y)) => x < y
    (:late(x), :late(y)) => x.party == y.party and x.action == y.action and x.by < y.by
    else => false
  }
}

fn rank(offer: Offer) -> (Duration, Duration, Duration, Bool) {
  (offer.disruption.total, offer.disruption.guest_delay, offer.disruption.ride_time, offer.is_new)
}

data Expected { offers: List<Offer> = [], ruled_out: List<RuledOut> = [] }

// Rule 7: each trip's best offer and each boat's best new trip, or else why the boat has none.
fn expected_answer(boats: [Boat], request: Request, terms: Terms?) -> Expected {
  var expected = Expected {}
  for boat in boats {
    var all_ways = List<Ways>(), refusals = List<Refusal>()
    for slot, trip in boat.trips {
      found = ways(request, boat, slot)
      refusals.push(refusal_of(request, trip, found))
      all_ways.push(found)
    }

    if terms is some(given) {
      found = new_ways(request, given, boat)
      refusals.push(:no_start(Misses { trip: given.id, obstacles: found.nearest_misses() }))
      all_ways.push(found)
    }

    if all_ways.is_empty() { refusals.push(:no_trips) }

    offers = all_ways.filter_map(found => found.offers.min_by(rank))
    if offers.is_empty() {
      expected.ruled_out.push(RuledOut { boat: boat.id, refusals })
    }

    expected.offers.extend(offers)
  }

  expected.offers.sort_by(rank)
  expected
}

// Rule 6: the option's trip replaces the one with its id, or is added if it's new.
fn after_booking(boats: [Boat], option: Option) -> List<Boat> {
  boats.map(boat => {
    if option.new_trip is not none and boat.id == option.boat {
      return with_new_trip(boat, option.trip).0
    }

    Boat {
      ..boat,
      trips: boat.trips.map(trip => if trip.id == option.trip.id { option.trip } else { trip }),
    }
  })
}

// Times are whole multiples of five minutes, so that they often fall exactly on a limit.
fn random_call(edit rng: random.Rng, from: Moment) -> Call {
  earliest = from + (rng.below(24) - 12) * 5m
  window = between(earliest, earliest + (12 + rng.below(120)) * 5m)
  Call { landing: LandingId(rng.below(4)), window, takes: rng.below(3) * 5m }
}

fn random_party(edit rng: random.Rng, id: Int, from: Moment) -> Party {
  guests = u32(1 + rng.below(3))
  baggage_kg = u32(10 * rng.below(5))
  boards = random_call(edit rng, from)
  Party {
    id: PartyId(id),
    guests,
    baggage_kg,
    pickup: boards,
    dropoff: random_call(edit rng, from),
  }
}

fn random_boat(edit rng: random.Rng, id: Int, days: Int, shift: Duration = 0s) -> Boat {
  var trips = List<Trip>()
  for day in 0..days { add_random_day(edit rng, edit trips, id, day, shift) }

  seats = u32(2 + rng.below(6))
  var boat = Boat { id: BoatId(id), seats, baggage_limit_kg: u32(30 + 10 * rng.below(8)), trips }
  if rng.below(2) == 0 { boat.lies_at = LandingId(rng.below(4)) }
  boat
}

// Most days begin at about sunrise. The others begin at any hour, until just after sunset. All
// of the day's times are later by `shift`.
fn add_random_day(
  edit rng: random.Rng,
  edit trips: List<Trip>,
  boat: Int,
  day: Int,
  shift: Duration,
) {
  daylight = between(clock(24 * day + 6) + shift, clock(24 * day + 18) - day * 10m + shift)
  var starts = daylight.earliest + (rng.below(if rng.below(3) == 0 { 148 } else { 24 }) - 1) * 5m
  for _ in 0..rng.below(4) {
    id = boat * 10 + trips.size
    var stops = List<Stop>()
    for n in 0..rng.below(4) {
      riders = random_party(edit rng, id * 10 + n, starts)
      at = rng.below(stops.size + 1)
      stops.insert(at, pickup(riders))
      stops.insert(at + 1 + rng.below(stops.size - at), dropoff(riders))
    }

    origin = trips.last()?.destination else LandingId(0)
    destination = LandingId(rng.below(4))
    given = random_daylight(edit rng, daylight)
    trips.push(Trip { id: TripId(id), origin, destination, starts, daylight: given, stops })
    starts = max(starts, min(starts + (24 + rng.below(48)) * 5m, daylight.latest))
  }
}

// Most trips are given their day's own daylight. A few have to be over sooner.
fn random_daylight(edit rng: random.Rng, day: Window) -> Window {
  if rng.below(6) > 0 { return day }
  between(day.earliest, day.latest - rng.below(120) * 5m)
}

// Half of the requests come by 10:00 on the first day, and the rest at any time of the party's day.
fn random_request(edit rng: random.Rng, days: Int) -> Request {
  day = rng.below(days)
  party = random_party(edit rng, 1, clock(24 * day + 5 + rng.below(14)))
  now = if rng.below(2) == 0 {
    clock(4) + rng.below(72) * 5m
  } else {
    clock(24 * day + 4) + rng.below(180) * 5m
  }

  Request { river: RiverId(u64(rng.below(1000))), party, now }
}

fn compare_on_a_lodge(edit rng: random.Rng) -> (Request, Answer) {
  days = 1 + rng.below(3)
  var boats = List<Boat>()
  for id in 1..=3 { boats.push(random_boat(edit rng, id, days)) }
  request = random_request(edit rng, days)
  (request, compare(boats, request))
}

// Asks both the library and the model, and books each option. It returns the library's answer.
fn compare(boats: [Boat], request: Request, terms: Terms? = none) -> Answer {
  answer = find_options(boats, request, terms)
  expected = expected_answer(boats, request, terms)
  expect answer.options.map(as_offer) == expected.offers
  expect answer.ruled_out.map(with_obstacles_sorted)
    == expected.ruled_out.map(with_obstacles_sorted)

  for option in answer.options {
    booked = book(boats, option, request.river, request.now)
    expect booked == after_booking(boats, option)
    expect find_options(booked, request) fails :already_booked(request.party.id)
  }

  answer
}

fn as_offer(option: Option) -> Offer {
  Offer {
    boat: option.boat,
    trip: option.trip,
    is_new: option.new_trip is not none,
    begins: option.timetable.visits.map(visit => visit.begins),
    disruption: option.disruption,
  }
}

// A refusal's obstacles may come in any order, so they're sorted.
fn with_obstacles_sorted(out: RuledOut) -> RuledOut {
  refusals = out.refusals.map(refusal => match refusal {
    :no_placement(misses) => Refusal.no_placement(sorted_misses(misses))
    :no_start(misses) => Refusal.no_start(sorted_misses(misses))
    :already_broken(_) | :no_trips => refusal
  })

  RuledOut { ..out, refusals }
}

fn sorted_misses(misses: Misses) -> Misses {
  Misses { ..misses, obstacles: misses.obstacles.sorted_by(obstacle => "{obstacle}") }
}

fn kind_of(obstacle: Obstacle) -> Text { "{obstacle}".cut('(').0 }

fn kinds_of_reason(refusal: Refusal) -> List<Text> {
  match refusal {
    :no_placement(misses) | :no_start(misses) => misses.obstacles.map(kind_of)
    :already_broken(breach) => [kind_of(breach.obstacle)]
    :no_trips => ["no_trips"]
  }
}

test "the library agrees with the model" (seed: u32) {
  var rng = random.new(seed)
  for _ in 0..10 { _ = compare_on_a_lodge(edit rng) }
}

test "the random lodges often have options, and often have none" {
  var rng = random.new(1), without_options = 0
  for _ in 0..1_000 {
    if compare_on_a_lodge(edit rng).1.options.is_empty() { without_options += 1 }
  }

  expect 200 <= without_options <= 800
}

test "the random lodges reach later days, late requests, exact fits and every obstacle" {
  var rng = random.new(2), seen = Set<Text>()
  for _ in 0..10_000 {
    (request, answer) = compare_on_a_lodge(edit rng)
    for option in answer.options {
      sunset = option.trip.daylight.latest
      if option.trip.starts > clock(48) { seen.add("third day") }
      if request.now > sunset - 2h { seen.add("asked late") }
      if option.timetable.ends == sunset { seen.add("ends at sunset") }
      if request.party.pickup.window.latest == option.trip.starts { seen.add("closes at start") }
    }

    for refusal in answer.ruled_out.flat_map(out => out.refusals) {
      seen.extend(kinds_of_reason(refusal))
    }
  }

  expect seen.keys().sorted() == [
    "after_sunset", "asked late", "baggage", "before_sunrise", "closes at start", "ends at sunset",
    "held_up", "impassable", "late", "next_trip", "no_trips", "other_time", "passed", "seats",
    "third day",
  ]
}

// A moment at either end of a stretch of time or just beside it, or on any minute of it.
fn random_moment(edit rng: random.Rng, from: Moment, to: Moment) -> Moment {
  match rng.below(4) {
    0 => from + (rng.below(3) - 1) * 1us
    1 => to + (rng.below(3) - 1) * 1us
    else => from + rng.below((to - from) / 1m + 1) * 1m
  }
}

// A boat that's waiting for a stop, and a request from about then and mostly from that landing.
// Neither keeps to the five-minute marks.
fn random_wait(edit rng: random.Rng) -> (Boat, Request) {
  loop {
    river = RiverId(u64(rng.below(1000)))
    boat = random_boat(edit rng, 1, days: 1, shift: rng.below(5) * 1m)
    if boat.trips.is_empty() { continue }

    slot = rng.below(boat.trips.size)
    stops = boat.trips[slot].stops
    times = run(river, boat, slot, stops)
    waits =
      List.filled_by(times.begins.size, at => at).filter(at => times.arrives[at] < times.begins[at])
    at = rng.choice(waits) else continue

    now = random_moment(edit rng, times.arrives[at], times.begins[at])
    var party = random_party(edit rng, 1, now)
    if rng.below(8) > 0 { party.pickup.landing = call_at(stops[at]).landing }

    opens = random_moment(edit rng, now - 30m, now)
    closes = random_moment(edit rng, now, now + if rng.below(2) == 0 { 5m } else { 3h })
    party.pickup.window = between(min(opens, closes), closes)
    return (boat, Request { river, party, now })
  }
}

test "the library agrees with the model about boats that are waiting" (seed: u32) {
  var rng = random.new(seed)
  for _ in 0..10 {
    (boat, request) = random_wait(edit rng)
    _ = compare([boat], request)
  }
}

test "an option is booked exactly when its request would be offered it again" (seed: u32) {
  var rng = random.new(seed)
  for _ in 0..20 {
    (boat, request) = random_wait(edit rng)
    for option in find_options([boat], request).options {
      var again = Request { ..request, now: random_moment(edit rng, request.now, request.now + 5m) }
      again.now = max(again.now, request.now)
      if rng.below(4) == 0 { again.river = RiverId(u64(rng.below(1000))) }

      if compare([boat], again).options.has(option) {
        expect book([boat], option, again.river, again.now) succeeds
      } else {
        expect book([boat], option, again.river, again.now) fails :stale_option
      }
    }
  }
}

test "the random waits reach each way to board" {
  var rng = random.new(3), seen = Set<Text>()
  for _ in 0..3_000 {
    (boat, request) = random_wait(edit rng)
    for option in compare([boat], request).options {
      window = option.trip.stops[option.pickup_at].party.pickup.window
      if window == request.party.pickup.window {
        seen.add("as asked")
        continue
      }

      seen.add(if window.earliest < window.latest { "on a mark" } else { "as it closes" })
      if window.earliest == request.now { seen.add("at once") }
      if option.trip.stops[option.pickup_at + 1].call().window.earliest < window.earliest {
        seen.add("after the stop was due")
      }
    }
  }

  expect seen.keys().sorted()
    == ["after the stop was due", "as asked", "as it closes", "at once", "on a mark"]
}

// Most have the daylight of the party's day. The rest have any stretch of up to 24 hours.
fn random_terms(edit rng: random.Rng, request: Request) -> Terms {
  midnight = clock(24 * day_of(request.party.pickup.window.earliest))
  var daylight = between(midnight + 6h, midnight + 18h)
  if rng.below(4) == 0 {
    sunrise = random_moment(edit rng, midnight + 1h, midnight + 19h)
    daylight = between(sunrise, sunrise + rng.below(25) * 1h)
  }

  notice = rng.below(90) * 1m
  Terms {
    id: TripId(99),
    daylight,
    notice,
    charge: rng.below(4) * 5m,
    home: LandingId(rng.below(4)),
  }
}

fn random_call_out(edit rng: random.Rng) -> (List<Boat>, Request, Terms) {
  days = 1 + rng.below(3)
  var boats = List<Boat>()
  for id in 1..=2 {
    boats.push(random_boat(edit rng, id, days, shift: rng.below(2) * 2m))
  }

  request = random_request(edit rng, days)
  (boats, request, random_terms(edit rng, request))
}

test "the library agrees with the model about new trips" (seed: u32) {
  var rng = random.new(seed)
  for _ in 0..3 {
    (boats, request, terms) = random_call_out(edit rng)
    options = compare(boats, request, terms).options
    expect options.filter(option => option.new_trip is none) == find_options(boats, request).options
  }
}

test "a new trip is booked exactly when its request would be offered it again" (seed: u32) {
  var rng = random.new(seed)
  (boats, request, terms) = random_call_out(edit rng)
  for option in find_options(boats, request, terms).options {
    if option.new_trip is none { continue }

    deadline = option.trip.starts - terms.notice
    expect book(boats, option, request.river, deadline) succeeds
    expect book(boats, option, request.river, deadline + 1us) fails :stale_option

    var again = Request { ..request, now: random_moment(edit rng, request.now - 10m, deadline) }
    var changed = copy boats
    match rng.below(4) {
      0 => again.river = RiverId(u64(rng.below(1000)))
      1 => changed[0] = random_boat(edit rng, 1, days: 1)
      2 => changed[0].trips.clear()
      else => {}
    }

    if compare(changed, again, terms).options.has(option) {
      expect book(changed, option, again.river, again.now) succeeds
    } else {
      expect book(changed, option, again.river, again.now) fails :stale_option
    }
  }
}

test "the random new trips reach each place among a boat's trips, ties, and each obstacle" {
  var rng = random.new(4), seen = Set<Text>()
  for _ in 0..600 {
    (boats, request, terms) = random_call_out(edit rng)
    answer = compare(boats, request, terms)
    for option in answer.options.filter(option => option.new_trip is not none) {
      (boat, slot) = with_new_trip(boats[Int(option.boat) - 1], option.trip)
      seen.add(match (slot == 0, slot == boat.trips.size - 1) {
        (true, true) => "alone"
        (true, false) => "first"
        (false, false) => "between"
        (false, true) => "last"
      })

      if boat.trips.size == 1 and option.trip.origin != terms.home { seen.add("away from home") }
      if answer.options.any(other => other.new_trip is none and is_tie(option, other)) {
        seen.add("tie")
      }
    }

    for refusal in answer.ruled_out.flat_map(out => out.refusals) {
      if refusal is :no_start(_) { seen.extend(kinds_of_reason(refusal)) }
    }
  }

  expect seen.keys().sorted() == [
    "after_sunset", "alone", "away from home", "baggage", "between", "first", "held_up",
    "impassable", "last", "late", "next_trip", "no_start_left", "seats", "tie",
  ]
}

fn is_tie(a: Option, b: Option) -> Bool {
  Disruption { ..a.disruption, extra_time: b.disruption.extra_time } == b.disruption
}

type Cancelled = remaining(List<Boat>) | refused(Mistake)

fn others(trip: Trip, id: PartyId) -> List<Stop> { trip.stops.filter(stop => stop.party.id != id) }

// The last moment at which the party that boards at this stop can be cancelled.
fn last_chance(trip: Trip, before: Run, at: Int) -> Moment {
  before.leaves.first_items(at).last() else trip.starts
}

fn is_same_limit(a: Obstacle, b: Obstacle) -> Bool { a == b or is_nearer(a, b) or is_nearer(b, a) }

// For cancelling, a trip is timed even if it starts before sunrise.
fn run_as_it_stands(river: RiverId, boat: Boat, slot: Int, stops: [Stop]) -> Run {
  var early = copy boat
  early.trips[slot].daylight.earliest = clock(-24)
  run(river, early, slot, stops)
}

// The limits that count against a cancellation. `promised` is the others' stops that had times.
fn lost_limits(before: Run, promised: [Stop], after: Run) -> List<Obstacle> {
  is_finished = before.ends is not none
  after.broken.filter(limit => {
    is_new = not before.broken.any(known => is_same_limit(known, limit))
    match limit {
      :impassable(_) | :after_sunset => is_finished or after.leaves.size < promised.size
      :late(late) => {
        is_new and promised.any(stop => stop.party.id == late.party and stop.action == late.action)
      }
      else => is_new and is_finished
    }
  })
}

// A call to cancel the party that boards at stop `at` of this boat's trip number `slot`.
data Cancellation { boats: List<Boat>, boat: Boat, slot: Int, at: Int, river: RiverId, now: Moment }

fn cancelled(call: Cancellation) -> Cancelled {
  Cancellation { boats, boat, slot, at, river, now } = call
  trip = boat.trips[slot]
  id = trip.stops[at].party.id
  before = run_as_it_stands(river, boat, slot, trip.stops)
  if now > last_chance(trip, before, at) { return :refused(:too_late(id)) }

  stops = others(trip, id)
  promised = trip.stops[..before.leaves.size].filter(stop => stop.party.id != id)
  lost = lost_limits(before, promised, run_as_it_stands(river, boat, slot, stops))
  if not lost.is_empty() { return :refused(:spoils_trip(first_limit(lost))) }

  var trips = copy boat.trips[..slot]
  if not stops.is_empty() or trip.destination != trip.origin { trips.push(Trip { ..trip, stops }) }
  trips.extend(boat.trips[slot + 1..])
  var left = Boat { ..boat, trips }
  if trips.is_empty() { left.lies_at = trip.destination }
  :remaining(boats.map(other => if other == boat { left } else { other }))
}

// One for each party of a random lodge, at about its last chance.
fn random_cancellations(edit rng: random.Rng) -> List<Cancellation> {
  river = RiverId(u64(rng.below(1000)))
  var boats = List<Boat>(), calls = List<Cancellation>()
  for id in 1..=2 { boats.push(random_boat(edit rng, id, days: 2)) }

  for boat in boats {
    for slot, trip in boat.trips {
      before = run_as_it_stands(river, boat, slot, trip.stops)
      for at, stop in trip.stops {
        if stop.action != :pickup { continue }

        deadline = last_chance(trip, before, at)
        now = random_moment(edit rng, deadline - 1h, deadline)
        calls.push(Cancellation { boats, boat, slot, at, river, now })
      }
    }
  }

  calls
}

fn trip_of(call: Cancellation) -> Trip { call.boat.trips[call.slot] }

fn party_of(call: Cancellation) -> PartyId { trip_of(call).stops[call.at].party.id }

// How the trip runs with the party, and without it.
fn runs_of(call: Cancellation) -> (Run, Run) {
  trip = trip_of(call)
  before = run_as_it_stands(call.river, call.boat, call.slot, trip.stops)
  after = run_as_it_stands(call.river, call.boat, call.slot, others(trip, party_of(call)))
  (before, after)
}

// The library refuses for the model's reason, or else it returns the model's schedule, and the boat
// has done just what it had done.
fn compare_cancellation(call: Cancellation) -> Cancelled {
  outcome = cancelled(call)
  match outcome {
    :refused(mistake) => {
      expect cancel_ride(call.boats, party_of(call), call.river, call.now) fails mistake
    }
    :remaining(boats) => {
      expect cancel_ride(call.boats, party_of(call), call.river, call.now) == boats
      (before, after) = runs_of(call)
      expect after.done_by(call.now) == before.done_by(call.now)
    }
  }

  outcome
}

test "the library agrees with the model about cancelling" (seed: u32) {
  var rng = random.new(seed)
  for _ in 0..5 {
    for call in random_cancellations(edit rng) { _ = compare_cancellation(call) }
  }
}

fn note_refusal(edit seen: Set<Text>, call: Cancellation, mistake: Mistake) {
  :spoils_trip(obstacle) = mistake else {
    seen.add("{mistake}".cut('(').0)
    return
  }

  trip = trip_of(call)
  (before, _) = runs_of(call)
  seen.add(kind_of(obstacle))
  if before.ends is none { seen.add("{kind_of(obstacle)}, unfinished") }
  if trip.starts < trip.daylight.earliest { seen.add("spoiled before sunrise") }
}

fn note_success(edit seen: Set<Text>, call: Cancellation, remaining: [Boat]) {
  trip = trip_of(call)
  (before, after) = runs_of(call)
  if call.now > trip.starts {
    seen.add("under way")
    if call.at > before.leaves.size { seen.add("under way, pickup out of reach") }
    if trip.starts < trip.daylight.earliest { seen.add("under way before sunrise") }
  }

  if remaining.any(left => left.id == call.boat.id and left.trips.is_empty()) {
    seen.add("only trip goes")
  }

  if before.ends is none { seen.add("no timetable") }
  if before.ends is not none and not after.broken.is_empty() { seen.add("still broken") }
  if trip.stops.size == 2 {
    seen.add(if trip.origin == trip.destination { "trip goes" } else { "trip stays" })
  }
}

test "the random cancellations reach each refusal, and each kind of trip" {
  var rng = random.new(5), seen = Set<Text>()
  for _ in 0..1_000 {
    for call in random_cancellations(edit rng) {
      match compare_cancellation(call) {
        :refused(mistake) => note_refusal(edit seen, call, mistake)
        :remaining(boats) => note_success(edit seen, call, boats)
      }
    }
  }

  expect seen.keys().sorted() == [
    "after_sunset",
    "after_sunset, unfinished",
    "impassable",
    "impassable, unfinished",
    "late",
    "late, unfinished",
    "next_trip",
    "no timetable",
    "only trip goes",
    "spoiled before sunrise",
    "still broken",
    "too_late",
    "trip goes",
    "trip stays",
    "under way",
    "under way before sunrise",
    "under way, pickup out of reach",
  ]
}
