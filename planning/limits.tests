import ./samples {
  SampleRiver, airstrip, between, boat, clock, dropoff, high_water, lodge, party, pickup,
  round_trip, village,
}

with timetable.River = SampleRiver {}

const ana = party(1, 2, lodge, airstrip, kg: 30)

// From 7:00, it drops Ana off at 8:10 and ends at 9:45.
const morning = round_trip(1, clock(7), [pickup(ana), dropoff(ana)])

fn check_stops(stops: [Stop]) -> Timetable {
  trip = Trip { ..morning, stops }
  check_trip(high_water, boat(1, [trip]), :in_place_of(0), trip)
}

fn check_with_ana(guests: u8, kg: u8) -> Timetable {
  bo = party(2, guests, village, airstrip, kg)
  check_stops([pickup(ana), pickup(bo), dropoff(ana), dropoff(bo)])
}

test "a boat may be exactly full" {
  expect check_with_ana(4, kg: 70) succeeds
  expect check_with_ana(5, kg: 70) fails :seats(1)
  expect check_with_ana(4, kg: 71) fails :baggage(1)
}

test "a party that has gone ashore frees its room" {
  full = party(2, 6, airstrip, lodge, kg: 100)
  expect check_stops([pickup(ana), dropoff(ana), pickup(full), dropoff(full)]) succeeds
  expect check_stops([pickup(ana), pickup(full), dropoff(ana), dropoff(full)]) fails :seats(2)
}

test "a stop may begin at the last moment of its window" {
  var flyers = copy ana
  flyers.dropoff.window = between(clock(8), clock(8, 10))
  expect check_stops([pickup(flyers), dropoff(flyers)]) succeeds

  flyers.dropoff.window = between(clock(8), clock(8, 7))
  expect check_stops([pickup(flyers), dropoff(flyers)]) fails :late(Lateness {
    party: ana.id,
    action: :dropoff,
    by: 3m,
  })
}

fn followed_at(starts: Moment) -> Boat { boat(1, [morning, round_trip(2, starts, [])]) }

test "a trip has to end by the time that the next one starts" {
  expect check_trip(high_water, followed_at(clock(9, 45)), :in_place_of(0), morning) succeeds
  expect check_trip(
    high_water,
    followed_at(clock(9, 30)),
    :in_place_of(0),
    morning,
  ) fails :next_trip(15m)
}

test "a new trip has to end by the start of the one that it goes ahead of" {
  launch = boat(1, [round_trip(2, clock(9, 30), [])])
  expect check_trip(high_water, launch, :ahead_of(0), morning) fails :next_trip(15m)
  expect check_trip(
    high_water,
    launch,
    each(Position.ahead_of(1), Position.in_place_of(0)),
    morning,
  ) succeeds
}

fn check_back_for(launch: Boat, slot: Size) {
  check_boat_is_back(high_water, launch, :in_place_of(slot), launch.trips[slot])
}

test "a trip that overruns holds up the rest of the day, but not the next day" {
  expect check_back_for(followed_at(clock(9, 45)), 1) succeeds

  var overrun = followed_at(clock(9, 30))
  overrun.trips.push(round_trip(3, clock(15), []))
  overrun.trips.push(Trip {
    ..round_trip(4, clock(31), []),
    daylight: between(clock(30), clock(42)),
  })

  expect check_back_for(overrun, each(0, 3)) succeeds
  expect check_back_for(overrun, each(1, 2)) fails :held_up(morning.id)
}

test "so does a trip that can't be made at all" {
  too_early = Trip { ..morning, starts: clock(5) }
  launch = boat(1, [too_early, round_trip(2, clock(15), [])])
  expect check_back_for(launch, 1) fails :held_up(morning.id)
}
