import ./samples {
  SampleRiver, airstrip, between, clock, dropoff, falls, high_water, lodge, low_water, party,
  pickup, round_trip, village,
}

with River = SampleRiver {}

const ana = party(1, 2, lodge, airstrip, kg: 30)
const to_airstrip = [pickup(ana), dropoff(ana)]

test "travel depends on direction and load" {
  timetable = sail(high_water, round_trip(1, clock(7), to_airstrip))
  expect timetable.visits == [
    Visit {
      arrives: clock(7),
      begins: clock(7),
      leaves: clock(7, 5),
      load: Load { guests: 2, baggage_kg: 30 },
    },
    Visit {
      arrives: clock(8, 10),
      begins: clock(8, 10),
      leaves: clock(8, 15),
      load: Load { guests: 0, baggage_kg: 0 },
    },
  ]
  expect timetable.ends == clock(9, 45)
  expect River.travel_time.calls.size == 2  // Staying at the lodge isn't a leg.
}

test "the boat waits for a window, and the next leg is timed from after the wait" {
  var bo = party(2, 1, village, airstrip)
  bo.pickup.window = between(clock(12), clock(13))
  timetable = sail(high_water, round_trip(1, clock(7), [pickup(bo), dropoff(bo)]))
  expect timetable.visits[0].arrives == clock(7, 40) and timetable.visits[0].begins == clock(12)
  expect timetable.visits[1].arrives == clock(12, 56)  // It's caught by the storm.
}

test "a trip may start at sunrise and end at sunset, but not a moment outside" {
  expect sail(high_water, round_trip(1, clock(6), to_airstrip)) succeeds
  expect sail(high_water, round_trip(1, clock(15, 15), to_airstrip)).ends == clock(18)
  expect sail(high_water, round_trip(1, clock(6) - 1us, to_airstrip)) fails :before_sunrise
  expect sail(high_water, round_trip(1, clock(15, 15) + 1us, to_airstrip)) fails :after_sunset
}

test "the river isn't asked about leaving in the dark" {
  starts = each(clock(17), clock(17, 58), clock(19))
  expect sail(high_water, round_trip(1, starts, to_airstrip)) fails :after_sunset
  expect River.travel_time.calls.all(call => call.args.leg.departs <= clock(18))
}

test "a passage may be closed to a heavy boat" {
  hikers = party(3, 3, lodge, falls)
  trip = round_trip(1, clock(7), [pickup(hikers), dropoff(hikers)])
  expect sail(high_water, trip) succeeds
  expect sail(low_water, trip) fails :impassable(Reach { from: lodge, to: falls })
}
