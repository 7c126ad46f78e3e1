import ./samples {
  SampleRiver, airstrip, between, boat, clock, dropoff, high_water, lodge, party, pickup,
  round_trip, village,
}
import ./timetable { River, sail }

with River = SampleRiver {}

const ana = party(1, 2, lodge, airstrip)
const bo = party(2, 1, village, airstrip)

// It leaves the lodge at 7:05, drops Ana off at 8:07 and ends at 9:42.
const morning = round_trip(1, clock(7), [pickup(ana), dropoff(ana)])

fn place_bo(trip: Trip, pickup_at: Size, dropoff_at: Size, now: Moment = clock(6)) -> Option {
  request = Request { river: high_water, party: bo, now }
  place(request, boat(1, [trip]), 0, sail(high_water, trip), pickup_at, dropoff_at)
}

test "a stop on the way delays each guest after it" {
  option = place_bo(morning, 1, 3)
  expect option.trip.stops == [pickup(ana), pickup(bo), dropoff(ana), dropoff(bo)]
  expect option.timetable.visits.map(visit => visit.begins)
    == [clock(7), clock(7, 47), clock(8, 15), clock(8, 20)]
  expect option.disruption
    == Disruption { total: 29m, guest_delay: 16m, extra_time: 13m, ride_time: 33m }
}

test "going back for the party afterward delays nobody" {
  expect place_bo(morning, 2, 3).disruption
    == Disruption { total: 61m, guest_delay: 0s, extra_time: 61m, ride_time: 26m }
}

test "a wait absorbs a detour" {
  var patient = copy ana
  patient.dropoff.window = between(clock(9), clock(10))
  trip = Trip { ..morning, stops: [pickup(patient), dropoff(patient)] }
  expect place_bo(trip, 1, 2).disruption
    == Disruption { total: 0s, guest_delay: 0s, extra_time: 0s, ride_time: 28m }
}

test "a boat that's under way isn't turned round for a new stop" {
  expect place_bo(morning, 0, 1, now: clock(7)) succeeds
  expect place_bo(morning, 0, 1, now: clock(7, 1)) fails :passed
  expect place_bo(morning, 1, 3, now: clock(7, 5)) succeeds
  expect place_bo(morning, 1, 3, now: clock(7, 6)) fails :passed
  expect place_bo(morning, 2, 3, now: clock(7, 6)) succeeds
}
