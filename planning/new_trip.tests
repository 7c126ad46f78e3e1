import ./obstacle { Lateness }
import ./samples {
  SampleRiver, airstrip, between, boat, call_out, clock, dropoff, high_water, lodge, party, pickup,
  round_trip, village,
}
import ./schedule { Party, TripId }
import ./timetable { River }

with River = SampleRiver {}

// From the lodge and back takes 2 hours and 41 minutes, outside the noon storm.
const bo = party(2, 1, lodge, airstrip)

fn best(trips: [Trip], now: Moment, riders: Party = bo) -> Option {
  best_new_trip(Request { river: high_water, party: riders, now }, call_out, boat(1, trips))
}

fn boarding_by(latest: Moment) -> Party {
  var riders = copy bo
  riders.pickup.window = between(clock(0), latest)
  riders
}

fn refusal(obstacles: [Obstacle]) -> Refusal { :no_start(Misses { trip: call_out.id, obstacles }) }

test "a new trip has just the party, and costs its whole length and the charge" {
  option = best([], now: clock(8))
  expect option.trip == round_trip(50, clock(8, 20), [pickup(bo), dropoff(bo)])
  expect option.new_trip == call_out
  expect option.disruption
    == Disruption { total: 191m, guest_delay: 0s, ride_time: 66m, extra_time: 161m }
}

test "it starts on the first mark that's in daylight and gives the crew its notice" {
  expect best([], now: each(clock(-30), clock(5, 40))).trip.starts == clock(6)
  expect best([], now: clock(5, 40) + 1us).trip.starts == clock(6, 5)
}

test "it starts later, so that neither leg sets off in the storm" {
  expect best([], now: clock(11)).trip.starts == clock(11, 50)
  expect best([], now: clock(11, 31)).trip.starts == clock(12, 55)
}

test "the last start is as the pickup window closes, or at sunset" {
  expect best([], clock(8), boarding_by(clock(8, 20))) succeeds
  expect best([], clock(8), boarding_by(clock(8, 20) - 1us)) fails refusal([:no_start_left])
  expect best([], now: clock(17, 40)) fails refusal([:after_sunset])
  expect best([], now: clock(17, 40) + 1us) fails refusal([:no_start_left])
}

test "it leaves from where the boat lies, and returns there" {
  move = Trip { ..round_trip(1, clock(10), []), origin: village, destination: airstrip }
  before = best([move], now: clock(5)).trip
  expect (before.starts, before.origin, before.destination) == (clock(6), village, village)

  after = best([move], now: clock(13)).trip
  expect (after.starts, after.origin, after.destination) == (clock(13, 20), airstrip, airstrip)
}

test "it goes after a trip that starts at the same moment" {
  riders = boarding_by(clock(8, 20))
  expect best([round_trip(1, clock(8, 20), [])], clock(8), riders) succeeds
  expect best([round_trip(1, clock(8, 21), [])], clock(8), riders) fails refusal([:next_trip(160m)])
}

test "each start is blamed for one thing, and the nearest misses are kept" {
  // The boat reaches the village at 9:40, which is an hour from the party.
  move = Trip { ..round_trip(1, clock(9), []), destination: village }
  expect best([move], clock(8), boarding_by(clock(10))) fails refusal([
    :next_trip(121m),
    :held_up(move.id),
    :late(Lateness { party: bo.id, action: :pickup, by: 40m }),
  ])
}

test "a trip that can't be made holds up a new one that day, but not the next day" {
  in_the_dark = round_trip(1, clock(5), [])
  crowd = party(2, 7, lodge, airstrip)
  expect best([in_the_dark], clock(8), each(bo, crowd)) fails refusal([:held_up(TripId(1))])

  yesterday = Trip { ..in_the_dark, starts: clock(-19), daylight: between(clock(-18), clock(-6)) }
  expect best([yesterday], now: clock(8)) succeeds
}

test "a boat's record of where it lies counts only while it has no trips" {
  request = Request { river: high_water, party: bo, now: clock(each(5, 13)) }
  var moored = Boat { ..boat(1, []), lies_at: airstrip }
  trip = best_new_trip(request, call_out, moored).trip
  expect (trip.origin, trip.destination) == (airstrip, airstrip)

  moored.trips = [round_trip(1, clock(10), [])]
  expect best_new_trip(request, call_out, moored) == best(moored.trips, request.now)
}
