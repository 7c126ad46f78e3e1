import ./obstacle { Lateness }
import ./samples {
  SampleRiver, airstrip, between, boat, clock, dropoff, falls, high_water, lodge, low_water, party,
  pickup, round_trip, village,
}
import ./schedule { Party }
import ./timetable { River }

with River = SampleRiver {}

const ana = party(1, 2, lodge, village)
const bo = party(2, 1, airstrip, lodge)

fn one_after_another(starts: Moment, parties: [Party]) -> Trip {
  round_trip(1, starts, parties.flat_map(riders => [pickup(riders), dropoff(riders)]))
}

// The stops that are left of the first trip.
fn without(riders: Party, trips: [Trip], now: Moment = clock(5)) -> List<Stop> {
  ride = find_ride(trips[0].stops, riders.id) else panic("the party is on the trip")
  take_out(low_water, boat(1, trips), 0, ride, now).stops
}

test "the others keep their order, however the rides overlap" {
  cy = party(3, 1, village, lodge)
  stops = [pickup(ana), pickup(cy), dropoff(ana), pickup(bo), dropoff(cy), dropoff(bo)]
  expect without(cy, [round_trip(1, clock(7), stops)])
    == [pickup(ana), dropoff(ana), pickup(bo), dropoff(bo)]
  expect find_ride(stops, PartyId(9)) is none
}

test "it's too late once the stop before the pickup is over, or the trip has started" {
  trips = [one_after_another(clock(7), [ana, bo])]
  expect without(ana, trips, clock(7)) succeeds
  expect without(ana, trips, clock(7) + 1us) fails :too_late(ana.id)
  expect without(bo, trips, clock(7, 52)) succeeds
  expect without(bo, trips, each(clock(7, 52) + 1us, clock(9_000))) fails :too_late(bo.id)
}

test "the last chance is the same on a trip that's overloaded or late" {
  var riders = copy bo
  if each(true, false) { riders.guests = 7 } else { riders.pickup.window.latest = clock(7) }

  trips = [one_after_another(clock(7), [ana, riders])]
  expect without(riders, trips, clock(7, 52)) succeeds
  expect without(riders, trips, clock(7, 52) + 1us) fails :too_late(bo.id)
}

test "the last chance is the same on a trip that starts before sunrise, or can't be finished" {
  var trip = one_after_another(clock(7), [ana, bo])
  match each(0..3) {
    0 => trip = one_after_another(clock(7), [ana, bo, party(3, 3, lodge, falls)])
    1 => trip.daylight = between(clock(7, 5), clock(18))
    else => trip.daylight = between(clock(6), clock(9))
  }

  expect without(bo, [trip], clock(7, 52)) succeeds
  expect without(bo, [trip], clock(7, 52) + 1us) fails :too_late(bo.id)
}

fn with_sunset(trip: Trip, sunset: Moment) -> Trip {
  Trip { ..trip, daylight: between(clock(6), sunset) }
}

test "only the stops that have times count, and with none it's too late once the trip starts" {
  (sunset, last_chance) = each(
    (clock(7, 52), clock(7, 52)),
    (clock(7, 52) - 1us, clock(7, 5)),
    (clock(7, 5) - 1us, clock(7)),
    (clock(6, 30), clock(7)),
  )

  trip = with_sunset(one_after_another(clock(7), [ana, bo]), sunset)
  expect without(bo, [trip], last_chance) succeeds
  expect without(bo, [trip], last_chance + 1us) fails :too_late(bo.id)
}

// Their outing keeps the boat at the lodge until the noon storm is over, so Ana is at the village
// at 13:42, and the boat is back at 14:47. Without them it leaves in the storm, and is 20 minutes
// later for both.
const bathers = party(3, 1, lodge, lodge)

fn around_the_storm(riders: Party) -> Trip { one_after_another(clock(12, 45), [bathers, riders]) }

fn ana_due_by(latest: Moment) -> Party {
  var riders = copy ana
  riders.dropoff.window.latest = latest
  riders
}

test "a cancellation can't cost another party its window" {
  expect without(bathers, [around_the_storm(ana_due_by(clock(14, 2)))]) succeeds
  expect without(bathers, [around_the_storm(ana_due_by(clock(13, 42)))]) fails :spoils_trip(
    :late(Lateness { party: ana.id, action: :dropoff, by: 20m })
  )
}

test "a cancellation can't keep the boat out after sunset, or from its next trip" {
  trip = around_the_storm(ana)
  expect without(bathers, [trip, round_trip(2, clock(15, 7), [])]) succeeds
  expect without(bathers, [trip, round_trip(2, clock(14, 47), [])]) fails :spoils_trip(
    :next_trip(20m)
  )

  short_day = Trip { ..trip, daylight: between(clock(6), clock(15)) }
  expect without(bathers, [short_day]) fails :spoils_trip(:after_sunset)
}

test "a limit that's already broken doesn't stop a cancellation, but the others still do" {
  late = around_the_storm(ana_due_by(clock(13, 41)))
  expect without(bathers, [late, round_trip(2, clock(14, 46), [])]) succeeds
  expect without(bathers, [late, round_trip(2, clock(14, 47), [])]) fails :spoils_trip(
    :next_trip(20m)
  )

  crowd = Party { ..bathers, guests: 7 }
  overloaded = one_after_another(clock(12, 45), [crowd, ana_due_by(clock(13, 42))])
  expect without(crowd, [overloaded]) fails :spoils_trip(:late(_))
}

test "on a trip that can't be finished, a stop that's over by sunset has to stay so" {
  trip = around_the_storm(ana)
  expect without(bathers, [with_sunset(trip, clock(14, 7))]) succeeds

  sunset = each(clock(14, 7) - 1us, clock(13, 47))
  expect without(bathers, [with_sunset(trip, sunset)]) fails :spoils_trip(:after_sunset)
}

test "a stop that has no times isn't checked, and losing its times outranks losing its window" {
  trip = around_the_storm(ana_due_by(clock(13, 42)))
  expect without(bathers, [with_sunset(trip, clock(13, 47) - 1us)]) succeeds
  expect without(bathers, [with_sunset(trip, clock(13, 47))]) fails :spoils_trip(:after_sunset)
  expect without(bathers, [with_sunset(trip, clock(14, 7))]) fails :spoils_trip(:late(_))
}

test "a trip that starts before sunrise still has to be back by sunset, and for the next one" {
  var trip = Trip { ..around_the_storm(ana), daylight: between(clock(13), clock(18)) }
  expect without(bathers, [trip, round_trip(2, clock(14, 47), [])]) fails :spoils_trip(
    :next_trip(20m)
  )

  trip.daylight.latest = clock(15)
  expect without(bathers, [trip]) fails :spoils_trip(:after_sunset)
}
