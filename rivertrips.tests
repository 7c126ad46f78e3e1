import ./planning/samples {
  SampleRiver, airstrip, boat, clock, dropoff, high_water, lodge, party, pickup, round_trip,
}
import ./planning/schedule { Party, Trip, TripId }
import ./planning/timetable { River }

with River = SampleRiver {}

const newcomers = party(9, 3, lodge, airstrip)

fn asking(riders: Party) -> Request { Request { river: high_water, party: riders, now: clock(6) } }

fn airstrip_run(id: Int, starts: Moment, guests: u8) -> Trip {
  riders = party(id, guests, lodge, airstrip)
  round_trip(id, starts, [pickup(riders), dropoff(riders)])
}

test "each trip that can take the party offers one option, least disruptive first" {
  boats = [
    boat(1, [airstrip_run(1, clock(7), guests: 3), airstrip_run(2, clock(14), guests: 1)]),
    boat(2, [round_trip(3, clock(7), [])]),
    boat(3, [round_trip(4, clock(7), [])]),
  ]
  answer = find_options(boats, asking(newcomers))
  expect answer.options.map(option => Int(option.trip.id)) == [2, 1, 3, 4]
  expect answer.ruled_out.is_empty()
}

test "a boat is ruled out only if all of its trips are" {
  at_dusk = round_trip(1, clock(17), [])
  boats = [
    boat(1, [round_trip(2, clock(16), []), at_dusk]),
    boat(2, []),
    boat(3, [round_trip(3, clock(7), []), Trip { ..at_dusk, id: TripId(4) }]),
  ]
  answer = find_options(boats, asking(newcomers))
  expect answer.options.map(option => option.trip.id) == [TripId(3)]
  expect answer.ruled_out.map(out => out.boat) == [BoatId(1), BoatId(2)]
  expect answer.ruled_out[0].refusals.map(refusal => refusal.trip) == [TripId(2), TripId(1)]
  expect answer.ruled_out[0].refusals[1].obstacles == [:after_sunset]
  expect answer.ruled_out[1].refusals.is_empty()
}

test "a party that's already booked gets no options" {
  boats = [boat(1, [airstrip_run(9, clock(7), guests: 3)])]
  expect find_options(boats, asking(newcomers)) fails :already_booked(newcomers.id)
}
