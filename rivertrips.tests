import ./planning/obstacle { Breach, Misses }
import ./planning/samples {
  SampleRiver, airstrip, between, boat, call_out, clock, dropoff, high_water, lodge, low_water,
  falls, party, pickup, round_trip,
}
import ./planning/schedule { Call, Party, PartyId, Trip, TripId }
import ./planning/timetable { River }

with River = SampleRiver {}

const newcomers = party(9, 3, lodge, airstrip)

fn asking(riders: Party) -> Request { Request { river: high_water, party: riders, now: clock(6) } }

fn airstrip_run(id: Int, starts: Moment, guests: u8) -> Trip {
  riders = party(id, guests, lodge, airstrip)
  round_trip(id, starts, [pickup(riders), dropoff(riders)])
}

test "each trip that can take the party offers one option, least disruptive first" {
  boats = [
    boat(1, [airstrip_run(1, clock(7), guests: 3), airstrip_run(2, clock(14), guests: 1)]),
    boat(2, [round_trip(3, clock(7), [])]),
    boat(3, [round_trip(4, clock(7), [])]),
  ]
  answer = find_options(boats, asking(newcomers))
  expect answer.options.map(option => Int(option.trip.id)) == [2, 1, 3, 4]
  expect answer.ruled_out.is_empty()
}

test "a boat is ruled out only if all of its trips are" {
  at_dusk = round_trip(1, clock(17), [])
  boats = [
    boat(1, [round_trip(2, clock(16), []), at_dusk]),
    boat(2, []),
    boat(3, [round_trip(3, clock(7), []), Trip { ..at_dusk, id: TripId(4) }]),
  ]
  answer = find_options(boats, asking(newcomers))
  expect answer.options.map(option => option.trip.id) == [TripId(3)]
  expect answer.ruled_out.map(out => out.boat) == [BoatId(1), BoatId(2)]
  expect answer.ruled_out[0].refusals == [
    :no_placement(Misses { trip: TripId(2), obstacles: [:after_sunset] }),
    :no_placement(Misses { trip: TripId(1), obstacles: [:after_sunset] }),
  ]
  expect answer.ruled_out[1].refusals == [:no_trips]
}

test "a boat that's still out isn't offered, whatever daylight its earlier trip was given" {
  // It isn't back until 18:42. The sun sets a little sooner at the airstrip, or the trip was copied
  // from yesterday's.
  still_out = Trip {
    ..airstrip_run(1, clock(16), guests: 2),
    daylight: each(between(clock(6), clock(17, 45)), between(clock(-18), clock(-6))),
  }

  boats = [boat(1, [still_out, round_trip(2, clock(17, 50), [])])]
  answer = find_options(boats, asking(party(9, 1, lodge, lodge)))
  expect answer.options.is_empty()
  expect answer.ruled_out[0].refusals[1]
    == :already_broken(Breach { trip: TripId(2), obstacle: :held_up(still_out.id) })
}

test "a party that's already booked gets no options" {
  boats = [boat(1, [airstrip_run(9, clock(7), guests: 3)])]
  expect find_options(boats, asking(newcomers)) fails :already_booked(newcomers.id)
}

const one_run = [boat(1, [airstrip_run(1, clock(14), guests: 3)])]

fn first_option(riders: Party) -> Option { find_options(one_run, asking(riders)).options[0] }

test "two parties that were offered the last seats can't both have them" {
  first = first_option(newcomers)
  second = first_option(party(8, 3, lodge, airstrip))
  booked = book(one_run, first, high_water, clock(6))
  expect booked == [boat(1, [first.trip])]
  expect book(booked, second, high_water, clock(6)) fails :stale_option
  expect book(booked, first, high_water, clock(6)) fails :already_booked(newcomers.id)
}

test "an option lapses when the boat leaves, the river drops or the trip is taken away" {
  option = first_option(newcomers)
  expect book(one_run, option, high_water, clock(14, 30)) fails :stale_option
  expect book([boat(1, [])], option, high_water, clock(6)) fails :stale_option
  expect book([], option, high_water, clock(6)) fails :stale_option

  idle = [boat(1, [round_trip(1, clock(7), [])])]
  hike = find_options(idle, asking(party(7, 3, lodge, falls))).options[0]
  expect book(idle, hike, low_water, clock(6)) fails :stale_option
}

// The boat waits at the airstrip from 12:00, for a guest who steps aboard at 12:53.
fn waiting_in_the_storm() -> List<Boat> {
  var ana = party(1, 1, airstrip, lodge)
  ana.pickup = Call { landing: airstrip, window: between(clock(12, 53), clock(14)), takes: 1m }
  [boat(1, [round_trip(1, clock(11), [pickup(ana), dropoff(ana)])])]
}

fn option_in_the_storm(riders: Party) -> Option {
  request = Request { river: high_water, party: riders, now: clock(12, 52) }
  find_options(waiting_in_the_storm(), request).options[0]
}

test "a moved window is booked as the request that it came from" {
  riders = party(9, 1, airstrip, lodge)
  option = option_in_the_storm(riders)
  expect option.is_window_moved and option.pickup_at == 0

  // Had they asked for 12:55, boarding second would have kept the boat in until the storm was over.
  expect option_in_the_storm(riders.ready_at(clock(12, 55))).pickup_at == 1
  expect book(waiting_in_the_storm(), option, high_water, clock(12, 52)) succeeds
}

test "an option on a waiting boat lapses when the boat's stop begins, and isn't good any earlier" {
  boats = waiting_in_the_storm()
  option = option_in_the_storm(party(9, 1, airstrip, lodge))
  expect book(boats, option, high_water, clock(12, 53)) succeeds
  expect book(
    boats,
    option,
    high_water,
    each(clock(12, 53) + 1us, clock(12, 50)),
  ) fails :stale_option
}

test "an option that was tampered with isn't booked" {
  var option = first_option(newcomers)
  match each(0..4) {
    0 => option.pickup_at = 99
    1 => option.trip.stops.truncate(2)
    2 => option.is_window_moved = true
    else => option.trip.daylight.latest = clock(23)
  }

  expect book(one_run, option, high_water, clock(6)) fails :stale_option
}

test "an existing trip comes before a new one that ties with it, though the new one is shorter" {
  var riders = copy newcomers
  riders.pickup.window = between(clock(8), clock(8))
  boats = [boat(1, []), boat(2, [round_trip(2, clock(7, 30), [])])]
  options = find_options(boats, asking(riders), call_out).options
  expect options.map(option => option.disruption.total) == [193m, 193m, 193m]
  expect options.map(option => (Int(option.boat), Int(option.trip.id)))
    == [(2, 2), (1, 50), (2, 50)]
}

test "a boat that has neither kind of option gives the new trip's refusal last" {
  answer = find_options(one_run, asking(party(9, 7, lodge, airstrip)), call_out)
  expect answer.ruled_out.map(out => out.refusals) == [
    [
      :no_placement(Misses { trip: TripId(1), obstacles: [:seats(1)] }),
      :no_start(Misses { trip: call_out.id, obstacles: [:seats(1), :held_up(TripId(1))] }),
    ],
  ]
}

fn extra_run() -> Option {
  find_options(one_run, asking(newcomers), call_out).options[1]
}

test "a new trip is booked into its place, while the crew can still have its notice" {
  option = extra_run()
  expect book(one_run, option, high_water, clock(6))
    == [boat(1, [option.trip, one_run[0].trips[0]])]
  expect book(one_run, option, high_water, clock(6) + 1us) fails :stale_option
}

test "a new trip's id has to be free on every boat" {
  boats = [one_run[0], boat(2, [round_trip(50, clock(7), [])])]
  expect find_options(boats, asking(newcomers), call_out) fails :trip_id_taken(call_out.id)
  expect book(boats, extra_run(), high_water, clock(6)) fails :stale_option
}

test "a new trip that was tampered with isn't booked" {
  var option = extra_run()
  match each(0..6) {
    0 => option.new_trip = none
    1 => option.new_trip = Terms { ..call_out, charge: 0s }
    2 => option.trip.id = TripId(1)
    3 => option.trip.destination = airstrip
    4 => option.is_window_moved = true
    else => option.trip.daylight.latest = clock(23)
  }

  expect book(one_run, option, high_water, clock(6)) fails :stale_option
}

test "cancelling undoes a booking, and the party can then ask again" {
  option = each(first_option(newcomers), extra_run())
  booked = book(one_run, option, high_water, clock(6))
  remaining = cancel_ride(booked, newcomers.id, high_water, clock(6))
  expect remaining == one_run
  expect cancel_ride(remaining, newcomers.id, high_water, clock(6)) fails :not_booked(newcomers.id)
  expect book(remaining, option, high_water, clock(6)) == booked
}

test "a trip that's left with no stops stays only if it ends elsewhere" {
  expect cancel_ride(one_run, PartyId(1), high_water, clock(6))
    == [Boat { ..boat(1, []), lies_at: lodge }]

  one_way = Trip { ..one_run[0].trips[0], destination: airstrip }
  expect cancel_ride([boat(1, [one_way])], PartyId(1), high_water, clock(6))
    == [boat(1, [Trip { ..one_way, stops: [] }])]
}

test "nobody is cancelled from a schedule that makes no sense" {
  boats = [one_run[0], boat(1, [])]
  id = PartyId(each(1, 9))
  expect cancel_ride(boats, id, high_water, clock(each(6, 15))) fails :repeated_boat(BoatId(1))
}
