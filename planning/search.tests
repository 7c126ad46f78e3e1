import ./obstacle { Lateness }
import ./samples {
  SampleRiver, airstrip, between, boat, clock, dropoff, high_water, lodge, party, pickup,
  round_trip, village,
}
import ./schedule { Call, PartyId }
import ./timetable { River }

with River = SampleRiver {}

// Ana's party has to be at the airstrip by `deadline`, and is there at 8:07 if nothing changes.
fn flight_run(deadline: Moment) -> Trip {
  var ana = party(1, 2, lodge, airstrip)
  ana.dropoff.window = between(clock(6), deadline)
  round_trip(1, clock(7), [pickup(ana), dropoff(ana)])
}

fn best(trip: Trip, riders: Party, now: Moment = clock(6)) -> Option {
  best_option(Request { river: high_water, party: riders, now }, boat(1, [trip]), 0)
}

fn refusal(obstacles: [Obstacle]) -> Refusal {
  :no_placement(Misses { trip: TripId(1), obstacles })
}

test "it would rather delay two guests by minutes than add an hour to the trip" {
  option = best(flight_run(clock(9)), party(2, 1, village, airstrip))
  expect (option.pickup_at, option.dropoff_at) == (1, 3)
}

test "it goes back for the party if a booked guest has no time to spare" {
  option = best(flight_run(clock(8, 10)), party(2, 1, village, airstrip))
  expect (option.pickup_at, option.dropoff_at) == (2, 3)
}

test "it delays a guest if that's the only way, but not past their window" {
  var bo = party(2, 1, village, airstrip)
  bo.pickup.window = between(clock(7, 45), clock(8))
  option = best(flight_run(clock(8, 15)), bo)
  expect (option.pickup_at, option.dropoff_at) == (1, 3)

  expect best(flight_run(clock(8, 14)), bo) fails refusal([
    :late(Lateness { party: PartyId(1), action: :dropoff, by: 1m }),
    :late(Lateness { party: bo.id, action: :pickup, by: 42m }),
  ])
}

// The boat is at the airstrip from 8:00, and waits there for a flight that lands at 11:00.
fn meeting_a_flight() -> Trip {
  var ana = party(1, 2, airstrip, lodge)
  ana.pickup.window = between(clock(11), clock(11, 30))
  round_trip(1, clock(7), [pickup(ana), dropoff(ana)])
}

test "a boat takes a party from the landing that it's making for, or waiting at" {
  var bo = party(2, 1, airstrip, village)
  bo.pickup.window = between(clock(8, 30), clock(9))
  now = each(clock(7, 1), clock(8, 10), clock(8, 30))
  expect best(meeting_a_flight(), bo, now) == best(meeting_a_flight(), bo, now: clock(6))
}

test "but not at a time that has passed, or ahead of a stop that has begun" {
  var bo = party(2, 1, airstrip, village)
  bo.pickup.window = between(clock(8, 30), clock(12))
  option = best(meeting_a_flight(), bo, now: clock(8, 30) + 1us)
  expect option.pickup_at == 0 and option.timetable.visits[0].begins == clock(8, 35)

  bo.pickup.window = between(clock(11, 2), clock(11, 2))
  expect best(meeting_a_flight(), bo, now: clock(11)).pickup_at == 0
  expect best(meeting_a_flight(), bo, now: clock(11) + 1us) fails refusal([
    :passed,
    :late(Lateness { party: bo.id, action: :pickup, by: 3m }),
  ])
}

test "a boat that has no stops left takes a party at its destination, until its trip ends" {
  to_airstrip = Trip { ..round_trip(1, clock(7), []), destination: airstrip }
  bo = party(2, 1, airstrip, village)
  expect best(to_airstrip, bo, now: each(clock(7, 1), clock(8))) succeeds
  expect best(to_airstrip, bo, now: clock(8) + 1us) fails refusal([:passed])
}

test "a party that's too large for the boat is told only that" {
  expect best(flight_run(clock(9)), party(2, 7, village, airstrip)) fails refusal([:seats(1)])
}

test "a trip that's already late takes nobody" {
  late = Obstacle.late(Lateness { party: PartyId(1), action: :dropoff, by: 7m })
  expect best(flight_run(clock(8)), party(2, 1, airstrip, lodge)) fails :already_broken(Breach {
    trip: TripId(1),
    obstacle: late,
  })
}

test "a trip on another day is ruled out without asking the river" {
  var bo = party(2, 1, village, airstrip)
  expect best(flight_run(clock(9)), bo, now: clock(19)) fails refusal([:passed])

  bo.dropoff.window = each(between(clock(30), clock(33)), between(clock(5), clock(6)))
  expect best(flight_run(clock(9)), bo) fails refusal([:other_time])
  expect River.travel_time never called
}

// Its stops take no time and it never leaves the lodge, so it fits into a single moment.
fn visitor_at(moment: Moment) -> Party {
  call = Call { landing: lodge, window: between(moment, moment), takes: 0s }
  Party { id: PartyId(2), guests: 1, baggage_kg: 0, pickup: call, dropoff: call }
}

test "a party's windows may close as the trip starts, or open at sunset" {
  idle = round_trip(1, clock(7), [])
  expect best(idle, visitor_at(each(clock(7), clock(18)))) succeeds
  expect best(idle, visitor_at(each(clock(7) - 1us, clock(18) + 1us))) fails refusal([:other_time])
}

test "a trip takes requests until sunset" {
  last_trip = round_trip(1, clock(18), [])
  expect best(last_trip, visitor_at(clock(18)), now: each(clock(15, 1), clock(18))) succeeds
  expect best(last_trip, visitor_at(clock(18)), now: clock(18) + 1us) fails refusal([:passed])
}
