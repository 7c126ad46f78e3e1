import ./samples { airstrip, boat, clock, dropoff, lodge, party, pickup, round_trip, village }

const ana = party(1, 2, lodge, airstrip)
const bo = party(2, 1, village, airstrip)
const stranger = PartyId(9)

fn with_stops(stops: [Stop]) -> List<Boat> { [boat(1, [round_trip(1, clock(7), stops)])] }

test "rides may overlap, and a schedule, a boat or a trip may be empty" {
  expect check_request(
    with_stops([pickup(ana), pickup(bo), dropoff(ana), dropoff(bo)]),
    stranger,
  ) succeeds
  expect check_request(with_stops([]), stranger) succeeds
  expect check_request([boat(1, [])], stranger) succeeds
  expect check_request([], stranger) succeeds
}

test "a party has to board, and then leave as it boarded" {
  stops: List<Stop> = each(
    [pickup(ana)],
    [dropoff(ana)],
    [dropoff(ana), pickup(ana)],
    [pickup(ana), dropoff(ana), dropoff(ana)],
    [pickup(ana), dropoff(Party { ..ana, guests: 1 })],
  )
  expect check_request(with_stops(stops), stranger) fails :unpaired_stop(ana.id)
}

test "nothing about a party may differ between its two stops" {
  var changed = copy ana
  match each(0..6) {
    0 => changed.guests += 1
    1 => changed.baggage_kg += 1
    2 => changed.pickup.landing = village
    3 => changed.dropoff.landing = village
    4 => changed.dropoff.window.latest += 1us
    else => changed.dropoff.takes += 1us
  }

  stops: List<Stop> = each([pickup(ana), dropoff(changed)], [pickup(changed), dropoff(ana)])
  expect check_request(with_stops(stops), stranger) fails :unpaired_stop(ana.id)
}

test "a party is booked only once" {
  ride = [pickup(ana), dropoff(ana)]
  boats = [boat(1, [round_trip(1, clock(7), ride)]), boat(2, [round_trip(2, clock(7), ride)])]
  expect check_request(boats, stranger) fails :repeated_party(ana.id)
  expect check_request(boats[..1], ana.id) fails :already_booked(ana.id)
}

test "boats and trips have ids of their own" {
  trip = round_trip(5, clock(7), [])
  expect check_request([boat(1, []), boat(1, [])], stranger) fails :repeated_boat(BoatId(1))
  expect check_request([boat(1, [trip]), boat(2, [trip])], stranger) fails :repeated_trip(trip.id)
}

test "a boat's trips follow one another, in time and in place" {
  early = round_trip(1, clock(7), [])
  late = round_trip(2, clock(13), [])
  elsewhere = Trip { ..late, origin: village }
  expect check_request([boat(1, [early, late])], stranger) succeeds
  expect check_request([boat(1, [late, early])], stranger) fails :trip_out_of_order(early.id)
  expect check_request([boat(1, [early, elsewhere])], stranger) fails :trip_starts_elsewhere(
    late.id
  )
}
