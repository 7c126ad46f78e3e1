// Puts a party's two stops at given places in a trip, and measures what that costs.

import ./limits { check_trip, is_back, is_safe }
import ./obstacle { Obstacle }
import ./schedule { Boat, BoatId, Call, Party, Stop, Terms, Trip, Window }
import ./timetable { RiverId, Timetable, Visit, call_of, is_true_timetable, same_start, sets_off }

pub data Request { river: RiverId, party: Party, now: Moment }

// Less is better, and each field only breaks the ties of those above it.
pub data Disruption {
  // `guest_delay` plus `extra_time`, as if the crew were one more guest. Putting guests strictly
  // first would send a boat on a second round trip to save one of them a minute. A new trip's has
  // the call-out charge too.
  total: Duration,
  // How much later the trip's other stops begin, added up over every guest at each of them.
  guest_delay: Duration,
  // From when the new party begins to board until it begins to go ashore.
  ride_time: Duration,
  // How much later the trip ends. It's negative if the new timing catches a faster hour. A new
  // trip's is its whole length.
  extra_time: Duration,
}

Disruption is Ordered

// `trip` is the trip as it would be, with the new party's stops at `pickup_at` and `dropoff_at`.
pub data Option {
  boat: BoatId,
  trip: Trip,
  // If the trip is new, the terms that it was offered on. Booking needs them to repeat the request.
  new_trip: Terms? = none,
  pickup_at: Size,
  dropoff_at: Size,
  // The party boards a boat that's already waiting. Its pickup window had opened before the
  // request, and in `trip` it opens as boarding begins.
  is_window_moved: Bool,
  timetable: Timetable,
  disruption: Disruption,
}

// An answer is sorted by this. Of options that tie on total, delay and ride, a new trip comes last,
// however short it is.
pub fn Option.rank(self) -> (Duration, Duration, Duration, Bool, Duration) {
  cost = @disruption
  (cost.total, cost.guest_delay, cost.ride_time, @new_trip is not none, cost.extra_time)
}

// Guests board a waiting boat on a multiple of this, and not at once, so that the option stays the
// same while the clerk books it.
const boarding_mark = 5m

// `current` is the timetable of the boat's trip number `slot` as it stands.
pub fn place(
  request: Request,
  boat: Boat,
  slot: Size,
  current: Timetable,
  pickup_at: Size,
  dropoff_at: Size,
) -> Option fails Obstacle {
  require slot < boat.trips.size and current.visits.size == boat.trips[slot].stops.size
  require pickup_at < dropoff_at < current.visits.size + 2
  claim if succeeds and is_true_timetable(request.river, boat.trips[slot], current) {
    is_sound(request, boat, slot, result) and is_ahead(request, boat.trips[slot], result)
  }

  // It's refused only if no option with these two places keeps the rules.
  claim if is_true_timetable(request.river, boat.trips[slot], current) {
    every other: Option {
      if other.pickup_at == pickup_at
          and other.dropoff_at == dropoff_at
          and is_sound(request, boat, slot, other)
          and is_ahead(request, boat.trips[slot], other) {
        succeeds
          and if is_true_disruption(boat.trips[slot].stops, current, other) { result == other }
      }
    }
  }

  claim if succeeds {
    result.pickup_at == pickup_at and result.dropoff_at == dropoff_at
  }

  claim if succeeds { is_true_disruption(boat.trips[slot].stops, current, result) }

  var trip = copy boat.trips[slot]
  is_window_moved = are_both_waiting(request, trip, current, pickup_at)
  is_too_late = not is_window_moved and has_gone_by(request, trip, current, pickup_at)
  prove every other: Option {
    if is_true_timetable(request.river, trip, current)
        and other.pickup_at == pickup_at
        and is_sound(request, boat, slot, other) {
      is_ahead(request, trip, other) == not is_too_late
    }
  } by {
    same_start(request.river, trip, current.visits, other.trip, other.timetable.visits, pickup_at)
  }

  if is_too_late { fail :passed }

  // A trip is timed by its windows alone, so the party's has to say when it boards.
  var party = request.party
  if is_window_moved {
    party = party.ready_at(min(request.now.round_up(boarding_mark), party.pickup.window.latest))
  }

  trip.stops.insert(pickup_at, Stop { party, action: :pickup })
  trip.stops.insert(dropoff_at, Stop { party, action: :dropoff })
  prove every other: Option {
    if other.pickup_at == pickup_at
        and other.dropoff_at == dropoff_at
        and only_adds(party, boat.trips[slot], other) {
      other.trip == trip
    }
  }

  timetable = check_trip(request.river, boat, :in_place_of(slot), trip)
  proof same_start(
    request.river,
    boat.trips[slot],
    current.visits,
    trip,
    timetable.visits,
    pickup_at,
  )

  // Without this step, the proof that no option is missed needs a long search.
  prove every other: Option {
    if is_true_timetable(request.river, boat.trips[slot], current)
        and other.pickup_at == pickup_at
        and other.dropoff_at == dropoff_at
        and is_sound(request, boat, slot, other) {
      other.is_window_moved == is_window_moved
        and other.trip == trip
        and other.timetable == timetable
    }
  }

  spec kept = timetable.visits.without(dropoff_at).without(pickup_at)
  var guest_delay = 0s
  for at, stop in boat.trips[slot].stops {
    invariant guest_delay.micros()
      == min(delay_to_guests(boat.trips[slot].stops, current.visits, kept, at), longest_micros)

    moved_to = if at < pickup_at { at } else if at + 1 < dropoff_at { at + 1 } else { at + 2 }
    delay = timetable.visits[moved_to].begins - current.visits[at].begins
    guest_delay += max(delay, 0s) * stop.party.guests
  }

  extra_time = timetable.ends - current.ends
  ride_time = timetable.visits[dropoff_at].begins - timetable.visits[pickup_at].begins
  disruption = Disruption { total: guest_delay + extra_time, guest_delay, ride_time, extra_time }

  Option { boat: boat.id, trip, pickup_at, dropoff_at, is_window_moved, timetable, disruption }
}

// Whether the boat is waiting to make the stop at this place, and the party is waiting beside it.
fn are_both_waiting(request: Request, trip: Trip, current: Timetable, pickup_at: Size) -> Bool {
  require trip.stops.size == current.visits.size

  visit = current.visits.get(pickup_at) else return false
  pickup = request.party.pickup
  visit.arrives < request.now <= visit.begins
    and pickup.window.earliest < request.now <= pickup.window.latest
    and pickup.landing == trip.stops[pickup_at].call().landing
}

// Whether a pickup at this place, in the window that was asked for, would change something that the
// boat has already done.
fn has_gone_by(request: Request, trip: Trip, current: Timetable, pickup_at: Size) -> Bool {
  require pickup_at <= trip.stops.size, trip.stops.size == current.visits.size

  if request.now <= sets_off(trip, current.visits, pickup_at) { return false }

  // A boat can't be turned round on the water, so the party has to be where it's going anyway.
  (landing, arrives, waits_until) = if current.visits.get(pickup_at) is some(visit) {
    (trip.stops[pickup_at].call().landing, visit.arrives, visit.begins)
  } else {
    (trip.destination, current.ends, current.ends)
  }

  pickup = request.party.pickup
  boards = max(arrives, pickup.window.earliest)
  pickup.landing != landing or waits_until < request.now or boards < request.now
}

// What it means for a trip to be able to take the party this way. Any Option may be tried, and its
// disruption doesn't matter here.
pub spec fn is_workable(request: Request, boat: Boat, slot: Int, option: Option) -> Bool {
  is_sound(request, boat, slot, option)
    and is_ahead(request, boat.trips[slot], option)
    and is_back(request.river, boat, :in_place_of(slot), boat.trips[slot])
    and is_unbroken(request.river, boat, slot)
}

// The boat hasn't yet left the place that it would fetch the party from. Or else it's bound for the
// party's landing anyway, and hasn't begun its stop there or ended its trip.
pub spec fn is_ahead(request: Request, before: Trip, option: Option) -> Bool {
  at = option.pickup_at
  visits = option.timetable.visits
  if at >= visits.size { return false }
  if request.now <= if at == 0 { before.starts } else { visits[at - 1].leaves } { return true }

  landing = request.party.pickup.landing
  if before.stops.get(at) is some(stop) {
    call = call_of(stop)
    call.landing == landing and request.now <= max(visits[at].arrives, call.window.earliest)
  } else {
    before.destination == landing and request.now <= visits[at].arrives
  }
}

// The trip keeps every limit without the new party.
pub spec fn is_unbroken(river: RiverId, boat: Boat, slot: Int) -> Bool {
  require 0 <= slot < boat.trips.size

  any current: Timetable {
    is_safe(river, boat, :in_place_of(slot), boat.trips[slot], current)
  }
}

// Rules 1 to 5 of NOTES.md, for an option on the boat's trip number `slot`. Nor is a guest ever
// told of a pickup that's in the past.
pub spec fn is_sound(request: Request, boat: Boat, slot: Int, option: Option) -> Bool {
  0 <= slot < boat.trips.size
    and option.boat == boat.id
    and option.new_trip is none
    and option.is_window_moved == boards_waiting_boat(request, boat.trips[slot], option)
    and only_adds(as_placed(request, boat.trips[slot], option), boat.trips[slot], option)
    and is_safe(request.river, boat, :in_place_of(slot), option.trip, option.timetable)
    and option.timetable.visits[option.pickup_at].begins >= request.now
}

// The party as the option has to have it. To board a waiting boat, its pickup window opens on the
// first five-minute mark from now on, or as it closes if that's sooner.
pub spec fn as_placed(request: Request, before: Trip, option: Option) -> Party {
  if not boards_waiting_boat(request, before, option) { return request.party }

  to_mark = (-request.now.micros()).floor_mod(5 * 60 * 1_000_000)
  with_opening(request.party, request.now + to_mark * 1us)
}

// The boat is already waiting for the stop that the pickup goes before, at the party's landing, and
// the party's window is already open.
pub spec fn boards_waiting_boat(request: Request, before: Trip, option: Option) -> Bool {
  stop = before.stops.get(option.pickup_at) else return false
  visit = option.timetable.visits.get(option.pickup_at) else return false
  pickup = request.party.pickup
  call_of(stop).landing == pickup.landing
    and visit.arrives < request.now <= call_of(stop).window.earliest
    and pickup.window.earliest < request.now <= pickup.window.latest
}

// The same party, but its pickup window opens at this moment, or as it closes if that's sooner.
pub spec fn with_opening(party: Party, opens: Moment) -> Party {
  latest = party.pickup.window.latest
  window = Window { earliest: min(opens, latest), latest }
  Party { ..party, pickup: Call { ..party.pickup, window } }
}

pub spec fn only_adds(party: Party, before: Trip, option: Option) -> Bool {
  stops = option.trip.stops
  option.pickup_at < option.dropoff_at < stops.size
    and stops[option.pickup_at] == Stop { party, action: :pickup }
    and stops[option.dropoff_at] == Stop { party, action: :dropoff }
    and stops.without(option.dropoff_at).without(option.pickup_at) == before.stops
    and Trip { ..option.trip, stops: before.stops } == before
}

// The option's disruption is measured against the river's times for the trip as it stands.
pub spec fn is_measured(river: RiverId, trip: Trip, option: Option) -> Bool {
  any current: Timetable {
    is_true_timetable(river, trip, current) and is_true_disruption(trip.stops, current, option)
  }
}

// The disruption that NOTES.md defines, for a trip that had these stops and this timetable.
pub spec fn is_true_disruption(stops: [Stop], current: Timetable, option: Option) -> Bool {
  visits = option.timetable.visits
  if current.visits.size != stops.size or visits.size != stops.size + 2 { return false }
  if not (option.pickup_at < option.dropoff_at < visits.size) { return false }

  kept = visits.without(option.dropoff_at).without(option.pickup_at)
  cost = option.disruption
  cost.guest_delay.micros()
      == min(delay_to_guests(stops, current.visits, kept, stops.size), longest_micros)
    and cost.extra_time == option.timetable.ends - current.ends
    and cost.ride_time == visits[option.dropoff_at].begins - visits[option.pickup_at].begins
    and cost.total == cost.guest_delay + cost.extra_time
}

// A Duration stops at this, which is about 36,000 years.
const longest_micros = 1 << 60

// In microseconds, over each guest at each of the first `count` stops. Being early makes up for
// nothing.
spec fn delay_to_guests(stops: [Stop], before: [Visit], after: [Visit], count: Int) -> Int {
  require 0 <= count <= stops.size, stops.size == before.size, stops.size == after.size

  range_list(0, count).sum(at => {
    max(after[at].begins.micros() - before[at].begins.micros(), 0) * stops[at].party.guests
  })
}

// The ranking that NOTES.md defines. The code's own comes from the order of Disruption's fields.
pub spec fn is_no_worse(a: Disruption, b: Disruption) -> Bool {
  if a.total != b.total { return a.total < b.total }
  if a.guest_delay != b.guest_delay { return a.guest_delay < b.guest_delay }
  if a.ride_time != b.ride_time { return a.ride_time < b.ride_time }

  // These can differ only if the totals have reached the longest Duration.
  a.extra_time <= b.extra_time
}
