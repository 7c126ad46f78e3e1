// Works out when a boat would reach and leave each stop, from the travel times that the lodge
// gives.

import ./obstacle { Obstacle, Reach }
import ./schedule { Call, LandingId, Span, Stop, Trip }

pub data Load { guests: Int, baggage_kg: Int }

pub data Leg { from: LandingId, to: LandingId, departs: Moment, load: Load }

// Stands for the river as the caller knows it during one request.
pub type RiverId = distinct u64

pub port River {
  // How long the leg takes, or none if the boat can't make it. Nothing is assumed of the answers:
  // a later start may arrive earlier, and a detour may beat the direct way.
  travel_time(river: RiverId, leg: Leg) pure -> Span?
}

// The boat waits from `arrives` until `begins`, and `load` is what it leaves with.
pub data Visit { arrives: Moment, begins: Moment, leaves: Moment, load: Load }

// It has a visit for each of a trip's stops. At `ends`, the boat reaches the trip's destination.
pub data Timetable { visits: List<Visit>, ends: Moment }

// When the boat reaches the trip's destination, or why it doesn't by sunset.
pub type Ending = arrives(Moment) | cut_short(Obstacle)

// How far a boat gets. It has a visit for each stop that has times, which is one that the boat
// reaches without meeting a closed passage, and finishes by sunset.
pub data Progress { visits: List<Visit>, ending: Ending }

// Times a trip, unless it can't be made in daylight.
pub fn sail(river: RiverId, trip: Trip) -> Timetable fails Obstacle {
  claim if succeeds {
    is_true_timetable(river, trip, result) and is_in_daylight(trip, result)
  }

  // It never gives up on a trip that can be made in daylight.
  claim every other: Timetable {
    if is_true_timetable(river, trip, other) and is_in_daylight(trip, other) {
      succeeds and result == other
    }
  }

  // A trip has only one true timetable.
  claim if succeeds {
    every other: Timetable {
      if is_true_timetable(river, trip, other) { other == result }
    }
  }

  if trip.starts < trip.daylight.earliest { fail :before_sunrise }

  Progress { visits, ending } = progress_of(river, trip)
  match ending {
    :arrives(ends) => Timetable { visits, ends }
    :cut_short(obstacle) => fail obstacle
  }
}

// Times a trip as far as it goes, even if it starts before sunrise. It gives up at sunset, so the
// river is never asked about leaving after that.
pub fn progress_of(river: RiverId, trip: Trip) -> Progress {
  claim is_true_progress(river, trip, result)
  claim every other: Timetable {
    if is_true_timetable(river, trip, other) { result.visits.is_prefix_of(other.visits) }
  }

  claim every at, visit in result.visits {
    runs_forward(trip, result.visits[..at + 1], visit.leaves)
  }

  claim before River.travel_time(_, leg) { leg.departs <= trip.daylight.latest }

  var visits = List<Visit>()
  if trip.starts > trip.daylight.latest {
    return Progress { visits, ending: :cut_short(:after_sunset) }
  }

  var from = trip.origin, departs = trip.starts, load = Load { guests: 0, baggage_kg: 0 }
  for at, stop in trip.stops {
    // `from`, `departs` and `load` are how the boat left its last stop.
    invariant visits.size == at
      and identical(Leg { from, to: from, departs, load }, leg_to(from, trip, visits, at))

    invariant has_times(river, trip, visits) and runs_forward(trip, visits, departs)
    invariant every other: List<Visit> {
      if are_true_visits(river, trip, other) {
        other.is_prefix_of(visits) or visits.is_prefix_of(other)
      }
    }

    call = stop.call()
    arrives = arrival(river, Leg { from, to: call.landing, departs, load }) catch obstacle {
      return Progress { visits, ending: :cut_short(obstacle) }
    }

    begins = max(arrives, call.window.earliest)
    from = call.landing
    departs = begins + call.takes
    load = load.after(stop)
    if departs > trip.daylight.latest {
      return Progress { visits, ending: :cut_short(:after_sunset) }
    }

    visits.push(Visit { arrives, begins, leaves: departs, load })
  }

  ends = arrival(river, Leg { from, to: trip.destination, departs, load }) catch obstacle {
    return Progress { visits, ending: :cut_short(obstacle) }
  }

  ending: Ending = if ends > trip.daylight.latest {
    :cut_short(:after_sunset)
  } else {
    :arrives(ends)
  }

  Progress { visits, ending }
}

// When the boat moves on, after it has made this many stops.
pub fn sets_off(trip: Trip, visits: [Visit], made: Size) -> Moment {
  require made <= visits.size

  if made == 0 { trip.starts } else { visits[made - 1].leaves }
}

pub fn Load.after(self, stop: Stop) -> Load {
  guests = stop.party.guests
  kg = stop.party.baggage_kg
  match stop.action {
    :pickup => Load { guests: @guests + guests, baggage_kg: @baggage_kg + kg }
    :dropoff => Load { guests: @guests - guests, baggage_kg: @baggage_kg - kg }
  }
}

fn arrival(river: RiverId, leg: Leg) -> Moment fails Obstacle {
  if leg.from == leg.to { return leg.departs }

  takes = River.travel_time(river, leg) else fail :impassable(Reach { from: leg.from, to: leg.to })
  leg.departs + takes
}

// The rest says what a right timetable is, for the claims. It shares no code with the above.

pub spec fn is_true_timetable(river: RiverId, trip: Trip, timetable: Timetable) -> Bool {
  visits = timetable.visits
  visits.size == trip.stops.size
    and are_true_visits(river, trip, visits)
    and ends_at(river, leg_to(trip.destination, trip, visits, visits.size), timetable.ends)
}

pub spec fn is_in_daylight(trip: Trip, timetable: Timetable) -> Bool {
  trip.daylight.earliest <= trip.starts and ends_by_sunset(trip, timetable)
}

spec fn ends_by_sunset(trip: Trip, timetable: Timetable) -> Bool {
  runs_forward(trip, timetable.visits, timetable.ends) and timetable.ends <= trip.daylight.latest
}

spec fn runs_forward(trip: Trip, visits: [Visit], until: Moment) -> Bool {
  trip.starts <= until and every visit in visits {
    trip.starts <= visit.arrives <= visit.begins <= visit.leaves <= until
  }
}

// It has all of the stops that have times, and it has the trip's end if that's by sunset.
pub spec fn is_true_progress(river: RiverId, trip: Trip, progress: Progress) -> Bool {
  has_times(river, trip, progress.visits)
    and every other: List<Visit> {
      if has_times(river, trip, other) { other.is_prefix_of(progress.visits) }
    }
    and match progress.ending {
      :arrives(ends) => is_finished(river, trip, Timetable { visits: progress.visits, ends })
      :cut_short(_) => every other: Timetable { not is_finished(river, trip, other) }
    }
}

// The trip gets to its end by sunset, though it may have started before sunrise.
spec fn is_finished(river: RiverId, trip: Trip, timetable: Timetable) -> Bool {
  is_true_timetable(river, trip, timetable) and ends_by_sunset(trip, timetable)
}

// These are the times of the trip's first stops, and each of those is finished by sunset.
pub spec fn has_times(river: RiverId, trip: Trip, visits: [Visit]) -> Bool {
  are_true_visits(river, trip, visits)
    and every visit in visits { visit.leaves <= trip.daylight.latest }
}

pub spec fn are_true_visits(river: RiverId, trip: Trip, visits: [Visit]) -> Bool {
  visits.size <= trip.stops.size
    and every at in 0..visits.size { is_true_visit(river, trip, visits, at) }
}

pub spec fn guests_aboard(made: [Stop]) -> Int {
  made.sum(stop => if stop.action is :pickup {
    Int(stop.party.guests)
  } else {
    -Int(stop.party.guests)
  })
}

pub spec fn baggage_aboard(made: [Stop]) -> Int {
  made.sum(stop => if stop.action is :pickup {
    Int(stop.party.baggage_kg)
  } else {
    -Int(stop.party.baggage_kg)
  })
}

pub spec fn call_of(stop: Stop) -> Call {
  if stop.action is :pickup { stop.party.pickup } else { stop.party.dropoff }
}

spec fn is_true_visit(river: RiverId, trip: Trip, visits: [Visit], at: Int) -> Bool {
  require 0 <= at < visits.size <= trip.stops.size

  visit = visits[at]
  call = call_of(trip.stops[at])
  ends_at(river, leg_to(call.landing, trip, visits, at), visit.arrives)
    and visit.begins == max(visit.arrives, call.window.earliest)
    and visit.leaves == visit.begins + call.takes
    and visit.load.guests == guests_aboard(trip.stops[..at + 1])
    and visit.load.baggage_kg == baggage_aboard(trip.stops[..at + 1])
}

// The leg that the boat sets off on when it has made this many stops.
pub spec fn leg_to(to: LandingId, trip: Trip, visits: [Visit], made: Int) -> Leg {
  require 0 <= made <= visits.size <= trip.stops.size

  if made == 0 {
    return Leg {
      from: trip.origin,
      to,
      departs: trip.starts,
      load: Load { guests: 0, baggage_kg: 0 },
    }
  }

  last = visits[made - 1]
  Leg { from: call_of(trip.stops[made - 1]).landing, to, departs: last.leaves, load: last.load }
}

spec fn ends_at(river: RiverId, leg: Leg, arrives: Moment) -> Bool {
  if leg.from == leg.to { return arrives == leg.departs }
  River.travel_time(river, leg) is some(takes) and arrives == leg.departs + takes
}

// The two trips set out together, and their first `count` stops are the same.
pub spec fn begin_alike(a: Trip, b: Trip, count: Int) -> Bool {
  a.origin == b.origin
    and a.starts == b.starts
    and 0 <= count <= min(a.stops.size, b.stops.size)
    and a.stops[..count] == b.stops[..count]
}

// Two trips that begin with the same stops make them at the same times.
pub proof fn same_start(
  river: RiverId,
  a: Trip,
  a_visits: [Visit],
  b: Trip,
  b_visits: [Visit],
  count: Int,
) {
  require begin_alike(a, b, count)

  spec are_both_timed = 0 < count <= min(a_visits.size, b_visits.size)
    and are_true_visits(river, a, a_visits)
    and are_true_visits(river, b, b_visits)

  claim if are_both_timed { a_visits[count - 1] == b_visits[count - 1] }

  decreases count

  if are_both_timed { same_start(river, a, a_visits, b, b_visits, count - 1) }
}

// A boat has left each stop by the time that a later one begins.
pub proof fn time_runs_forward(river: RiverId, trip: Trip, visits: [Visit], at: Int, later: Int) {
  require are_true_visits(river, trip, visits), 0 <= at <= later < visits.size
  claim visits[at].begins <= visits[later].leaves
  claim if at < later { visits[at].leaves <= visits[later].begins }
  decreases later

  if at < later { time_runs_forward(river, trip, visits, at, later - 1) }
}
