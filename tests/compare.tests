// Compares the library's options and bookings with the model's.

import /rivertrips { Answer, RuledOut, book, find_options }
import /planning/obstacle { Misses, Obstacle, Refusal }
import /planning/placement { Option, Request }
import /planning/schedule { Boat, Terms }
import ./model { Offer, after_booking, expected_answer }

// Asks both the library and the model, and books each option. It returns the library's answer.
pub fn compare(boats: [Boat], request: Request, terms: Terms? = none) -> Answer {
  answer = find_options(boats, request, terms)
  expected = expected_answer(boats, request, terms)
  expect answer.options.map(as_offer) == expected.offers
  expect answer.ruled_out.map(with_obstacles_sorted)
    == expected.ruled_out.map(with_obstacles_sorted)

  for option in answer.options {
    booked = book(boats, option, request.river, request.now)
    expect booked == after_booking(boats, option)
    expect find_options(booked, request) fails :already_booked(request.party.id)
  }

  answer
}

fn as_offer(option: Option) -> Offer {
  Offer {
    boat: option.boat,
    trip: option.trip,
    is_new: option.new_trip is not none,
    begins: option.timetable.visits.map(visit => visit.begins),
    disruption: option.disruption,
  }
}

// A refusal's obstacles may come in any order, so they're sorted.
fn with_obstacles_sorted(out: RuledOut) -> RuledOut {
  refusals = out.refusals.map(refusal => match refusal {
    :no_placement(misses) => Refusal.no_placement(sorted_misses(misses))
    :no_start(misses) => Refusal.no_start(sorted_misses(misses))
    :already_broken(_) | :no_trips => refusal
  })

  RuledOut { ..out, refusals }
}

fn sorted_misses(misses: Misses) -> Misses {
  Misses { ..misses, obstacles: misses.obstacles.sorted_by(obstacle => "{obstacle}") }
}

pub fn kind_of(obstacle: Obstacle) -> Text { "{obstacle}".cut('(').0 }

pub fn kinds_of_reason(refusal: Refusal) -> List<Text> {
  match refusal {
    :no_placement(misses) | :no_start(misses) => misses.obstacles.map(kind_of)
    :already_broken(breach) => [kind_of(breach.obstacle)]
    :no_trips => ["no_trips"]
  }
}
