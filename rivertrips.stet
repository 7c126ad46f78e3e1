// Fits a party's pickup and drop-off into a lodge's boat trips. The caller keeps the schedule, and
// provides the port River.

import ./planning/placement { Option, Request, is_no_worse, is_sound }
import ./planning/schedule { Boat, BoatId, Mistake, check_request, is_booked, is_valid_schedule }
import ./planning/search { Refusal, best_option }
import ./planning/timetable { RiverId }

// A boat that has no option. It has a refusal for each of its trips, so none if it has no trips.
pub data RuledOut { boat: BoatId, refusals: List<Refusal> }

// The options are least disruptive first, and those that tie are in the schedule's order.
pub data Answer { options: List<Option>, ruled_out: List<RuledOut> }

// Offers the best option of each trip that can take the party, and says why the other boats can't.
export fn find_options(boats: [Boat], request: Request) -> Answer fails Mistake {
  claim succeeds == (is_valid_schedule(boats) and not is_booked(boats, request.party.id))

  claim if succeeds {
    every option in result.options {
      any boat in boats { is_sound_on(request, boat, option) }
    }
  }

  claim if succeeds {
    every i in 1..result.options.size {
      result.options[i - 1].disruption <= result.options[i].disruption
        and is_no_worse(result.options[i - 1].disruption, result.options[i].disruption)
    }
  }

  // No trip's option is dropped, and no boat goes unmentioned.
  claim if succeeds {
    every boat in boats { has_best_of(result.options, request, boat, boat.trips.size) }
  }

  claim if succeeds {
    every boat in boats { is_mentioned(result, boat) }
  }

  check_request(boats, request.party.id)

  var options = List<Option>(), ruled_out = List<RuledOut>()
  for boat in boats {
    var refusals = List<Refusal>()
    for slot in 0..boat.trips.size {
      option = best_option(request, boat, slot) catch refusal {
        refusals.push(refusal)
        continue
      }

      options.push(option)
    }

    if refusals.size == boat.trips.size { ruled_out.push(RuledOut { boat: boat.id, refusals }) }
  }

  options.sort_with((a, b) => a.disruption < b.disruption)
  Answer { options, ruled_out }
}

// Returns the schedule with the option in it. The option is worked out afresh and has to come out
// the same, since another party may have taken the seats, or the boat may have left.
export fn book(boats: [Boat], option: Option, river: RiverId, now: Moment) -> List<Boat>
    fails Mistake {
  claim if succeeds {
    option.pickup_at < option.trip.stops.size and any at, boat in boats {
      any slot in 0..boat.trips.size {
        is_sound(
          Request { river, party: option.trip.stops[option.pickup_at].party, now },
          boat,
          slot,
          option,
        )
          and result == boats.with_item_at(at, Boat {
            ..boat,
            trips: boat.trips.with_item_at(slot, option.trip),
          })
      }
    }
  }

  pickup = option.trip.stops.get(option.pickup_at) else fail :stale_option
  request = Request { river, party: pickup.party, now }
  check_request(boats, request.party.id)

  at = boats.find_where(boat => boat.id == option.boat) else fail :stale_option
  slot = boats[at].trips.find_where(trip => trip.id == option.trip.id) else fail :stale_option
  fresh = best_option(request, boats[at], slot) catch _ { fail :stale_option }
  if fresh != option { fail :stale_option }

  var booked = copy boats
  booked[at].trips[slot] = option.trip
  booked
}

spec fn is_sound_on(request: Request, boat: Boat, option: Option) -> Bool {
  any slot in 0..boat.trips.size { is_sound(request, boat, slot, option) }
}

spec fn is_mentioned(answer: Answer, boat: Boat) -> Bool {
  any option in answer.options { option.boat == boat.id }
    or any out in answer.ruled_out { out.boat == boat.id and out.refusals.size == boat.trips.size }
}

spec fn has_best_of(options: [Option], request: Request, boat: Boat, trip_count: Int) -> Bool {
  require trip_count <= boat.trips.size

  every slot in 0..trip_count {
    if best_option(request, boat, slot) returns best { options.has(best) }
  }
}
