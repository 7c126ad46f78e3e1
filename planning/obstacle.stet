// The reasons why a trip can't take a party, or can't do without one.

import ./schedule { Action, LandingId, PartyId, TripId }

// A stretch of river, in one direction.
pub data Reach { from: LandingId, to: LandingId }

// A stop that would begin after its window has closed.
pub data Lateness { party: PartyId, action: Action, by: Duration }

pub type Obstacle =
  // The boat can't make this passage, with the load and at the time that it would have.
  | impassable(Reach)
  | before_sunrise
  | after_sunset
  // At its fullest, the boat would be this many guests over.
  | seats(Int)
  // At its heaviest, the boat would be this many kilograms over.
  | baggage(Int)
  | late(Lateness)
  // The trip would end this long after the boat's next one should start.
  | next_trip(Duration)
  // This earlier trip of the same day won't get the boat back in time.
  | held_up(TripId)
  // The pickup would change something that the boat has already done.
  | passed
  // The party's windows close before the trip starts, or open after its sunset.
  | other_time
  // No mark is in daylight, gives the crew its notice, and comes by the pickup window's close.
  | no_start_left

// One of the reasons why a boat can't take the party.
pub type Refusal =
  // This trip has no place for the party.
  | no_placement(Misses)
  // This trip breaks a limit even without the party.
  | already_broken(Breach)
  // The new trip that the request gave terms for has no start that would do.
  | no_start(Misses)
  // The boat has no trips, and the request has no terms for a new one.
  | no_trips

// Each placement or start stops at the first limit that it breaks. These are the nearest misses of
// those.
pub data Misses { trip: TripId, obstacles: List<Obstacle> }

pub data Breach { trip: TripId, obstacle: Obstacle }

// Adds an obstacle to a list that keeps only the nearest miss of each limit.
pub fn note(edit obstacles: List<Obstacle>, obstacle: Obstacle) {
  claim not obstacles.is_empty()

  if obstacles.any(known => known.is_as_near_as(obstacle)) { return }
  obstacles.retain(known => not obstacle.is_as_near_as(known))
  obstacles.push(obstacle)
}

// Whether both are misses of one limit, and this one is by no more than the other.
fn Obstacle.is_as_near_as(self, other: Obstacle) -> Bool {
  match self {
    :seats(over) => other is :seats(other_over) and over <= other_over
    :baggage(over) => other is :baggage(other_over) and over <= other_over
    :next_trip(by) => other is :next_trip(other_by) and by <= other_by
    :late(a) => other is :late(b) and a.party == b.party and a.action == b.action and a.by <= b.by
    :impassable(_)
      | :before_sunrise
      | :after_sunset
      | :held_up(_)
      | :passed
      | :other_time
      | :no_start_left => self == other
  }
}
