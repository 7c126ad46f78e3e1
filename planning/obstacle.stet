// The reasons why a trip can't take a party.

import ./schedule { Action, LandingId, PartyId, TripId }

// A stretch of river, in one direction.
pub data Reach { from: LandingId, to: LandingId }

// A stop that would begin after its window has closed.
pub data Lateness { party: PartyId, action: Action, by: Duration }

pub type Obstacle =
  // The boat can't make this passage, with the load and at the time that it would have.
  | impassable(Reach)
  | before_sunrise
  | after_sunset
  // At its fullest, the boat would be this many guests over.
  | seats(Int)
  // At its heaviest, the boat would be this many kilograms over.
  | baggage(Int)
  | late(Lateness)
  // The trip would end this long after the boat's next one should start.
  | next_trip(Duration)
  // This earlier trip of the same day won't get the boat back in time.
  | held_up(TripId)
  // The boat has already gone by.
  | passed
