// The reasons why a trip can't take a party.

import ./schedule { LandingId }

// A stretch of river, in one direction.
pub data Reach { from: LandingId, to: LandingId }

pub type Obstacle =
  // The boat can't make this passage, with the load and at the time that it would have.
  | impassable(Reach)
  | before_sunrise
  | after_sunset
