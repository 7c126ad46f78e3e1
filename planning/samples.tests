// A small lodge for the tests to share.

import ./schedule {
  Boat, BoatId, Call, Guests, LandingId, Party, PartyId, Stop, Trip, TripId, Window,
}

// A landing's id is how far upstream it is.
pub const airstrip = LandingId(0)
pub const village = LandingId(1)
pub const lodge = LandingId(3)
pub const falls = LandingId(4)

pub fn clock(hour: Int, minute: Int = 0) -> Moment { Moment.epoch() + hour * 1h + minute * 1m }

pub fn between(earliest: Moment, latest: Moment) -> Window { Window { earliest, latest } }

// Its windows are open all day, and each of its stops takes five minutes.
pub fn party(id: Int, guests: Guests, from: LandingId, to: LandingId, kg: u32 = 0) -> Party {
  window = between(clock(0), clock(24))
  Party {
    id: PartyId(id),
    guests,
    baggage_kg: kg,
    pickup: Call { landing: from, window, takes: 5m },
    dropoff: Call { landing: to, window, takes: 5m },
  }
}

pub fn pickup(riders: Party) -> Stop { Stop { party: riders, action: :pickup } }
pub fn dropoff(riders: Party) -> Stop { Stop { party: riders, action: :dropoff } }

// From the lodge and back to it, on a day that's light from 6:00 to 18:00.
pub fn round_trip(id: Int, starts: Moment, stops: [Stop]) -> Trip {
  daylight = between(clock(6), clock(18))
  Trip { id: TripId(id), origin: lodge, destination: lodge, starts, daylight, stops }
}

// It has six seats, and takes 100 kg.
pub fn boat(id: Int, trips: [Trip]) -> Boat {
  Boat { id: BoatId(id), seats: 6, baggage_limit_kg: 100, trips }
}
