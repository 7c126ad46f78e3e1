// A small lodge for the tests to share.

import ./schedule {
  Boat, BoatId, Call, Guests, LandingId, Party, PartyId, Span, Stop, Terms, Trip, TripId, Window,
}

import ./timetable { Leg, River, RiverId }

// A landing's id is how far upstream it is.
pub const airstrip = LandingId(0)
pub const village = LandingId(1)
pub const lodge = LandingId(3)
pub const falls = LandingId(4)

pub fn clock(hour: Int, minute: Int = 0) -> Moment { Moment.epoch() + hour * 1h + minute * 1m }

pub fn between(earliest: Moment, latest: Moment) -> Window { Window { earliest, latest } }

// Its windows are open all day, and each of its stops takes five minutes.
pub fn party(id: Int, guests: Guests, from: LandingId, to: LandingId, kg: u32 = 0) -> Party {
  window = between(clock(0), clock(24))
  Party {
    id: PartyId(id),
    guests,
    baggage_kg: kg,
    pickup: Call { landing: from, window, takes: 5m },
    dropoff: Call { landing: to, window, takes: 5m },
  }
}

pub fn pickup(riders: Party) -> Stop { Stop { party: riders, action: :pickup } }
pub fn dropoff(riders: Party) -> Stop { Stop { party: riders, action: :dropoff } }

// From the lodge and back to it, on a day that's light from 6:00 to 18:00.
pub fn round_trip(id: Int, starts: Moment, stops: [Stop]) -> Trip {
  daylight = between(clock(6), clock(18))
  Trip { id: TripId(id), origin: lodge, destination: lodge, starts, daylight, stops }
}

// It has six seats, and takes 100 kg.
pub fn boat(id: Int, trips: [Trip]) -> Boat {
  Boat { id: BoatId(id), seats: 6, baggage_limit_kg: 100, trips }
}

pub const call_out = Terms {
  id: TripId(50),
  daylight: between(clock(6), clock(18)),
  notice: 20m,
  charge: 30m,
  home: lodge,
}

pub const high_water = RiverId(0)

// No boat gets up to the falls with more than two guests.
pub const low_water = RiverId(1)

// From one landing to the next takes 20 minutes downstream and 30 upstream. A leg takes a minute
// more for each guest and for each 10 kg, and half an hour more if it sets off in the noon storm.
pub data SampleRiver {}

pub SampleRiver is River {
  fn travel_time(self, river: RiverId, leg: Leg) -> Span? {
    if river == low_water and leg.to == falls and leg.load.guests > 2 { return none }

    upstream = Int(leg.to) - Int(leg.from)
    minutes = if upstream > 0 { upstream * 30 } else { -upstream * 20 }
    storm = if clock(12) <= leg.departs < clock(13) { 30 } else { 0 }
    (minutes + storm + leg.load.guests + leg.load.baggage_kg / 10) * 1m
  }
}
