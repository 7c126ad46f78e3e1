// The river that the model and the library are compared on.

import /planning/samples { clock }
import /planning/schedule { Span }
import /planning/timetable { Leg, River, RiverId }

// No rule of thumb holds on this river: any change of hour or load gives an unrelated answer.
pub fn wild_time(river: RiverId, leg: Leg) -> Span? {
  hour = (leg.departs - clock(0)) / 1h
  mix = Int(u64(river) % 1000)
    + Int(leg.from) * 7
    + Int(leg.to) * 31
    + hour * 101
    + leg.load.guests * 13
    + leg.load.baggage_kg * 3
  pick = mix * mix % 97
  if pick < 3 { none } else { pick % 15 * 5m }
}

pub data WildRiver {}

pub WildRiver is River {
  fn travel_time(self, river: RiverId, leg: Leg) -> Span? { wild_time(river, leg) }
}
