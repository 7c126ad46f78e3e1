package rivertrips

// #include "lib/rivertrips.h"
import "C"

import (
	"fmt"
	"time"
	"unsafe"
)

// A decoder copies the library's values into Go's, with their times in the lodge's zone.
type decoder struct{ zone *time.Location }

// payload reads the member of a C union that its kind names.
func payload[T, Union any](union *Union) T { return *(*T)(unsafe.Pointer(union)) }

func decodeAll[From, To any](data *From, size C.size_t, decode func(From) To) []To {
	var decoded []To
	for _, item := range unsafe.Slice(data, size) {
		decoded = append(decoded, decode(item))
	}
	return decoded
}

// duration stops at 292 years, the longest that Go has, as Time.Sub does.
func duration(d C.rivertrips_Duration) time.Duration {
	return time.UnixMicro(int64(d)).Sub(time.UnixMicro(0))
}

func load(l C.rivertrips_Load) Load { return Load{int(l.guests), int(l.baggage_kg)} }

func (d decoder) time(m C.rivertrips_Moment) time.Time { return time.UnixMicro(int64(m)).In(d.zone) }

func (d decoder) leg(l C.rivertrips_Leg) Leg {
	return Leg{From: LandingID(l.from), To: LandingID(l.to), Departs: d.time(l.departs), Load: load(l.load)}
}

func (d decoder) call(c C.rivertrips_Call) Call {
	call := Call{Landing: LandingID(c.landing), Latest: d.time(c.window.latest), Takes: duration(c.takes)}
	if earliest := d.time(c.window.earliest); !earliest.IsZero() {
		call.Earliest = earliest
	}
	return call
}

func (d decoder) stop(s C.rivertrips_Stop) Stop {
	return Stop{Action: Action(s.action), Party: Party{
		ID:        PartyID(s.party.id),
		Guests:    int(s.party.guests),
		BaggageKg: int(s.party.baggage_kg),
		Pickup:    d.call(s.party.pickup),
		Dropoff:   d.call(s.party.dropoff),
	}}
}

func (d decoder) trip(t C.rivertrips_Trip) Trip {
	return Trip{
		ID:          TripID(t.id),
		Origin:      LandingID(t.origin),
		Destination: LandingID(t.destination),
		Starts:      d.time(t.starts),
		Sunrise:     d.time(t.daylight.earliest),
		Sunset:      d.time(t.daylight.latest),
		Stops:       decodeAll(t.stops.data, t.stops.size, d.stop),
	}
}

func (d decoder) boat(b C.rivertrips_Boat) Boat {
	boat := Boat{
		ID:             BoatID(b.id),
		Seats:          int(b.seats),
		BaggageLimitKg: int(b.baggage_limit_kg),
		Trips:          decodeAll(b.trips.data, b.trips.size, d.trip),
	}
	if b.lies_at.is_some {
		landing := LandingID(b.lies_at.value)
		boat.LiesAt = &landing
	}
	return boat
}

func (d decoder) terms(t C.rivertrips_TermsOrNone) *Terms {
	if !t.is_some {
		return nil
	}
	return &Terms{
		ID:      TripID(t.value.id),
		Sunrise: d.time(t.value.daylight.earliest),
		Sunset:  d.time(t.value.daylight.latest),
		Notice:  duration(t.value.notice),
		Charge:  duration(t.value.charge),
		Home:    LandingID(t.value.home),
	}
}

func (d decoder) visit(v C.rivertrips_Visit) Visit {
	return Visit{Arrives: d.time(v.arrives), Begins: d.time(v.begins), Leaves: d.time(v.leaves), Load: load(v.load)}
}

func (d decoder) option(o C.rivertrips_Option) Option {
	return Option{
		Boat:        BoatID(o.boat),
		Trip:        d.trip(o.trip),
		NewTrip:     d.terms(o.new_trip),
		PickupAt:    int(o.pickup_at),
		DropoffAt:   int(o.dropoff_at),
		WindowMoved: bool(o.is_window_moved),
		Visits:      decodeAll(o.timetable.visits.data, o.timetable.visits.size, d.visit),
		Ends:        d.time(o.timetable.ends),
		Disruption: Disruption{
			Total:      duration(o.disruption.total),
			GuestDelay: duration(o.disruption.guest_delay),
			RideTime:   duration(o.disruption.ride_time),
			ExtraTime:  duration(o.disruption.extra_time),
		},
	}
}

func (d decoder) answer(a C.rivertrips_Answer) Answer {
	return Answer{
		Options:  decodeAll(a.options.data, a.options.size, d.option),
		RuledOut: decodeAll(a.ruled_out.data, a.ruled_out.size, ruledOut),
	}
}

func ruledOut(r C.rivertrips_RuledOut) RuledOut {
	return RuledOut{Boat: BoatID(r.boat), Refusals: decodeAll(r.refusals.data, r.refusals.size, refusal)}
}

func refusal(r C.rivertrips_Refusal) Refusal {
	switch r.kind {
	case C.rivertrips_Refusal_no_placement:
		misses := payload[C.rivertrips_Misses](&r.anon0)
		return Refusal{Trip: TripID(misses.trip), Obstacles: obstacles(misses)}
	case C.rivertrips_Refusal_already_broken:
		breach := payload[C.rivertrips_Breach](&r.anon0)
		return Refusal{Trip: TripID(breach.trip), AlreadyBroken: true, Obstacles: []Obstacle{obstacle(breach.obstacle)}}
	case C.rivertrips_Refusal_no_start:
		misses := payload[C.rivertrips_Misses](&r.anon0)
		return Refusal{Trip: TripID(misses.trip), NewTrip: true, Obstacles: obstacles(misses)}
	case C.rivertrips_Refusal_no_trips:
		return Refusal{Obstacles: []Obstacle{NoTrips{}}}
	}
	panic(fmt.Sprintf("rivertrips: unknown refusal %d", r.kind))
}

func obstacles(m C.rivertrips_Misses) []Obstacle {
	return decodeAll(m.obstacles.data, m.obstacles.size, obstacle)
}

func obstacle(o C.rivertrips_Obstacle) Obstacle {
	switch o.kind {
	case C.rivertrips_Obstacle_seats:
		return TooFewSeats{int(payload[C.int64_t](&o.anon0))}
	case C.rivertrips_Obstacle_baggage:
		return TooMuchBaggage{int(payload[C.int64_t](&o.anon0))}
	case C.rivertrips_Obstacle_late:
		late := payload[C.rivertrips_Lateness](&o.anon0)
		return MissedWindow{PartyID(late.party), Action(late.action), duration(late.by)}
	case C.rivertrips_Obstacle_before_sunrise:
		return BeforeSunrise{}
	case C.rivertrips_Obstacle_after_sunset:
		return AfterSunset{}
	case C.rivertrips_Obstacle_next_trip:
		return LateForNextTrip{duration(payload[C.rivertrips_Duration](&o.anon0))}
	case C.rivertrips_Obstacle_held_up:
		return HeldUp{TripID(payload[C.int64_t](&o.anon0))}
	case C.rivertrips_Obstacle_impassable:
		reach := payload[C.rivertrips_Reach](&o.anon0)
		return Impassable{LandingID(reach.from), LandingID(reach.to)}
	case C.rivertrips_Obstacle_passed:
		return Passed{}
	case C.rivertrips_Obstacle_other_time:
		return OtherTime{}
	case C.rivertrips_Obstacle_no_start_left:
		return NoStartLeft{}
	}
	panic(fmt.Sprintf("rivertrips: unknown obstacle %d", o.kind))
}

func mistake(m C.rivertrips_Mistake) error {
	invalid := func(format string) error {
		return fmt.Errorf("%w: "+format, ErrInvalid, payload[C.int64_t](&m.anon0))
	}
	switch m.kind {
	case C.rivertrips_Mistake_repeated_boat:
		return invalid("two boats have the id %d")
	case C.rivertrips_Mistake_repeated_trip:
		return invalid("two trips have the id %d")
	case C.rivertrips_Mistake_trip_out_of_order:
		return invalid("trip %d starts earlier than the trip before it")
	case C.rivertrips_Mistake_trip_starts_elsewhere:
		return invalid("trip %d doesn't start where the trip before it ends")
	case C.rivertrips_Mistake_repeated_party:
		return invalid("party %d is picked up twice")
	case C.rivertrips_Mistake_unpaired_stop:
		return invalid("party %d needs a pickup and then a matching drop-off on one trip")
	case C.rivertrips_Mistake_already_booked:
		return ErrAlreadyBooked
	case C.rivertrips_Mistake_trip_id_taken:
		return invalid("a trip already has the id %d")
	case C.rivertrips_Mistake_stale_option:
		return ErrStale
	case C.rivertrips_Mistake_not_booked:
		return ErrNotBooked
	case C.rivertrips_Mistake_too_late:
		return ErrTooLate
	case C.rivertrips_Mistake_spoils_trip:
		return fmt.Errorf("%w: %v", ErrSpoilsTrip, obstacle(payload[C.rivertrips_Obstacle](&m.anon0)))
	}
	panic(fmt.Sprintf("rivertrips: unknown mistake %d", m.kind))
}
