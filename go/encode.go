package rivertrips

// #include "lib/rivertrips.h"
// // The header also defines this type's name as a macro, which cgo would take for another type.
// #undef rivertrips_BoatSlice
import "C"

import (
	"fmt"
	"math"
	"runtime"
	"time"
)

// The library's times reach this many seconds each side of 1970, which is about 18,000 years.
const maxUnixSeconds = (1<<59)/1_000_000 - 1

// An encoder lays out values for the library, and keeps the first that's out of range in err.
type encoder struct {
	pins runtime.Pinner
	err  error
}

func (e *encoder) check(ok bool, what, complaint string) {
	if !ok && e.err == nil {
		e.err = fmt.Errorf("%s %s: %w", what, complaint, ErrInvalid)
	}
}

// blame returns a function to defer, which names the value that any new error is inside.
func (e *encoder) blame(kind string, id int64) func() {
	before := e.err
	return func() {
		if e.err != before {
			e.err = fmt.Errorf("%s %d: %w", kind, id, e.err)
		}
	}
}

// encodeAll returns a list's items in memory that stays put until e.pins is unpinned.
func encodeAll[From, To any](e *encoder, items []From, encode func(From) To) (*To, C.size_t) {
	if len(items) == 0 {
		return nil, 0
	}
	encoded := make([]To, len(items))
	for i, item := range items {
		encoded[i] = encode(item)
	}
	e.pins.Pin(&encoded[0])
	return &encoded[0], C.size_t(len(items))
}

func micros(d time.Duration) C.rivertrips_Duration { return C.rivertrips_Duration(d.Microseconds()) }

func (e *encoder) count(what string, n int) C.uint32_t {
	e.check(n >= 0 && uint64(n) <= math.MaxUint32, what, "is out of range")
	return C.uint32_t(n)
}

func (e *encoder) moment(what string, t time.Time) C.rivertrips_Moment {
	e.check(!t.IsZero(), what, "isn't set")
	return e.momentOrZero(what, t)
}

func (e *encoder) momentOrZero(what string, t time.Time) C.rivertrips_Moment {
	e.check(-maxUnixSeconds <= t.Unix() && t.Unix() <= maxUnixSeconds, what, "is out of range")
	return C.rivertrips_Moment(t.UnixMicro())
}

func (e *encoder) call(what string, c Call) C.rivertrips_Call {
	window := C.rivertrips_Window{
		earliest: e.momentOrZero(what+".Earliest", c.Earliest),
		latest:   e.moment(what+".Latest", c.Latest),
	}
	e.check(window.earliest <= window.latest, what+".Latest", "is before its Earliest")
	e.check(c.Takes >= 0, what+".Takes", "is negative")
	return C.rivertrips_Call{landing: C.int64_t(c.Landing), window: window, takes: micros(c.Takes)}
}

func (e *encoder) party(p Party) C.rivertrips_Party {
	defer e.blame("party", int64(p.ID))()
	e.check(p.Guests >= 1, "Guests", "is less than 1")
	return C.rivertrips_Party{
		id:         C.int64_t(p.ID),
		guests:     e.count("Guests", p.Guests),
		baggage_kg: e.count("BaggageKg", p.BaggageKg),
		pickup:     e.call("Pickup", p.Pickup),
		dropoff:    e.call("Dropoff", p.Dropoff),
	}
}

func (e *encoder) stop(s Stop) C.rivertrips_Stop {
	e.check(s.Action == Pickup || s.Action == Dropoff, "an Action", "is unknown")
	return C.rivertrips_Stop{party: e.party(s.Party), action: C.rivertrips_Action(s.Action)}
}

func (e *encoder) daylight(sunrise, sunset time.Time) C.rivertrips_Window {
	window := C.rivertrips_Window{earliest: e.moment("Sunrise", sunrise), latest: e.moment("Sunset", sunset)}
	e.check(window.earliest <= window.latest, "Sunset", "is before Sunrise")
	return window
}

func (e *encoder) trip(t Trip) C.rivertrips_Trip {
	defer e.blame("trip", int64(t.ID))()
	trip := C.rivertrips_Trip{
		id:          C.int64_t(t.ID),
		origin:      C.int64_t(t.Origin),
		destination: C.int64_t(t.Destination),
		starts:      e.moment("Starts", t.Starts),
		daylight:    e.daylight(t.Sunrise, t.Sunset),
	}
	trip.stops.data, trip.stops.size = encodeAll(e, t.Stops, e.stop)
	return trip
}

func (e *encoder) boat(b Boat) C.rivertrips_Boat {
	defer e.blame("boat", int64(b.ID))()
	boat := C.rivertrips_Boat{
		id:               C.int64_t(b.ID),
		seats:            e.count("Seats", b.Seats),
		baggage_limit_kg: e.count("BaggageLimitKg", b.BaggageLimitKg),
	}
	boat.trips.data, boat.trips.size = encodeAll(e, b.Trips, e.trip)
	if b.LiesAt != nil {
		boat.lies_at.is_some, boat.lies_at.value = true, C.int64_t(*b.LiesAt)
	}
	return boat
}

func (e *encoder) boats(boats []Boat) (slice C.rivertrips_BoatSlice) {
	slice.data, slice.size = encodeAll(e, boats, e.boat)
	return slice
}

func (e *encoder) terms(t *Terms) C.rivertrips_TermsOrNone {
	if t == nil {
		return C.rivertrips_TermsOrNone{is_some: false}
	}
	defer e.blame("terms for trip", int64(t.ID))()
	daylight := e.daylight(t.Sunrise, t.Sunset)
	e.check(int64(daylight.latest-daylight.earliest) <= (24*time.Hour).Microseconds(),
		"Sunset", "is over 24 hours after Sunrise")
	e.check(t.Notice >= 0, "Notice", "is negative")
	e.check(t.Charge >= 0, "Charge", "is negative")
	return C.rivertrips_TermsOrNone{is_some: true, value: C.rivertrips_Terms{
		id:       C.int64_t(t.ID),
		daylight: daylight,
		notice:   micros(t.Notice),
		charge:   micros(t.Charge),
		home:     C.int64_t(t.Home),
	}}
}

func (e *encoder) visit(v Visit) C.rivertrips_Visit {
	return C.rivertrips_Visit{
		arrives: e.moment("Arrives", v.Arrives),
		begins:  e.moment("Begins", v.Begins),
		leaves:  e.moment("Leaves", v.Leaves),
		load:    C.rivertrips_Load{guests: C.int64_t(v.Load.Guests), baggage_kg: C.int64_t(v.Load.BaggageKg)},
	}
}

func (e *encoder) option(o Option) C.rivertrips_Option {
	defer e.blame("option for boat", int64(o.Boat))()
	option := C.rivertrips_Option{
		boat:            C.int64_t(o.Boat),
		trip:            e.trip(o.Trip),
		new_trip:        e.terms(o.NewTrip),
		pickup_at:       C.int64_t(e.count("PickupAt", o.PickupAt)),
		dropoff_at:      C.int64_t(e.count("DropoffAt", o.DropoffAt)),
		is_window_moved: C.bool(o.WindowMoved),
		timetable:       C.rivertrips_Timetable{ends: e.moment("Ends", o.Ends)},
		disruption: C.rivertrips_Disruption{
			total:       micros(o.Disruption.Total),
			guest_delay: micros(o.Disruption.GuestDelay),
			ride_time:   micros(o.Disruption.RideTime),
			extra_time:  micros(o.Disruption.ExtraTime),
		},
	}
	option.timetable.visits.data, option.timetable.visits.size = encodeAll(e, o.Visits, e.visit)

	// A large charge takes the total past the longest Duration, so put back what didn't fit.
	total := option.disruption.extra_time + option.new_trip.value.charge
	if o.NewTrip != nil && duration(total) == o.Disruption.Total {
		option.disruption.total = total
	}
	return option
}
