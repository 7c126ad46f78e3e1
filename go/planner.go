// Package rivertrips fits a party's pickup and drop-off into a lodge's boat trips, or into a new one,
// and takes them out again.
//
// The caller keeps the schedule, and says how long each leg takes. Nothing here changes or keeps
// its arguments. Times count to the microsecond.
package rivertrips

// #cgo LDFLAGS: ${SRCDIR}/lib/librivertrips.a
// #include <stdlib.h>
// #include "lib/rivertrips.h"
import "C"

import (
	"embed"
	"errors"
	"fmt"
	"runtime"
	"runtime/cgo"
	"time"
	"unsafe"
)

// Go doesn't follow an #include or LDFLAGS into lib. This makes its cache notice a new build, and
// makes go mod vendor copy the files.
//
//go:embed lib
var _ embed.FS

var (
	// ErrInvalid is wrapped by the error for a planner, a schedule, a party or terms that make no
	// sense.
	ErrInvalid = errors.New("invalid input")
	// ErrAlreadyBooked means that the schedule already has a party with this id.
	ErrAlreadyBooked = errors.New("the party is already booked")
	// ErrStale means that an option is no longer on offer, so ask for options again.
	ErrStale = errors.New("the option is no longer on offer")
	// ErrNotBooked means that no party in the schedule has this id.
	ErrNotBooked = errors.New("no party has that id")
	// ErrTooLate means that a party can't be cancelled, since the boat has set off for it.
	ErrTooLate = errors.New("too late: the boat has set off for the party")
	// ErrSpoilsTrip is wrapped by the error for a cancellation that would make the party's trip
	// break a limit that it now keeps. The error's text says which.
	ErrSpoilsTrip = errors.New("the trip would break a limit without the party")
)

// A Planner has no state, so goroutines may share one if they may share its TravelTime.
type Planner struct {
	// The lodge's time zone. Every time that comes out is in it, so Leg.Departs.Hour() is local.
	Zone *time.Location
	// TravelTime says how long a leg takes, or returns ErrImpassable if the boat can't make it.
	// Any other error ends the request. Within a request, it's asked about each leg only once.
	TravelTime func(Leg) (time.Duration, error)
}

// Options finds the ways to fit a party into the boats' trips, leaving alone what they have done
// by now.
//
// A boat may be waiting at the party's landing: it got there before now, for a stop that begins now
// or later. If the party's pickup window opened before now, or has no opening, and hasn't closed,
// they may board just before that stop. Boarding begins at the first five-minute mark, counted in
// UTC, that is now or later, or as the window closes if that's sooner. In that option, and in the
// schedule once it's booked, their Pickup.Earliest is that moment. It can be booked until boarding
// begins, or until the boat's stop begins if that's sooner. Guests don't board between the marks to
// save a ride, so being ready sooner can still lose one that has under five minutes to spare.
func (p Planner) Options(boats []Boat, party Party, now time.Time) (Answer, error) {
	return p.options(boats, party, nil, now)
}

// OptionsWithNewTrips is like Options, but each boat also offers its best new trip, if it has one.
//
// A new trip may start on any five-minute mark, counted in UTC, from the later of sunrise and now
// plus the notice, to the sooner of sunset and the close of the pickup window. It goes after each of
// the boat's trips that starts no later, and before the rest. It carries just this party, from where
// the boat lies and back: the previous trip's destination, or else the next trip's origin, or else
// its LiesAt, or else Home. Of the starts that keep every limit, the least disruptive is offered, and
// the earliest if they tie. It can be booked for as long as the crew would still have its notice.
func (p Planner) OptionsWithNewTrips(boats []Boat, party Party, terms Terms, now time.Time) (Answer, error) {
	return p.options(boats, party, &terms, now)
}

func (p Planner) options(boats []Boat, party Party, terms *Terms, now time.Time) (answer Answer, err error) {
	var in encoder
	defer in.pins.Unpin()
	schedule := in.boats(boats)
	request := C.rivertrips_Request{party: in.party(party), now: in.moment("now", now)}
	newTrip := in.terms(terms)
	if in.err != nil {
		return Answer{}, in.err
	}

	var result C.rivertrips_AnswerOrMistake
	err = p.run(func(heap *C.rivertrips_Heap, river C.uint64_t) C.rivertrips_TryStatus {
		request.river = river
		return C.rivertrips_try_find_options(heap, schedule, &request, newTrip, &result)
	}, func(out decoder) error {
		if result.kind != C.rivertrips_AnswerOrMistake_ok {
			return mistake(payload[C.rivertrips_Mistake](&result.anon0))
		}
		answer = out.answer(payload[C.rivertrips_Answer](&result.anon0))
		return nil
	})
	return answer, err
}

// Book returns a new schedule with the option in it. The option is worked out afresh, and unless
// it comes out the same, the error is ErrStale. If goroutines share a schedule, hold a lock from
// reading it until you have stored Book's result.
func (p Planner) Book(boats []Boat, option Option, now time.Time) ([]Boat, error) {
	var in encoder
	defer in.pins.Unpin()
	schedule, chosen, moment := in.boats(boats), in.option(option), in.moment("now", now)
	if in.err != nil {
		return nil, in.err
	}

	return p.reschedule(func(heap *C.rivertrips_Heap, river C.uint64_t, result *C.rivertrips_BoatListOrMistake) C.rivertrips_TryStatus {
		return C.rivertrips_try_book(heap, schedule, &chosen, river, moment, result)
	})
}

// Cancel returns a new schedule without the party's pickup and drop-off. A trip that's left with no
// stops goes too, if it ends where it starts. If that was the boat's only trip, its LiesAt is set to
// that landing. The party can then ask again with the same id. The error is ErrNotBooked if no party
// has the id.
//
// The trip is timed as it stands and as far as it goes, even if it starts before sunrise. A stop has
// times if the boat meets no impassable leg before it, and finishes it by sunset.
//
// The error is ErrTooLate once the boat has set off for the party. That's when the last stop that has
// times before the party's pickup finished before now. If there's no such stop, it's when the trip
// started before now.
//
// The error is ErrSpoilsTrip if the river is so much worse for what's left of the trip that another
// party's stop that has times would lose them, or newly miss its window. Stops without times aren't
// checked. A trip that can be timed to its end also has to stay so, and mustn't newly be late for the
// boat's next trip.
//
// If goroutines share a schedule, hold a lock as for Book.
func (p Planner) Cancel(boats []Boat, party PartyID, now time.Time) ([]Boat, error) {
	var in encoder
	defer in.pins.Unpin()
	schedule, moment := in.boats(boats), in.moment("now", now)
	if in.err != nil {
		return nil, in.err
	}

	return p.reschedule(func(heap *C.rivertrips_Heap, river C.uint64_t, result *C.rivertrips_BoatListOrMistake) C.rivertrips_TryStatus {
		return C.rivertrips_try_cancel_ride(heap, schedule, C.int64_t(party), river, moment, result)
	})
}

// reschedule makes a call of the library that returns a new schedule.
func (p Planner) reschedule(
	call func(*C.rivertrips_Heap, C.uint64_t, *C.rivertrips_BoatListOrMistake) C.rivertrips_TryStatus,
) (boats []Boat, err error) {
	var result C.rivertrips_BoatListOrMistake
	err = p.run(func(heap *C.rivertrips_Heap, river C.uint64_t) C.rivertrips_TryStatus {
		return call(heap, river, &result)
	}, func(out decoder) error {
		if result.kind != C.rivertrips_BoatListOrMistake_ok {
			return mistake(payload[C.rivertrips_Mistake](&result.anon0))
		}
		list := payload[C.rivertrips_BoatList](&result.anon0)
		boats = decodeAll(list.data, list.size, out.boat)
		return nil
	})
	return boats, err
}

// run makes one call of the library, and lets read copy its result before that's freed.
func (p Planner) run(
	call func(*C.rivertrips_Heap, C.uint64_t) C.rivertrips_TryStatus,
	read func(decoder) error,
) error {
	if p.Zone == nil || p.TravelTime == nil {
		return fmt.Errorf("%w: a Planner needs a Zone and a TravelTime", ErrInvalid)
	}

	asked := &river{planner: p, answers: map[C.rivertrips_Leg]C.rivertrips_DurationOrNone{}}
	handle := cgo.NewHandle(asked)
	defer handle.Delete()

	heap := (*C.rivertrips_Heap)(C.calloc(1, C.sizeof_rivertrips_Heap))
	defer C.free(unsafe.Pointer(heap))
	defer C.rivertrips_free_heap(heap)

	// Why a call stopped belongs to its thread. The unlock isn't deferred, so that if TravelTime
	// ends the goroutine, Go throws away the thread and the library's half-finished call with it.
	var stopped error
	runtime.LockOSThread()
	if call(heap, C.uint64_t(handle)) != C.rivertrips_RETURNED {
		stopped = fmt.Errorf("the library stopped: %s", C.GoString(C.rivertrips_stopped()))
	}
	runtime.UnlockOSThread()

	switch {
	case asked.panicked != nil:
		panic(asked.panicked)
	case asked.err != nil:
		return asked.err
	case stopped != nil:
		return stopped
	}
	return read(decoder{p.Zone})
}

func mistake(m C.rivertrips_Mistake) error {
	invalid := func(format string) error {
		return fmt.Errorf("%w: "+format, ErrInvalid, payload[C.int64_t](&m.anon0))
	}
	switch m.kind {
	case C.rivertrips_Mistake_repeated_boat:
		return invalid("two boats have the id %d")
	case C.rivertrips_Mistake_repeated_trip:
		return invalid("two trips have the id %d")
	case C.rivertrips_Mistake_trip_out_of_order:
		return invalid("trip %d starts earlier than the trip before it")
	case C.rivertrips_Mistake_trip_starts_elsewhere:
		return invalid("trip %d doesn't start where the trip before it ends")
	case C.rivertrips_Mistake_repeated_party:
		return invalid("party %d is picked up twice")
	case C.rivertrips_Mistake_unpaired_stop:
		return invalid("party %d needs a pickup and then a matching drop-off on one trip")
	case C.rivertrips_Mistake_already_booked:
		return ErrAlreadyBooked
	case C.rivertrips_Mistake_trip_id_taken:
		return invalid("a trip already has the id %d")
	case C.rivertrips_Mistake_stale_option:
		return ErrStale
	case C.rivertrips_Mistake_not_booked:
		return ErrNotBooked
	case C.rivertrips_Mistake_too_late:
		return ErrTooLate
	case C.rivertrips_Mistake_spoils_trip:
		return fmt.Errorf("%w: %v", ErrSpoilsTrip, obstacle(payload[C.rivertrips_Obstacle](&m.anon0)))
	}
	panic(fmt.Sprintf("rivertrips: unknown mistake %d", m.kind))
}
