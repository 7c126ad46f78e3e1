// The calls into the Stet library, one for each of its exports, and the cgo that they share.

package rivertrips

// #cgo LDFLAGS: ${SRCDIR}/lib/librivertrips.a
// #include <stdlib.h>
// #include "lib/rivertrips.h"
import "C"

import (
	"embed"
	"fmt"
	"runtime"
	"runtime/cgo"
	"time"
	"unsafe"
)

// Go doesn't follow an #include or LDFLAGS into lib. This makes its cache notice a new build, and
// makes go mod vendor copy the files.
//
//go:embed lib
var _ embed.FS

func (p Planner) findOptions(boats []Boat, party Party, terms *Terms, now time.Time) (answer Answer, err error) {
	var in encoder
	defer in.pins.Unpin()
	schedule := in.boats(boats)
	request := C.rivertrips_Request{party: in.party(party), now: in.moment("now", now)}
	newTrip := in.terms(terms)
	if in.err != nil {
		return Answer{}, in.err
	}

	var result C.rivertrips_AnswerOrMistake
	err = p.run(func(heap *C.rivertrips_Heap, river C.uint64_t) C.rivertrips_TryStatus {
		request.river = river
		return C.rivertrips_try_find_options(heap, schedule, &request, newTrip, &result)
	}, func(out decoder) error {
		if result.kind != C.rivertrips_AnswerOrMistake_ok {
			return mistake(payload[C.rivertrips_Mistake](&result.anon0))
		}
		answer = out.answer(payload[C.rivertrips_Answer](&result.anon0))
		return nil
	})
	return answer, err
}

func (p Planner) book(boats []Boat, option Option, now time.Time) ([]Boat, error) {
	var in encoder
	defer in.pins.Unpin()
	schedule, chosen, moment := in.boats(boats), in.option(option), in.moment("now", now)
	if in.err != nil {
		return nil, in.err
	}

	return p.reschedule(func(heap *C.rivertrips_Heap, river C.uint64_t, result *C.rivertrips_BoatListOrMistake) C.rivertrips_TryStatus {
		return C.rivertrips_try_book(heap, schedule, &chosen, river, moment, result)
	})
}

func (p Planner) cancelRide(boats []Boat, party PartyID, now time.Time) ([]Boat, error) {
	var in encoder
	defer in.pins.Unpin()
	schedule, moment := in.boats(boats), in.moment("now", now)
	if in.err != nil {
		return nil, in.err
	}

	return p.reschedule(func(heap *C.rivertrips_Heap, river C.uint64_t, result *C.rivertrips_BoatListOrMistake) C.rivertrips_TryStatus {
		return C.rivertrips_try_cancel_ride(heap, schedule, C.int64_t(party), river, moment, result)
	})
}

// reschedule makes a call of the library that returns a new schedule.
func (p Planner) reschedule(
	call func(*C.rivertrips_Heap, C.uint64_t, *C.rivertrips_BoatListOrMistake) C.rivertrips_TryStatus,
) (boats []Boat, err error) {
	var result C.rivertrips_BoatListOrMistake
	err = p.run(func(heap *C.rivertrips_Heap, river C.uint64_t) C.rivertrips_TryStatus {
		return call(heap, river, &result)
	}, func(out decoder) error {
		if result.kind != C.rivertrips_BoatListOrMistake_ok {
			return mistake(payload[C.rivertrips_Mistake](&result.anon0))
		}
		list := payload[C.rivertrips_BoatList](&result.anon0)
		boats = decodeAll(list.data, list.size, out.boat)
		return nil
	})
	return boats, err
}

// run makes one call of the library, and lets read copy its result before that's freed.
func (p Planner) run(
	call func(*C.rivertrips_Heap, C.uint64_t) C.rivertrips_TryStatus,
	read func(decoder) error,
) error {
	if p.Zone == nil || p.TravelTime == nil {
		return fmt.Errorf("%w: a Planner needs a Zone and a TravelTime", ErrInvalid)
	}

	asked := &river{planner: p, answers: map[C.rivertrips_Leg]C.rivertrips_DurationOrNone{}}
	handle := cgo.NewHandle(asked)
	defer handle.Delete()

	heap := (*C.rivertrips_Heap)(C.calloc(1, C.sizeof_rivertrips_Heap))
	defer C.free(unsafe.Pointer(heap))
	defer C.rivertrips_free_heap(heap)

	// Why a call stopped belongs to its thread. The unlock isn't deferred, so that if TravelTime
	// ends the goroutine, Go throws away the thread and the library's half-finished call with it.
	var stopped error
	runtime.LockOSThread()
	if call(heap, C.uint64_t(handle)) != C.rivertrips_RETURNED {
		stopped = fmt.Errorf("the library stopped: %s", C.GoString(C.rivertrips_stopped()))
	}
	runtime.UnlockOSThread()

	switch {
	case asked.panicked != nil:
		panic(asked.panicked)
	case asked.err != nil:
		return asked.err
	case stopped != nil:
		return stopped
	}
	return read(decoder{p.Zone})
}
