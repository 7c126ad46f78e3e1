package rivertrips

// #include "lib/rivertrips.h"
// typedef const rivertrips_Leg const_leg;
import "C"

import (
	"errors"
	"fmt"
	"runtime/cgo"
	"time"
)

// A Leg is a passage between two different landings.
type Leg struct {
	From, To LandingID
	Departs  time.Time
	Load     Load
}

// ErrImpassable is what TravelTime returns for a leg that the boat can't make.
var ErrImpassable = errors.New("impassable")

// A river answers the library's questions during one request.
type river struct {
	planner Planner
	// The library's proofs assume that a leg always gets the same answer. This makes it so, even
	// if TravelTime reads a live gauge.
	answers map[C.rivertrips_Leg]C.rivertrips_DurationOrNone
	// Once either is set, new legs are closed so that the search runs out, and its result is dropped.
	err      error
	panicked any
}

//export rivertrips_River_travel_time
func rivertrips_River_travel_time(id C.uint64_t, leg *C.const_leg) C.rivertrips_DurationOrNone {
	r := cgo.Handle(id).Value().(*river)
	key := C.rivertrips_Leg(*leg)
	answer, known := r.answers[key]
	if !known && r.err == nil && r.panicked == nil {
		answer = r.ask(decoder{r.planner.Zone}.leg(key))
		r.answers[key] = answer
	}
	return answer
}

func (r *river) ask(leg Leg) (answer C.rivertrips_DurationOrNone) {
	// A panic mustn't unwind through the library, so it's raised again afterward.
	defer func() { r.panicked = recover() }()

	takes, err := r.planner.TravelTime(leg)
	if err == nil && takes < 0 {
		err = fmt.Errorf("%w: %v is negative", ErrInvalid, takes)
	}
	if err == nil {
		return C.rivertrips_DurationOrNone{is_some: true, value: micros(takes)}
	}
	if !errors.Is(err, ErrImpassable) {
		r.err = fmt.Errorf("travel time from landing %d to %d: %w", leg.From, leg.To, err)
	}
	return C.rivertrips_DurationOrNone{is_some: false}
}
