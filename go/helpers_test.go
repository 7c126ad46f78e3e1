// The calls and checks that the tests of more than one file share.

package rivertrips

import (
	"encoding/json"
	"errors"
	"fmt"
	"reflect"
	"strings"
	"testing"
	"time"
)

// A request has all that goes into asking for options.
type request struct {
	planner Planner
	boats   []Boat
	riders  Party
	terms   *Terms
	now     time.Time
}

// newRequest is made at 6:00, and has no terms.
func newRequest(p Planner, boats []Boat, riders Party) request {
	return request{planner: p, boats: boats, riders: riders, now: clock(6, 0)}
}

func (r request) options() (Answer, error) {
	if r.terms == nil {
		return r.planner.Options(r.boats, r.riders, r.now)
	}
	return r.planner.OptionsWithNewTrips(r.boats, r.riders, *r.terms, r.now)
}

func (r request) ask(t *testing.T) Answer {
	t.Helper()
	answer, err := r.options()
	if err != nil {
		t.Fatal(err)
	}
	return answer
}

// askAndBookEach also checks that each option can be booked at once. It leaves r.boats as it was.
func (r request) askAndBookEach(t *testing.T) Answer {
	t.Helper()
	answer := r.ask(t)
	for _, option := range answer.Options {
		r.book(t, option)
	}
	return answer
}

func (r request) book(t *testing.T, option Option) []Boat {
	t.Helper()
	booked, err := r.planner.Book(r.boats, option, r.now)
	if err != nil {
		t.Fatal(err)
	}
	return booked
}

func cancel(t *testing.T, p Planner, boats []Boat, riders Party, now time.Time) []Boat {
	t.Helper()
	remaining, err := p.Cancel(boats, riders.ID, now)
	if err != nil {
		t.Fatal(err)
	}
	return remaining
}

// throughJSON returns the option as it is once it has been saved and read back.
func throughJSON(t *testing.T, option Option) (restored Option) {
	t.Helper()
	saved, err := json.Marshal(option)
	expectEqual(t, err, nil)
	expectEqual(t, json.Unmarshal(saved, &restored), nil)
	return restored
}

func expectEqual(t *testing.T, got, want any) {
	t.Helper()
	if !reflect.DeepEqual(got, want) {
		t.Errorf("\n got %+v\nwant %+v", got, want)
	}
}

func expectError(t *testing.T, err, kind error, text string) {
	t.Helper()
	if !errors.Is(err, kind) || !strings.Contains(err.Error(), text) {
		t.Errorf("got the error %v, want %q with %q", err, kind, text)
	}
}

// expectNoCancel checks that a cancellation is refused for this reason, and for no other.
func expectNoCancel(t *testing.T, p Planner, boats []Boat, riders Party, now time.Time, reason error, text string) {
	t.Helper()
	remaining, err := p.Cancel(boats, riders.ID, now)
	expectEqual(t, remaining, []Boat(nil))
	expectError(t, err, reason, text)
	for _, other := range []error{ErrInvalid, ErrNotBooked, ErrTooLate, ErrSpoilsTrip} {
		expectEqual(t, errors.Is(err, other), other == reason)
	}
}

// expectOptions checks each option's boat and trip, when it starts, when the party boards and goes
// ashore, when it ends, and its total in minutes.
func (r request) expectOptions(t *testing.T, want ...string) Answer {
	t.Helper()
	answer := r.askAndBookEach(t)
	var got []string
	for _, o := range answer.Options {
		line := fmt.Sprintf("boat %d, trip %d:", o.Boat, o.Trip.ID)
		if o.NewTrip != nil {
			line = fmt.Sprintf("boat %d, new trip %d:", o.Boat, o.Trip.ID)
		}
		for _, at := range []time.Time{o.Trip.Starts, o.Visits[o.PickupAt].Begins, o.Visits[o.DropoffAt].Begins, o.Ends} {
			line += at.Format(" 15:04")
		}
		got = append(got, fmt.Sprintf("%s, total %v", line, o.Disruption.Total.Minutes()))
	}
	expectEqual(t, got, want)
	return answer
}

func tripIDs(boat Boat) (ids []TripID) {
	for _, trip := range boat.Trips {
		ids = append(ids, trip.ID)
	}
	return ids
}
