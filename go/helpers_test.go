// The calls and checks that the tests of more than one file share.

package rivertrips

import (
	"errors"
	"fmt"
	"reflect"
	"strings"
	"testing"
	"time"
)

func ask(t *testing.T, p Planner, boats []Boat, riders Party) Answer {
	t.Helper()
	answer, err := p.Options(boats, riders, clock(6, 0))
	if err != nil {
		t.Fatal(err)
	}
	return answer
}

func (c callOut) options() (Answer, error) {
	return c.planner.OptionsWithNewTrips(c.boats, c.riders, c.terms, c.now)
}

// ask also checks that each option can be booked at once.
func (c callOut) ask(t *testing.T) Answer {
	t.Helper()
	answer, err := c.options()
	if err != nil {
		t.Fatal(err)
	}
	for _, option := range answer.Options {
		c.book(t, option)
	}
	return answer
}

func (c callOut) book(t *testing.T, option Option) []Boat {
	t.Helper()
	booked, err := c.planner.Book(c.boats, option, c.now)
	if err != nil {
		t.Fatal(err)
	}
	return booked
}

func cancel(t *testing.T, p Planner, boats []Boat, riders Party, now time.Time) []Boat {
	t.Helper()
	remaining, err := p.Cancel(boats, riders.ID, now)
	if err != nil {
		t.Fatal(err)
	}
	return remaining
}

func expectEqual(t *testing.T, got, want any) {
	t.Helper()
	if !reflect.DeepEqual(got, want) {
		t.Errorf("\n got %+v\nwant %+v", got, want)
	}
}

func expectError(t *testing.T, err, kind error, text string) {
	t.Helper()
	if !errors.Is(err, kind) || !strings.Contains(err.Error(), text) {
		t.Errorf("got the error %v, want %q with %q", err, kind, text)
	}
}

// expectOptions checks each option's boat and trip, when it starts, when the party boards and goes
// ashore, when it ends, and its total in minutes.
func (c callOut) expectOptions(t *testing.T, want ...string) Answer {
	t.Helper()
	answer := c.ask(t)
	var got []string
	for _, o := range answer.Options {
		line := fmt.Sprintf("boat %d, trip %d:", o.Boat, o.Trip.ID)
		if o.NewTrip != nil {
			line = fmt.Sprintf("boat %d, new trip %d:", o.Boat, o.Trip.ID)
		}
		for _, at := range []time.Time{o.Trip.Starts, o.Visits[o.PickupAt].Begins, o.Visits[o.DropoffAt].Begins, o.Ends} {
			line += at.Format(" 15:04")
		}
		got = append(got, fmt.Sprintf("%s, total %v", line, o.Disruption.Total.Minutes()))
	}
	expectEqual(t, got, want)
	return answer
}

func tripIDs(boat Boat) (ids []TripID) {
	for _, trip := range boat.Trips {
		ids = append(ids, trip.ID)
	}
	return ids
}
