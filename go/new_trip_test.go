package rivertrips

import (
	"encoding/json"
	"testing"
	"time"
)

// A callOut is a request with terms. As it comes, it's made at noon for guests on a 14:00 flight.
// Boat 1 has been back at the lodge since 10:40, and boat 2 has no trips.
type callOut struct {
	planner Planner
	boats   []Boat
	riders  Party
	terms   Terms
	now     time.Time
}

func newCallOut() callOut {
	morning := idle(11, lodge, 7)
	morning.Stops = []Stop{{flight, Pickup}, {flight, Dropoff}}
	return callOut{
		planner: steadyRiver,
		boats: []Boat{
			{ID: 1, Seats: 8, BaggageLimitKg: 160, Trips: []Trip{morning}},
			{ID: 2, Seats: 4, BaggageLimitKg: 80},
		},
		riders: Party{ID: 2, Guests: 2, BaggageKg: 30,
			Pickup: callAt(airstrip, clock(14, 0), clock(14, 30)), Dropoff: callAt(lodge, time.Time{}, clock(17, 0))},
		terms: Terms{ID: 50, Sunrise: clock(6, 0), Sunset: clock(18, 0),
			Notice: 20 * time.Minute, Charge: 30 * time.Minute, Home: lodge},
		now: clock(12, 0),
	}
}

func (c callOut) options() (Answer, error) {
	return c.planner.OptionsWithNewTrips(c.boats, c.riders, c.terms, c.now)
}

// ask also checks that each option can be booked at once.
func (c callOut) ask(t *testing.T) Answer {
	t.Helper()
	answer, err := c.options()
	if err != nil {
		t.Fatal(err)
	}
	for _, option := range answer.Options {
		c.book(t, option)
	}
	return answer
}

func (c callOut) book(t *testing.T, option Option) []Boat {
	t.Helper()
	booked, err := c.planner.Book(c.boats, option, c.now)
	if err != nil {
		t.Fatal(err)
	}
	return booked
}

func TestANewTripHasItsTermsAndTheWholeTimetable(t *testing.T) {
	c := newCallOut()
	first := Option{
		Boat: 1, Trip: idle(50, lodge, 13), NewTrip: &c.terms, PickupAt: 0, DropoffAt: 1,
		Visits: []Visit{
			{clock(14, 0), clock(14, 0), clock(14, 5), Load{2, 30}},
			{clock(15, 5), clock(15, 5), clock(15, 10), Load{0, 0}},
		},
		Ends:       clock(15, 10),
		Disruption: Disruption{Total: 160 * time.Minute, RideTime: 65 * time.Minute, ExtraTime: 130 * time.Minute},
	}
	first.Trip.Stops = []Stop{{c.riders, Pickup}, {c.riders, Dropoff}}
	second := first
	second.Boat = 2

	expectEqual(t, c.ask(t), Answer{Options: []Option{first, second}})
	c.now = clock(5, 0)
	expectEqual(t, c.ask(t).Options[:2], []Option{first, second})
	expectEqual(t, c.boats, newCallOut().boats)
}

func TestASavedNewTripCanBeBookedWhileTheCrewHasItsNotice(t *testing.T) {
	c := newCallOut()
	c.now = clock(5, 0)
	for at, offered := range c.ask(t).Options[:2] {
		saved, err := json.Marshal(offered)
		expectEqual(t, err, nil)
		var option Option
		expectEqual(t, json.Unmarshal(saved, &option), nil)

		want := newCallOut().boats
		want[at].Trips = append(want[at].Trips, offered.Trip)
		c.now = clock(12, 40)
		expectEqual(t, c.book(t, option), want)
		_, err = c.planner.Book(c.boats, option, c.now.Add(time.Second))
		expectError(t, err, ErrStale, "")
	}
}

func TestInvalidTermsAreNamed(t *testing.T) {
	for _, invalid := range []struct {
		spoil func(*Terms)
		want  string
	}{
		{func(t *Terms) { t.ID = 11 }, "a trip already has the id 11"},
		{func(t *Terms) { t.Notice = -time.Minute }, "terms for trip 50: Notice is negative"},
		{func(t *Terms) { t.Notice = -1 }, "Notice is negative"},
		{func(t *Terms) { t.Charge = -time.Minute }, "Charge is negative"},
		{func(t *Terms) { t.Sunset = clock(5, 59) }, "Sunset is before Sunrise"},
		{func(t *Terms) { t.Sunset = clock(30, 1) }, "Sunset is over 24 hours after Sunrise"},
		{func(t *Terms) { t.Sunset = clock(30, 0).Add(tick) }, "Sunset is over 24 hours after Sunrise"},
		{func(t *Terms) { *t = Terms{} }, "Sunrise isn't set"},
	} {
		c := newCallOut()
		invalid.spoil(&c.terms)
		_, err := c.options()
		expectError(t, err, ErrInvalid, invalid.want)
	}

	for sunset, options := range map[time.Time]int{clock(6, 0): 0, clock(30, 0): 2} {
		c := newCallOut()
		c.terms.Sunset = sunset
		expectEqual(t, len(c.ask(t).Options), options)
	}
}
