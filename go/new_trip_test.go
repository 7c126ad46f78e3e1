package rivertrips

import (
	"testing"
	"time"
)

func TestANewTripHasItsTermsAndTheWholeTimetable(t *testing.T) {
	c := newCallOut()
	first := Option{
		Boat: 1, Trip: idle(50, lodge, 13), NewTrip: c.terms, PickupAt: 0, DropoffAt: 1,
		Visits: []Visit{
			{clock(14, 0), clock(14, 0), clock(14, 5), Load{2, 30}},
			{clock(15, 5), clock(15, 5), clock(15, 10), Load{0, 0}},
		},
		Ends:       clock(15, 10),
		Disruption: Disruption{Total: 160 * time.Minute, RideTime: 65 * time.Minute, ExtraTime: 130 * time.Minute},
	}
	first.Trip.Stops = []Stop{{c.riders, Pickup}, {c.riders, Dropoff}}
	second := first
	second.Boat = 2

	expectEqual(t, c.askAndBookEach(t), Answer{Options: []Option{first, second}})
	c.now = clock(5, 0)
	expectEqual(t, c.askAndBookEach(t).Options[:2], []Option{first, second})
	expectEqual(t, c.boats, newCallOut().boats)
}

func TestASavedNewTripCanBeBookedWhileTheCrewHasItsNotice(t *testing.T) {
	c := newCallOut()
	c.now = clock(5, 0)
	for at, offered := range c.askAndBookEach(t).Options[:2] {
		option := throughJSON(t, offered)
		want := newCallOut().boats
		want[at].Trips = append(want[at].Trips, offered.Trip)
		c.now = clock(12, 40)
		expectEqual(t, c.book(t, option), want)
		_, err := c.planner.Book(c.boats, option, c.now.Add(time.Second))
		expectError(t, err, ErrStale, "")
	}
}

func TestInvalidTermsAreNamed(t *testing.T) {
	for _, invalid := range []struct {
		spoil func(*Terms)
		want  string
	}{
		{func(t *Terms) { t.ID = 11 }, "a trip already has the id 11"},
		{func(t *Terms) { t.Notice = -time.Minute }, "terms for trip 50: Notice is negative"},
		{func(t *Terms) { t.Notice = -1 }, "Notice is negative"},
		{func(t *Terms) { t.Charge = -time.Minute }, "Charge is negative"},
		{func(t *Terms) { t.Sunset = clock(5, 59) }, "Sunset is before Sunrise"},
		{func(t *Terms) { t.Sunset = clock(30, 1) }, "Sunset is over 24 hours after Sunrise"},
		{func(t *Terms) { t.Sunset = clock(30, 0).Add(tick) }, "Sunset is over 24 hours after Sunrise"},
		{func(t *Terms) { *t = Terms{} }, "Sunrise isn't set"},
	} {
		c := newCallOut()
		invalid.spoil(c.terms)
		_, err := c.options()
		expectError(t, err, ErrInvalid, invalid.want)
	}

	for sunset, options := range map[time.Time]int{clock(6, 0): 0, clock(30, 0): 2} {
		c := newCallOut()
		c.terms.Sunset = sunset
		expectEqual(t, len(c.askAndBookEach(t).Options), options)
	}
}

func TestNewTripsAreRankedWithTheOthers(t *testing.T) {
	const stretched = "boat 1, trip 11: 07:00 14:00 15:05 15:10, total 270"
	c := newCallOut()
	c.now = clock(5, 0)
	c.expectOptions(t,
		"boat 1, new trip 50: 13:00 14:00 15:05 15:10, total 160",
		"boat 2, new trip 50: 13:00 14:00 15:05 15:10, total 160",
		stretched)

	c.terms.Charge = 140 * time.Minute
	tied := c.expectOptions(t,
		stretched,
		"boat 1, new trip 50: 13:00 14:00 15:05 15:10, total 270",
		"boat 2, new trip 50: 13:00 14:00 15:05 15:10, total 270")

	withoutTerms, err := c.planner.Options(c.boats, c.riders, c.now)
	expectEqual(t, err, nil)
	expectEqual(t, withoutTerms, Answer{Options: tied.Options[:1], RuledOut: []RuledOut{{2, []Refusal{noTrips}}}})
}

func TestTheCrewHasItsNotice(t *testing.T) {
	c := newCallOut()
	c.now = clock(12, 52)
	c.expectOptions(t,
		"boat 1, new trip 50: 13:15 14:15 15:20 15:25, total 160",
		"boat 2, new trip 50: 13:15 14:15 15:20 15:25, total 160")
	c.now = clock(13, 10)
	c.expectOptions(t,
		"boat 1, new trip 50: 13:30 14:30 15:35 15:40, total 160",
		"boat 2, new trip 50: 13:30 14:30 15:35 15:40, total 160")

	c.now = clock(13, 11)
	expectEqual(t, c.askAndBookEach(t), bothRuledOut(MissedWindow{2, Pickup, 5 * time.Minute}))
	c.now = clock(14, 10)
	expectEqual(t, c.askAndBookEach(t), bothRuledOut(MissedWindow{2, Pickup, 60 * time.Minute}))
	c.now = clock(14, 11)
	expectEqual(t, c.askAndBookEach(t), bothRuledOut(NoStartLeft{}))
	expectEqual(t, NoStartLeft{}.String(), "no start is left")
}

func TestABookedNewTripTakesItsIDAndCanBeJoined(t *testing.T) {
	first, second := newCallOut(), newCallOut()
	second.riders.ID = 3
	onBoat2 := second.askAndBookEach(t).Options[1]

	second.boats = first.book(t, first.askAndBookEach(t).Options[0])
	expectEqual(t, tripIDs(second.boats[0]), []TripID{11, 50})
	_, err := second.planner.Book(second.boats, onBoat2, second.now)
	expectError(t, err, ErrStale, "")
	_, err = second.options()
	expectError(t, err, ErrInvalid, "a trip already has the id 50")
	_, err = first.planner.Book(second.boats, first.askAndBookEach(t).Options[0], first.now)
	expectError(t, err, ErrAlreadyBooked, "")

	second.terms.ID = 51
	second.expectOptions(t,
		"boat 1, trip 50: 13:00 14:05 15:15 15:20, total 20",
		"boat 2, new trip 51: 13:00 14:00 15:05 15:10, total 160")
}

func TestANewTripIsBackForTheNextOne(t *testing.T) {
	const onBoat2 = "boat 2, new trip 50: 13:00 14:00 15:05 15:10, total 160"
	c := newCallOut()
	next := idle(12, lodge, 15)
	next.Starts, next.Destination = clock(15, 10), village
	c.boats[0].Trips = append(c.boats[0].Trips, next)
	answer := c.expectOptions(t, "boat 1, new trip 50: 13:00 14:00 15:05 15:10, total 160", onBoat2)
	expectEqual(t, tripIDs(c.book(t, answer.Options[0])[0]), []TripID{11, 50, 12})

	c.boats[0].Trips[1].Starts = clock(15, 5)
	expectEqual(t, c.expectOptions(t, onBoat2).RuledOut, []RuledOut{{1, []Refusal{
		goneBy,
		{Trip: 12, Obstacles: []Obstacle{OtherTime{}}},
		noNewTrip(LateForNextTrip{5 * time.Minute}, MissedWindow{2, Pickup, 5 * time.Minute}),
	}}})
}

func TestANewTripLeavesFromWhereTheBoatLies(t *testing.T) {
	c := newCallOut()
	c.boats[0].Trips[0].Destination = village
	next := idle(21, airstrip, 16)
	next.Starts, next.Destination = clock(16, 30), lodge
	c.boats[1].Trips = []Trip{next}

	options := c.expectOptions(t,
		"boat 1, new trip 50: 13:40 14:00 15:05 15:50, total 160",
		"boat 2, new trip 50: 14:00 14:00 15:05 16:10, total 160").Options
	for at, berth := range []LandingID{village, airstrip} {
		expectEqual(t, options[at].Trip.Origin, berth)
		expectEqual(t, options[at].Trip.Destination, berth)
	}
	expectEqual(t, tripIDs(c.book(t, options[1])[1]), []TripID{50, 21})
}

func TestANewTripWaitsUntilTheBoatIsBack(t *testing.T) {
	const onBoat2 = "boat 2, new trip 50: 08:20 08:20 09:05 09:50, total 120"
	c := newCallOut()
	c.now = clock(8, 0)
	c.riders.Pickup = callAt(lodge, clock(7, 45), clock(9, 30))
	c.riders.Dropoff = callAt(village, time.Time{}, clock(12, 0))
	answer := c.expectOptions(t, onBoat2)
	expectEqual(t, answer.Options[0].Trip.Stops, []Stop{{c.riders, Pickup}, {c.riders, Dropoff}})
	expectEqual(t, answer.Options[0].WindowMoved, false)
	expectEqual(t, answer.RuledOut[0].Refusals[1:], []Refusal{noNewTrip(HeldUp{11})})

	c.riders.Pickup.Latest = clock(11, 0)
	c.expectOptions(t,
		"boat 1, trip 11: 07:00 10:40 11:25 12:10, total 90",
		"boat 1, new trip 50: 10:40 10:40 11:25 12:10, total 120",
		onBoat2)
}

func TestANewTripStartsLaterToMissASquall(t *testing.T) {
	c := newCallOut()
	c.planner = onRiver(func(leg Leg) (time.Duration, error) {
		takes, err := steadyRiver.TravelTime(leg)
		if !leg.Departs.Before(clock(14, 0)) && leg.Departs.Before(clock(14, 20)) {
			takes += 30 * time.Minute
		}
		return takes, err
	})
	c.expectOptions(t,
		"boat 1, new trip 50: 13:15 14:15 15:20 15:25, total 160",
		"boat 2, new trip 50: 13:15 14:15 15:20 15:25, total 160")
}

func TestANewTripKeepsToTheSeatsAndTheDaylight(t *testing.T) {
	const onBoat1 = "boat 1, new trip 50: 13:00 14:00 15:05 15:10, total 160"
	c := newCallOut()
	c.riders.Guests = 5
	expectEqual(t, c.expectOptions(t, onBoat1).RuledOut, []RuledOut{{2, []Refusal{noNewTrip(TooFewSeats{1})}}})

	c = newCallOut()
	c.terms.Sunset = clock(15, 10)
	c.expectOptions(t, onBoat1, "boat 2, new trip 50: 13:00 14:00 15:05 15:10, total 160")
	c.terms.Sunset = clock(15, 9)
	expectEqual(t, c.askAndBookEach(t), bothRuledOut(AfterSunset{}))
}

func TestOnlyANewTripGoesStaleWhenItsIDIsTaken(t *testing.T) {
	r := afternoonRide(morningTrip(), afternoonTrip())
	r.terms = villageTerms()
	options := r.expectOptions(t,
		"boat 1, trip 12: 14:00 14:00 14:45 15:30, total 90",
		"boat 1, new trip 50: 14:00 14:00 14:45 15:30, total 90").Options

	r.boats = append(r.boats, Boat{ID: 2, Seats: 4, BaggageLimitKg: 80, Trips: []Trip{idle(50, lodge, 9)}})
	r.book(t, options[0])
	_, err := r.planner.Book(r.boats, options[1], r.now)
	expectError(t, err, ErrStale, "")
}
