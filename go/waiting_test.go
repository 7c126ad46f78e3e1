package rivertrips

import (
	"slices"
	"testing"
	"time"
)

// The boat waits at the airstrip from 8:00. The flight boards at 9:30, and goes ashore at 10:35.
func meetingTheFlight() []Boat {
	trip := idle(70, lodge, 7)
	trip.Stops = []Stop{{flight, Pickup}, {flight, Dropoff}}
	return []Boat{{ID: 7, Seats: 8, BaggageLimitKg: 160, Trips: []Trip{trip}}}
}

func withWindow(riders Party, earliest, latest time.Time) Party {
	riders.Pickup.Earliest, riders.Pickup.Latest = earliest, latest
	return riders
}

func whileItWaits(riders Party, now time.Time) request {
	return request{planner: steadyRiver, boats: meetingTheFlight(), riders: riders, now: now}
}

// expectOffer checks the option's stops and when each begins, and that it can be booked at once.
func expectOffer(t *testing.T, riders Party, now time.Time, stops []Stop, begins ...time.Time) Option {
	t.Helper()
	answer := whileItWaits(riders, now).askAndBookEach(t)
	if len(answer.Options) != 1 {
		t.Fatalf("got %+v", answer)
	}
	option := answer.Options[0]
	expectEqual(t, option.Trip.Stops, stops)
	for at, visit := range option.Visits {
		expectEqual(t, visit.Begins, begins[at])
	}
	return option
}

// expectSideTrip checks that the party gets to the village and the boat back, in time for the
// flight. In the option, the party's pickup window has this opening.
func expectSideTrip(t *testing.T, riders Party, now, opening, boards time.Time) Option {
	t.Helper()
	booked := withWindow(riders, opening, riders.Pickup.Latest)
	option := expectOffer(t, riders, now,
		[]Stop{{booked, Pickup}, {booked, Dropoff}, {flight, Pickup}, {flight, Dropoff}},
		boards, boards.Add(25*time.Minute), clock(9, 30), clock(10, 35))
	expectEqual(t, option.Ends, clock(10, 40))
	expectEqual(t, option.Disruption, Disruption{RideTime: 25 * time.Minute})
	return option
}

func obstaclesAt(t *testing.T, riders Party, now time.Time) []Obstacle {
	t.Helper()
	answer := whileItWaits(riders, now).ask(t)
	if len(answer.Options) > 0 {
		t.Fatalf("got %+v", answer.Options)
	}
	return answer.RuledOut[0].Refusals[0].Obstacles
}

func TestAWaitingBoatTakesGuestsWhoAreOnItsLanding(t *testing.T) {
	option := expectSideTrip(t, bystanders, clock(8, 22), clock(8, 25), clock(8, 25))
	noOpening := withWindow(bystanders, time.Time{}, clock(8, 45))
	expectEqual(t, whileItWaits(noOpening, clock(8, 22)).ask(t).Options, []Option{option})
}

func TestBoardingBeginsOnTheFirstMarkThatIsNowOrLater(t *testing.T) {
	expectSideTrip(t, bystanders, clock(8, 20), clock(8, 20), clock(8, 20))
	expectSideTrip(t, bystanders, clock(8, 20).Add(tick), clock(8, 25), clock(8, 25))
}

func TestTheMarksAreCountedInUTC(t *testing.T) {
	p := steadyRiver
	p.Zone = time.FixedZone("odd", 2*60)
	answer, err := p.Options(meetingTheFlight(), bystanders, clock(8, 22).In(p.Zone))
	expectEqual(t, err, nil)
	expectEqual(t, answer.Options[0].Visits[0].Begins, clock(8, 25).In(p.Zone))
}

func TestAnOptionWithAMovedWindowCanBeKeptAsJSON(t *testing.T) {
	option := throughJSON(t, whileItWaits(bystanders, clock(8, 22)).ask(t).Options[0])
	expectEqual(t, option.WindowMoved, true)
	_, err := steadyRiver.Book(meetingTheFlight(), option, clock(8, 24))
	expectEqual(t, err, nil)
}

func TestAClerkHasUntilBoardingBegins(t *testing.T) {
	option := expectSideTrip(t, bystanders, clock(8, 22), clock(8, 25), clock(8, 25))
	want := meetingTheFlight()
	want[0].Trips[0] = option.Trip
	for _, now := range []time.Time{clock(8, 24), clock(8, 25)} {
		booked, err := steadyRiver.Book(meetingTheFlight(), option, now)
		expectEqual(t, err, nil)
		expectEqual(t, booked, want)
	}

	late := clock(8, 25).Add(time.Second)
	_, err := steadyRiver.Book(meetingTheFlight(), option, late)
	expectError(t, err, ErrStale, "")
	expectSideTrip(t, bystanders, late, clock(8, 30), clock(8, 30))
}

func TestBoardingBeginsAsTheWindowClosesIfThatIsSooner(t *testing.T) {
	expectSideTrip(t, withWindow(bystanders, clock(8, 15), clock(8, 23)), clock(8, 22), clock(8, 23), clock(8, 23))
}

func TestAWindowThatHasClosedStaysClosed(t *testing.T) {
	expectEqual(t, obstaclesAt(t, withWindow(bystanders, clock(8, 15), clock(8, 21)), clock(8, 22)),
		[]Obstacle{Passed{}, MissedWindow{2, Pickup, 74 * time.Minute}})
}

func TestBoardingAWaitingBoatIsRankedLikeAnyOtherPlacement(t *testing.T) {
	riders := withWindow(bystanders, clock(8, 15), clock(10, 0))
	riders.Dropoff = flight.Dropoff

	first := withWindow(riders, clock(8, 25), clock(10, 0))
	option := expectOffer(t, riders, clock(8, 22),
		[]Stop{{first, Pickup}, {flight, Pickup}, {flight, Dropoff}, {first, Dropoff}},
		clock(8, 25), clock(9, 30), clock(10, 35), clock(10, 40))
	expectEqual(t, option.Disruption.Total, 5*time.Minute)

	option = expectOffer(t, riders, clock(9, 27),
		[]Stop{{flight, Pickup}, {riders, Pickup}, {flight, Dropoff}, {riders, Dropoff}},
		clock(9, 30), clock(9, 35), clock(10, 40), clock(10, 45))
	expectEqual(t, option.Disruption.Total, 30*time.Minute)
}

func TestAWaitingBoatIsBlamedForTheLimitThatItWouldBreak(t *testing.T) {
	crowd := bystanders
	crowd.Guests = 9
	expectEqual(t, obstaclesAt(t, crowd, clock(8, 22)), []Obstacle{TooFewSeats{1}})
}

func TestABoatThatIsOnItsWayLeavesTheWindowAlone(t *testing.T) {
	expectSideTrip(t, withWindow(bystanders, time.Time{}, clock(8, 45)), clock(7, 30), time.Time{}, clock(8, 0))
}

func TestAWaitingBoatIsNotSentToAnotherLanding(t *testing.T) {
	riders := bystanders
	riders.Pickup.Landing, riders.Dropoff.Landing = village, airstrip
	if obstacles := obstaclesAt(t, riders, clock(8, 22)); !slices.Contains(obstacles, Obstacle(Passed{})) {
		t.Errorf("got %v", obstacles)
	}
}

func TestABookingOnAWaitingBoatCannotBeUndone(t *testing.T) {
	r := request{planner: steadyRiver, boats: busyDay()[:1], riders: bystanders, now: clock(8, 21)}
	r.riders.ID = 9
	expectNoCancel(t, steadyRiver, r.boats, arriving, r.now, ErrTooLate, "")

	option := r.expectOptions(t, "boat 1, trip 11: 07:00 08:25 08:50 10:40, total 0").Options[0]
	booked := r.book(t, option)
	expectNoCancel(t, steadyRiver, booked, r.riders, r.now, ErrTooLate, "")

	// The boat now has their ride to make before it sets off for the arriving party.
	asBooked := withWindow(r.riders, clock(8, 25), clock(8, 45))
	expectEqual(t, cancel(t, steadyRiver, booked, arriving, r.now)[0].Trips,
		[]Trip{fromLodge(11, 7, lodge, departing, asBooked)})
}
