package rivertrips

import (
	"errors"
	"slices"
	"sync"
	"testing"
	"time"
)

var (
	// They're on the same flight as the arriving party, and don't fit in the boat beside it.
	onStandby = Party{ID: 5, Guests: 5, BaggageKg: 50, Pickup: arriving.Pickup, Dropoff: arriving.Dropoff}
	// This guest is on the same flight as the departing party, and does fit.
	alsoDeparting  = Party{ID: 6, Guests: 1, BaggageKg: 10, Pickup: departing.Pickup, Dropoff: departing.Dropoff}
	arrivingAtDusk = Party{ID: 7, Guests: 2, BaggageKg: 30,
		Pickup: callAt(airstrip, clock(16, 55), clock(17, 30)), Dropoff: callAt(lodge, time.Time{}, clock(19, 0))}
)

func isToAirstrip(leg Leg) bool { return leg.From == lodge && leg.To == airstrip }

func isInTheMist(leg Leg) bool { return leg.Departs.Before(clock(7, 5)) }

// With five seats, trip 11 is already broken.
func TestCancellingFreesTheSeats(t *testing.T) {
	for _, seats := range []int{8, 5} {
		boats, want := busyDay(), busyDay()
		boats[0].Seats, want[0].Seats = seats, seats
		expectEqual(t, len(newRequest(steadyRiver, boats, onStandby).ask(t).Options), 0)

		remaining := cancel(t, steadyRiver, boats, arriving, clock(6, 0))
		want[0].Trips[0] = fromLodge(11, 7, lodge, departing)
		expectEqual(t, remaining, want)

		options := newRequest(steadyRiver, remaining, onStandby).ask(t).Options
		expectEqual(t, len(options), 1)
		option := options[0]
		expectEqual(t, option.Trip.ID, TripID(11))
		expectEqual(t, option.Visits[option.PickupAt].Begins, clock(9, 30))
		expectEqual(t, option.Visits[option.DropoffAt].Begins, clock(10, 35))
		expectEqual(t, option.Disruption.Total, 90*time.Minute)
	}
}

func TestCancellingLeavesTheGivenScheduleAlone(t *testing.T) {
	boats := busyDay()
	for _, riders := range []Party{departing, arriving, arrivingAtTwo, villageBound} {
		for _, boat := range cancel(t, steadyRiver, boats, riders, clock(6, 0)) {
			clear(boat.Trips[0].Stops) // Nor does the new one share memory with it.
			clear(boat.Trips)
		}
	}
	expectEqual(t, boats, busyDay())
}

func TestItIsTooLateOnceTheBoatHasSetOffForTheParty(t *testing.T) {
	closed := exceptFor(isToAirstrip, 0, ErrImpassable)
	for _, c := range []struct {
		planner    Planner
		riders     Party
		lastChance time.Time
	}{
		{steadyRiver, departing, clock(7, 0)},
		{steadyRiver, arriving, clock(8, 10)},
		{closed, arriving, clock(7, 5)},
		{closed, arrivingAtTwo, clock(13, 0)},
	} {
		expectEqual(t, cancel(t, c.planner, busyDay(), c.riders, c.lastChance),
			cancel(t, steadyRiver, busyDay(), c.riders, clock(6, 0)))
		expectNoCancel(t, c.planner, busyDay(), c.riders, c.lastChance.Add(time.Second), ErrTooLate, "")
	}
	expectNoCancel(t, steadyRiver, busyDay(), arriving, clock(12, 0), ErrTooLate, "")
}

func TestAnEmptiedTripStaysOnlyIfItEndsElsewhere(t *testing.T) {
	want := busyDay()
	want[1].Trips = want[1].Trips[1:]
	expectEqual(t, cancel(t, steadyRiver, busyDay(), arrivingAtTwo, clock(6, 0)), want)

	want = busyDay()
	want[1].Trips[1].Stops = nil
	expectEqual(t, cancel(t, steadyRiver, busyDay(), villageBound, clock(6, 0)), want)

	want = busyDay()
	want[0].Trips, want[0].LiesAt = nil, lyingAt(lodge)
	withoutDeparting := cancel(t, steadyRiver, busyDay(), departing, clock(6, 0))
	expectEqual(t, cancel(t, steadyRiver, withoutDeparting, arriving, clock(6, 0)), want)
}

func TestACancelledPartyCanAskAgain(t *testing.T) {
	remaining := cancel(t, steadyRiver, busyDay(), arriving, clock(6, 0))
	expectNoCancel(t, steadyRiver, remaining, arriving, clock(6, 0), ErrNotBooked, "")

	options := newRequest(steadyRiver, remaining, arriving).ask(t).Options
	expectEqual(t, len(options), 1)
	booked, err := steadyRiver.Book(remaining, options[0], clock(6, 0))
	expectEqual(t, err, nil)
	expectEqual(t, booked, busyDay())
}

func TestAnOptionGoesStaleWhenItsTripLosesAParty(t *testing.T) {
	option := newRequest(steadyRiver, busyDay(), alsoDeparting).ask(t).Options[0]
	expectEqual(t, option.Trip.ID, TripID(11))

	_, err := steadyRiver.Book(cancel(t, steadyRiver, busyDay(), arrivingAtTwo, clock(6, 0)), option, clock(6, 0))
	expectEqual(t, err, nil)
	_, err = steadyRiver.Book(cancel(t, steadyRiver, busyDay(), arriving, clock(6, 0)), option, clock(6, 0))
	expectError(t, err, ErrStale, "")
}

func TestCancellingNeedsInputThatMakesSense(t *testing.T) {
	boats := busyDay()
	boats[1].Trips[1].ID = 11
	expectNoCancel(t, steadyRiver, boats, departing, clock(6, 0), ErrInvalid, "two trips have the id 11")
	expectNoCancel(t, steadyRiver, busyDay(), departing, time.Time{}, ErrInvalid, "now isn't set")
	expectNoCancel(t, Planner{}, busyDay(), departing, clock(6, 0), ErrInvalid, "needs a Zone")
	expectNoCancel(t, steadyRiver, nil, departing, clock(6, 0), ErrNotBooked, "")
}

func TestAnErrorFromTheRiverIsNotTakenForAClosedPassage(t *testing.T) {
	noGauge := errors.New("no gauge")
	for _, now := range []time.Time{clock(6, 0), clock(8, 0)} {
		expectNoCancel(t, exceptFor(isToAirstrip, 0, noGauge), busyDay(), arriving, now, noGauge, "")
	}
}

// Without the departing party, the boat would leave at 7:00 and not at 7:05.
func TestACancellationThatWouldSpoilTheTripSaysHow(t *testing.T) {
	for text, p := range map[string]Planner{
		"party 2's pickup late by 1h0m0s": exceptFor(isInTheMist, 4*time.Hour, nil),
		"out after sunset":                exceptFor(isInTheMist, 11*time.Hour, nil),
		"can't get from landing 3 to 0":   exceptFor(isInTheMist, 0, ErrImpassable),
	} {
		expectNoCancel(t, p, busyDay(), departing, clock(6, 0), ErrSpoilsTrip, text)
	}
}

// intoTheDusk has one trip, whose last drop-off would end at 18:05.
func intoTheDusk() []Boat {
	boats := busyDay()[:1]
	boats[0].Trips[0] = fromLodge(11, 7, lodge, departing, arriving, arrivingAtDusk)
	return boats
}

// beforeDawn has one trip, which starts a minute before sunrise.
func beforeDawn() []Boat {
	boats := busyDay()[:1]
	boats[0].Trips[0].Sunrise = clock(7, 1)
	return boats
}

var mistyRiver = exceptFor(isInTheMist, 4*time.Hour, nil)

// withNoWayHome closes the river from the airstrip to the lodge, all day.
func withNoWayHome(p Planner) Planner {
	return onRiver(func(leg Leg) (time.Duration, error) {
		if leg.From == airstrip && leg.To == lodge {
			return 0, ErrImpassable
		}
		return p.TravelTime(leg)
	})
}

// Without the departing party, the boat would leave at 7:00 and not at 7:05.
func TestTroubleAtDuskOrDawnCostsNobodyTheirWindow(t *testing.T) {
	closed := exceptFor(isInTheMist, 0, ErrImpassable)
	for _, day := range []func() []Boat{intoTheDusk, beforeDawn} {
		expectNoCancel(t, mistyRiver, day(), departing, clock(6, 0), ErrSpoilsTrip, "party 2's pickup late by 1h0m0s")
		expectNoCancel(t, closed, day(), departing, clock(6, 0), ErrSpoilsTrip, "can't get from landing 3 to 0")

		want := day()
		want[0].Trips[0].Stops = want[0].Trips[0].Stops[2:]
		expectEqual(t, cancel(t, steadyRiver, day(), departing, clock(6, 0)), want)
	}
}

func TestAClosedPassageCostsNobodyAWindowBeforeIt(t *testing.T) {
	expectNoCancel(t, withNoWayHome(mistyRiver), intoTheDusk(), departing, clock(6, 0),
		ErrSpoilsTrip, "party 2's pickup late by 1h0m0s")

	remaining := cancel(t, withNoWayHome(steadyRiver), intoTheDusk(), departing, clock(6, 0))
	expectEqual(t, remaining[0].Trips, []Trip{fromLodge(11, 7, lodge, arriving, arrivingAtDusk)})
}

func TestItIsNotTooLateUntilTheLastStopWithTimesIsOver(t *testing.T) {
	for _, c := range []struct {
		planner    Planner
		day        func() []Boat
		riders     Party
		lastChance time.Time
	}{
		{steadyRiver, intoTheDusk, arriving, clock(8, 10)},
		{steadyRiver, intoTheDusk, arrivingAtDusk, clock(10, 40)},
		{steadyRiver, beforeDawn, arriving, clock(8, 10)},
		{withNoWayHome(steadyRiver), intoTheDusk, arrivingAtDusk, clock(9, 35)},
	} {
		want := c.day()
		trip := &want[0].Trips[0]
		trip.Stops = slices.DeleteFunc(trip.Stops, func(stop Stop) bool { return stop.Party.ID == c.riders.ID })

		for _, now := range []time.Time{clock(7, 30), c.lastChance} {
			expectEqual(t, cancel(t, c.planner, c.day(), c.riders, now), want)
		}
		expectNoCancel(t, c.planner, c.day(), c.riders, c.lastChance.Add(time.Second), ErrTooLate, "")
	}
}

// Three clerks each hear that a party isn't coming, for each of the four parties. They all try it on
// the morning's schedule at once, and then take turns with the one that's stored.
func TestClerksRacingToCancel(t *testing.T) {
	var lock sync.Mutex
	var finished sync.WaitGroup
	morning := busyDay()
	boats, cancelled := morning, 0

	for n := range 12 {
		finished.Add(1)
		go func() {
			defer finished.Done()
			id := PartyID(1 + n%4)
			_, err := steadyRiver.Cancel(morning, id, clock(6, 0))
			expectEqual(t, err, nil)

			lock.Lock()
			defer lock.Unlock()
			if remaining, err := steadyRiver.Cancel(boats, id, clock(6, 0)); err == nil {
				boats = remaining
				cancelled++
			} else {
				expectError(t, err, ErrNotBooked, "")
			}
		}()
	}
	finished.Wait()

	want := busyDay()
	want[0].Trips, want[0].LiesAt = nil, lyingAt(lodge)
	want[1].Trips = []Trip{fromLodge(22, 16, village)}
	expectEqual(t, boats, want)
	expectEqual(t, cancelled, 4)
}
