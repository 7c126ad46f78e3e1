package rivertrips

import (
	"slices"
	"testing"
	"time"
)

var partyZ = Party{ID: 7, Guests: 2, BaggageKg: 30,
	Pickup: callAt(airstrip, clock(16, 55), clock(17, 30)), Dropoff: callAt(lodge, time.Time{}, clock(19, 0))}

// intoTheDusk has one trip, whose last drop-off would end at 18:05.
func intoTheDusk() []Boat {
	boats := busyDay()[:1]
	boats[0].Trips[0] = fromLodge(11, 7, lodge, partyA, partyB, partyZ)
	return boats
}

// beforeDawn has one trip, which starts a minute before sunrise.
func beforeDawn() []Boat {
	boats := busyDay()[:1]
	boats[0].Trips[0].Sunrise = clock(7, 1)
	return boats
}

func isInTheMist(leg Leg) bool { return leg.Departs.Before(clock(7, 5)) }

var mistyRiver = exceptFor(isInTheMist, 4*time.Hour, nil)

// withNoWayHome closes the river from the airstrip to the lodge, all day.
func withNoWayHome(p Planner) Planner {
	return onRiver(func(leg Leg) (time.Duration, error) {
		if leg.From == airstrip && leg.To == lodge {
			return 0, ErrImpassable
		}
		return p.TravelTime(leg)
	})
}

// Without A, the boat would leave at 7:00 and not at 7:05.
func TestTroubleAtDuskOrDawnCostsNobodyTheirWindow(t *testing.T) {
	closed := exceptFor(isInTheMist, 0, ErrImpassable)
	for _, day := range []func() []Boat{intoTheDusk, beforeDawn} {
		expectNoCancel(t, mistyRiver, day(), partyA, clock(6, 0), ErrSpoilsTrip, "party 2's pickup late by 1h0m0s")
		expectNoCancel(t, closed, day(), partyA, clock(6, 0), ErrSpoilsTrip, "can't get from landing 3 to 0")

		want := day()
		want[0].Trips[0].Stops = want[0].Trips[0].Stops[2:]
		expectEqual(t, cancel(t, steadyRiver, day(), partyA, clock(6, 0)), want)
	}
}

func TestAClosedPassageCostsNobodyAWindowBeforeIt(t *testing.T) {
	expectNoCancel(t, withNoWayHome(mistyRiver), intoTheDusk(), partyA, clock(6, 0),
		ErrSpoilsTrip, "party 2's pickup late by 1h0m0s")

	remaining := cancel(t, withNoWayHome(steadyRiver), intoTheDusk(), partyA, clock(6, 0))
	expectEqual(t, remaining[0].Trips, []Trip{fromLodge(11, 7, lodge, partyB, partyZ)})
}

func TestItIsNotTooLateUntilTheLastStopWithTimesIsOver(t *testing.T) {
	for _, c := range []struct {
		planner    Planner
		day        func() []Boat
		riders     Party
		lastChance time.Time
	}{
		{steadyRiver, intoTheDusk, partyB, clock(8, 10)},
		{steadyRiver, intoTheDusk, partyZ, clock(10, 40)},
		{steadyRiver, beforeDawn, partyB, clock(8, 10)},
		{withNoWayHome(steadyRiver), intoTheDusk, partyZ, clock(9, 35)},
	} {
		want := c.day()
		trip := &want[0].Trips[0]
		trip.Stops = slices.DeleteFunc(trip.Stops, func(stop Stop) bool { return stop.Party.ID == c.riders.ID })

		for _, now := range []time.Time{clock(7, 30), c.lastChance} {
			expectEqual(t, cancel(t, c.planner, c.day(), c.riders, now), want)
		}
		expectNoCancel(t, c.planner, c.day(), c.riders, c.lastChance.Add(time.Second), ErrTooLate, "")
	}
}
