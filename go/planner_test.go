package rivertrips

import (
	"testing"
	"time"
)

func TestAnOptionHasTheWholeTimetable(t *testing.T) {
	late := bo
	late.Pickup.Earliest = clock(7, 50)
	trip := schedule()[0].Trips[0]
	trip.Stops = []Stop{trip.Stops[0], {late, Pickup}, trip.Stops[1], {late, Dropoff}}

	expectEqual(t, newRequest(planner, schedule(), late).ask(t).Options, []Option{{
		Boat: 7, Trip: trip, PickupAt: 1, DropoffAt: 3,
		Visits: []Visit{
			{clock(7, 0), clock(7, 0), clock(7, 5), Load{2, 20}},
			{clock(7, 47), clock(7, 50), clock(7, 55), Load{3, 30}},
			{clock(8, 18), clock(8, 18), clock(8, 22), Load{1, 10}},
			{clock(8, 22), clock(8, 22), clock(8, 26), Load{0, 0}},
		},
		Ends: clock(8, 56),
		Disruption: Disruption{
			Total: 37 * time.Minute, GuestDelay: 22 * time.Minute,
			RideTime: 32 * time.Minute, ExtraTime: 15 * time.Minute,
		},
	}})
}

func TestAskingLeavesTheScheduleAlone(t *testing.T) {
	boats := schedule()
	option := newRequest(planner, boats, bo).ask(t).Options[0]
	clear(option.Trip.Stops) // Nor does the answer share memory with it.
	expectEqual(t, boats, schedule())
}

func TestAnEmptySchedule(t *testing.T) {
	expectEqual(t, newRequest(planner, nil, bo).ask(t), Answer{})
}

func TestAnOverloadedTripDoesNotHoldUpTheNextOne(t *testing.T) {
	r := afternoonRide(morningTrip(), afternoonTrip())
	r.boats[0].Seats = 5
	r.expectOptions(t, "boat 1, trip 12: 14:00 14:00 14:45 15:30, total 90")
}

func TestAPickupWithNoEarliestTimeMatchesEarlierDays(t *testing.T) {
	nextDay := idle(13, lodge, 24+14)
	nextDay.Sunrise, nextDay.Sunset = clock(24+6, 0), clock(24+18, 0)
	r := afternoonRide(afternoonTrip(), nextDay)
	r.riders.Pickup = callAt(lodge, clock(24+14, 0), clock(24+14, 30))
	r.riders.Dropoff.Latest = clock(24+16, 0)

	const onTrip13 = "boat 1, trip 13: 14:00 14:00 14:45 15:30, total 90"
	r.expectOptions(t, onTrip13)
	r.riders.Pickup.Earliest = time.Time{}
	r.expectOptions(t, "boat 1, trip 12: 14:00 14:00 14:45 15:30, total 90", onTrip13)
}
