package rivertrips

import (
	"math"
	"testing"
	"time"
)

func TestTheLargestIdsAndLoadsCrossUnchanged(t *testing.T) {
	const most, source, mouth = math.MaxUint32, math.MaxInt64, math.MinInt64
	riders := party(math.MaxInt64-1, most, source, mouth)
	riders.BaggageKg = most - 1
	trip := idle(math.MinInt64+1, source, 7)
	trip.Destination = mouth
	boats := []Boat{{ID: math.MaxInt64 - 2, Seats: most, BaggageLimitKg: most - 1, Trips: []Trip{trip}}}

	var loaded Leg
	p := onRiver(func(leg Leg) (time.Duration, error) {
		if leg.Load.Guests > 0 {
			loaded = leg
		}
		return time.Hour, nil
	})
	option := newRequest(p, boats, riders).ask(t).Options[0]
	expectEqual(t, loaded, Leg{source, mouth, clock(7, 5), Load{most, most - 1}})

	booked, err := p.Book(boats, option, clock(6, 0))
	expectEqual(t, err, nil)
	boats[0].Trips[0].Stops = []Stop{{riders, Pickup}, {riders, Dropoff}}
	expectEqual(t, booked, boats)
}

func TestALegMayTakeNoTimeOrAllDayOrForever(t *testing.T) {
	trip := idle(70, lodge, 6)
	trip.Destination = airstrip
	boats := []Boat{{ID: 7, Seats: 6, BaggageLimitKg: 100, Trips: []Trip{trip}}}
	taking := func(takes time.Duration) Answer {
		return newRequest(onRiver(func(Leg) (time.Duration, error) { return takes, nil }), boats, anyDay(2)).ask(t)
	}

	expectEqual(t, taking(0).Options[0].Ends, clock(6, 0))
	expectEqual(t, taking(12 * time.Hour).Options[0].Ends, clock(18, 0))
	for _, takes := range []time.Duration{12*time.Hour + tick, 25 * time.Hour, math.MaxInt64} {
		expectEqual(t, taking(takes), Answer{RuledOut: []RuledOut{
			{7, []Refusal{{Trip: 70, AlreadyBroken: true, Obstacles: []Obstacle{AfterSunset{}}}}},
		}})
	}
}

// The stop keeps the boat at the lodge until the mist has lifted, so the trip ends sooner.
func TestAnOptionThatShortensTheTripCanBeBooked(t *testing.T) {
	p := onRiver(func(leg Leg) (time.Duration, error) {
		if leg.Departs.Before(clock(7, 5)) {
			return 2 * time.Hour, nil
		}
		return time.Hour, nil
	})
	trip := idle(70, lodge, 7)
	trip.Destination = airstrip
	boats := []Boat{{ID: 7, Seats: 6, BaggageLimitKg: 100, Trips: []Trip{trip}}}

	option := newRequest(p, boats, party(2, 1, lodge, airstrip)).ask(t).Options[0]
	saved := -51 * time.Minute
	expectEqual(t, option.Disruption, Disruption{Total: saved, RideTime: 65 * time.Minute, ExtraTime: saved})
	_, err := p.Book(boats, option, clock(6, 0))
	expectEqual(t, err, nil)
}

// A lodge may give the longest charge that there is, to make a new trip its last resort.
func TestTheLargestTermsCrossUnchanged(t *testing.T) {
	c := newCallOut()
	c.planner = onRiver(func(Leg) (time.Duration, error) { return time.Hour, nil })
	c.terms = &Terms{ID: math.MinInt64, Sunrise: clock(6, 0).Add(tick), Sunset: clock(18, 0).Add(3 * tick),
		Notice: boarding, Charge: time.Duration(math.MaxInt64).Truncate(tick), Home: math.MaxInt64}
	option := c.askAndBookEach(t).Options[1]
	expectEqual(t, option.NewTrip, c.terms)
	expectEqual(t, option.Trip.Origin, c.terms.Home)
	expectEqual(t, option.Disruption.Total, time.Duration(math.MaxInt64))

	option.NewTrip.Charge = time.Hour
	_, err := c.planner.Book(c.boats, option, c.now)
	expectError(t, err, ErrStale, "")

	c = newCallOut()
	c.terms.Notice = math.MaxInt64
	expectEqual(t, c.askAndBookEach(t), bothRuledOut(NoStartLeft{}))
}
