package rivertrips

import (
	"testing"
	"time"
)

// No time here is a whole number of milliseconds, so any rounding on the way shows.
const (
	boarding = 5*time.Minute + 1*time.Second + 3*tick
	landing  = 4*time.Minute + 59*time.Second + 999_997*tick
	downward = 61*time.Minute + 29*time.Second + 500_001*tick
	upward   = 92*time.Minute + 31*time.Second + 77*tick
)

// A tightFit is a request that meets every limit exactly.
type tightFit struct {
	request
	trip     *Trip
	downward time.Duration
}

func newTightFit() *tightFit {
	starts := clock(7, 0).Add(11*time.Second + 13*tick)
	boards := starts.Add(time.Minute + 5*tick)
	lands := boards.Add(boarding + downward)
	ends := lands.Add(landing + upward)
	boats := []Boat{{ID: 7, Seats: 3, BaggageLimitKg: 41, Trips: []Trip{
		{ID: 70, Origin: lodge, Destination: lodge, Starts: starts, Sunrise: starts, Sunset: ends},
		{ID: 71, Origin: lodge, Destination: lodge, Starts: ends, Sunrise: starts, Sunset: ends},
	}}}
	riders := Party{
		ID: 2, Guests: 3, BaggageKg: 41,
		Pickup:  Call{Landing: lodge, Earliest: boards, Latest: boards, Takes: boarding},
		Dropoff: Call{Landing: airstrip, Earliest: lands, Latest: lands, Takes: landing},
	}

	f := &tightFit{request{boats: boats, riders: riders, now: starts}, &boats[0].Trips[0], downward}
	f.planner = onRiver(func(leg Leg) (time.Duration, error) {
		if leg.To == airstrip {
			return f.downward, nil
		}
		return upward, nil
	})
	return f
}

func TestTimesAreExactToTheMicrosecond(t *testing.T) {
	f := newTightFit()
	trip, boards, lands := *f.trip, f.riders.Pickup.Latest, f.riders.Dropoff.Latest
	trip.Stops = []Stop{{f.riders, Pickup}, {f.riders, Dropoff}}
	extra := trip.Sunset.Sub(trip.Starts)
	want := Option{
		Boat: 7, Trip: trip, PickupAt: 0, DropoffAt: 1,
		Visits: []Visit{
			{trip.Starts, boards, boards.Add(boarding), Load{3, 41}},
			{lands, lands, lands.Add(landing), Load{}},
		},
		Ends:       trip.Sunset,
		Disruption: Disruption{Total: extra, RideTime: boarding + downward, ExtraTime: extra},
	}
	expectEqual(t, f.ask(t).Options, []Option{want})

	booked, err := f.planner.Book(f.boats, want, f.now)
	expectEqual(t, err, nil)
	*f.trip = trip
	expectEqual(t, booked, f.boats)
}

func TestALimitThatIsMissedByTheLeastAmountRulesOutTheBoat(t *testing.T) {
	move := func(moment *time.Time, by time.Duration) { *moment = moment.Add(by) }
	for name, c := range map[string]struct {
		spoil func(*tightFit)
		want  Obstacle
	}{
		"a seat":          {func(f *tightFit) { f.boats[0].Seats-- }, TooFewSeats{1}},
		"a kilogram":      {func(f *tightFit) { f.boats[0].BaggageLimitKg-- }, TooMuchBaggage{1}},
		"sunrise":         {func(f *tightFit) { move(&f.trip.Sunrise, tick) }, BeforeSunrise{}},
		"sunset":          {func(f *tightFit) { move(&f.trip.Sunset, -tick) }, AfterSunset{}},
		"the next trip":   {func(f *tightFit) { move(&f.boats[0].Trips[1].Starts, -tick) }, LateForNextTrip{tick}},
		"now":             {func(f *tightFit) { move(&f.now, tick) }, Passed{}},
		"a slower leg":    {func(f *tightFit) { f.downward += tick }, AfterSunset{}},
		"slower boarding": {func(f *tightFit) { f.riders.Pickup.Takes += tick }, AfterSunset{}},
		"slower landing":  {func(f *tightFit) { f.riders.Dropoff.Takes += tick }, AfterSunset{}},
		"an earlier window": {func(f *tightFit) {
			move(&f.riders.Dropoff.Earliest, -tick)
			move(&f.riders.Dropoff.Latest, -tick)
		}, MissedWindow{2, Dropoff, tick}},
		"a later window": {func(f *tightFit) {
			move(&f.riders.Dropoff.Earliest, tick)
			move(&f.riders.Dropoff.Latest, tick)
		}, AfterSunset{}},
	} {
		t.Run(name, func(t *testing.T) {
			f := newTightFit()
			option := f.ask(t).Options[0]
			c.spoil(f)
			answer := f.ask(t)
			if len(answer.Options) > 0 {
				t.Fatalf("got %+v", answer.Options)
			}
			expectEqual(t, answer.RuledOut[0].Refusals[0].Obstacles, []Obstacle{c.want})

			// Book takes the party from the option, so a change to the request doesn't reach it.
			if f.riders == newTightFit().riders {
				_, err := f.planner.Book(f.boats, option, f.now)
				expectError(t, err, ErrStale, "")
			}
		})
	}
}

func TestLessThanAMicrosecondIsDropped(t *testing.T) {
	f := newTightFit()
	want := f.ask(t)
	f.downward += tick - 1
	f.riders.Pickup.Takes += tick - 1
	f.trip.Starts = f.trip.Starts.Add(tick - 1)
	expectEqual(t, f.ask(t), want)
}
