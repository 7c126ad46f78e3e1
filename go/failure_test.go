package rivertrips

import (
	"errors"
	"runtime"
	"testing"
	"time"
)

func TestInvalidInputIsNamed(t *testing.T) {
	type change func(boat *Boat, trip *Trip, riders *Party)
	for want, spoil := range map[string]change{
		"party 2: Guests is less than 1":       func(_ *Boat, _ *Trip, p *Party) { p.Guests = 0 },
		"party 2: BaggageKg is out of range":   func(_ *Boat, _ *Trip, p *Party) { p.BaggageKg = -1 },
		"Dropoff.Latest isn't set":             func(_ *Boat, _ *Trip, p *Party) { p.Dropoff.Latest = time.Time{} },
		"Pickup.Latest is before its":          func(_ *Boat, _ *Trip, p *Party) { p.Pickup.Latest = clock(5, 0) },
		"Pickup.Latest is out of range":        func(_ *Boat, _ *Trip, p *Party) { p.Pickup.Latest = time.Unix(1<<60, 0) },
		"Pickup.Takes is negative":             func(_ *Boat, _ *Trip, p *Party) { p.Pickup.Takes = -1 },
		"boat 7: Seats is out of range":        func(b *Boat, _ *Trip, _ *Party) { b.Seats = 1 << 32 },
		"boat 7: trip 70: Sunrise isn't set":   func(_ *Boat, t *Trip, _ *Party) { t.Sunrise = time.Time{} },
		"trip 70: Sunset is before Sunrise":    func(_ *Boat, t *Trip, _ *Party) { t.Sunset = clock(5, 0) },
		"trip 70: an Action is unknown":        func(_ *Boat, t *Trip, _ *Party) { t.Stops[0].Action = 2 },
		"party 1 needs a pickup and then":      func(_ *Boat, t *Trip, _ *Party) { t.Stops = t.Stops[:1] },
		"party 1 is picked up twice":           func(_ *Boat, t *Trip, _ *Party) { t.Stops[1].Action = Pickup },
		"two trips have the id 70":             func(b *Boat, t *Trip, _ *Party) { b.Trips = append(b.Trips, *t) },
		"trip 71 doesn't start where":          func(b *Boat, _ *Trip, _ *Party) { b.Trips = append(b.Trips, idle(71, lodge, 12)) },
		"trip 71 starts earlier than the trip": func(b *Boat, _ *Trip, _ *Party) { b.Trips = append(b.Trips, idle(71, village, 6)) },
	} {
		boats, riders := schedule(), bo
		spoil(&boats[0], &boats[0].Trips[0], &riders)
		_, err := planner.Options(boats, riders, clock(6, 0))
		expectError(t, err, ErrInvalid, want)
	}

	_, err := planner.Options([]Boat{{ID: 4}, {ID: 4}}, bo, clock(6, 0))
	expectError(t, err, ErrInvalid, "two boats have the id 4")
	_, err = planner.Options(schedule(), bo, time.Time{})
	expectError(t, err, ErrInvalid, "now isn't set")
	_, err = Planner{TravelTime: sampleTime}.Options(schedule(), bo, clock(6, 0))
	expectError(t, err, ErrInvalid, "needs a Zone")
	_, err = planner.Options(schedule(), party(1, 1, village, lodge), clock(6, 0))
	expectError(t, err, ErrAlreadyBooked, "")
}

func TestEachLegIsAskedOnceInTheLodgesZone(t *testing.T) {
	asked := map[Leg]bool{}
	boats := schedule()
	boats[0].Trips[0].Starts = clock(7, 0).UTC()
	newRequest(onRiver(func(leg Leg) (time.Duration, error) {
		if asked[leg] || leg.From == leg.To || leg.Departs.Location() != manaus {
			t.Errorf("asked about %+v", leg)
		}
		asked[leg] = true
		return sampleTime(leg)
	}), boats, bo).ask(t)
	expectEqual(t, asked[Leg{From: village, To: airstrip, Departs: clock(7, 52), Load: Load{3, 30}}], true)
}

func TestAnErrorFromTheRiverEndsTheRequest(t *testing.T) {
	noGauge, failures := errors.New("no gauge"), 0
	answer, err := onRiver(func(leg Leg) (time.Duration, error) {
		if leg.Load.Guests == 3 || failures > 0 {
			failures++
			return 0, noGauge
		}
		return sampleTime(leg)
	}).Options(schedule(), bo, clock(6, 0))
	expectError(t, err, noGauge, "from landing 3 to 0")
	expectEqual(t, answer, Answer{})
	expectEqual(t, failures, 1)

	_, err = onRiver(func(Leg) (time.Duration, error) { return -1, nil }).Options(schedule(), bo, clock(6, 0))
	expectError(t, err, ErrInvalid, "is negative")
}

func TestTheRiverMayPanicOrEndItsGoroutine(t *testing.T) {
	for want, leave := range map[any]func(){"aground": func() { panic("aground") }, nil: runtime.Goexit} {
		recovered := make(chan any)
		go func() {
			defer func() { recovered <- recover() }()
			onRiver(func(Leg) (time.Duration, error) { leave(); return 0, nil }).Options(schedule(), bo, clock(6, 0))
			t.Error("Options returned")
		}()
		expectEqual(t, <-recovered, want)
		expectEqual(t, len(newRequest(planner, schedule(), bo).ask(t).Options), 1)
	}
}

func TestTheRiverMayCollectGarbageAndCallTheLibrary(t *testing.T) {
	want := newRequest(planner, schedule(), bo).ask(t)
	expectEqual(t, newRequest(onRiver(func(leg Leg) (time.Duration, error) {
		runtime.GC()
		expectEqual(t, newRequest(planner, schedule(), bo).ask(t), want)
		return sampleTime(leg)
	}), schedule(), bo).ask(t), want)
}
