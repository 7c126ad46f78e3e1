package rivertrips

import (
	"fmt"
	"testing"
	"time"
)

func TestEachObstacleReachesGo(t *testing.T) {
	type scene struct {
		boat    *Boat
		trip    *Trip
		riders  *Party
		now     *time.Time
		planner *Planner
	}
	closed := onRiver(func(leg Leg) (time.Duration, error) {
		if leg.From == village {
			return 0, fmt.Errorf("sandbar: %w", ErrImpassable)
		}
		return sampleTime(leg)
	})

	// Alone, the party takes this idle boat from 7:00 until 9:40, and is dropped off at 8:06.
	for _, c := range []struct {
		set    func(scene)
		broken bool
		want   Obstacle
		text   string
	}{
		{func(s scene) { s.riders.Guests = 8 }, false, TooFewSeats{2}, "seats short by 2"},
		{func(s scene) { s.riders.BaggageKg = 130 }, false, TooMuchBaggage{30}, "baggage over by 30 kg"},
		{func(s scene) { s.riders.Dropoff.Latest = clock(8, 0) }, false,
			MissedWindow{2, Dropoff, 6 * time.Minute}, "party 2's drop-off late by 6m0s"},
		{func(s scene) { s.trip.Sunrise = clock(7, 1) }, true, BeforeSunrise{}, "starts before sunrise"},
		{func(s scene) { s.trip.Sunset = clock(9, 39) }, false, AfterSunset{}, "out after sunset"},
		{func(s scene) { s.boat.Trips = append(s.boat.Trips, idle(71, lodge, 9)) }, false,
			LateForNextTrip{40 * time.Minute}, "late for its next trip by 40m0s"},
		{func(s scene) { *s.planner = closed }, false, Impassable{village, airstrip}, "can't get from landing 1 to 0"},
		{func(s scene) { *s.now = clock(7, 1) }, false, Passed{}, "already gone by"},
		{func(s scene) { s.trip.Starts = clock(10, 0) }, false, OtherTime{}, "runs at another time"},
	} {
		boats := []Boat{{ID: 7, Seats: 6, BaggageLimitKg: 100, Trips: []Trip{idle(70, lodge, 7)}}}
		riders, now, p := bo, clock(6, 0), planner
		c.set(scene{&boats[0], &boats[0].Trips[0], &riders, &now, &p})

		answer, err := p.Options(boats, riders, now)
		if err != nil || len(answer.Options) != 0 {
			t.Fatalf("%v: got %+v, %v", c.want, answer, err)
		}
		expectEqual(t, answer.RuledOut[0].Refusals[0], Refusal{Trip: 70, AlreadyBroken: c.broken, Obstacles: []Obstacle{c.want}})
		expectEqual(t, c.want.String(), c.text)
	}
}

func TestEveryBoatAndTripIsAccountedFor(t *testing.T) {
	boats := append(schedule(), Boat{ID: 8})
	boats[0].Trips = append(boats[0].Trips, idle(71, village, 8))
	expectEqual(t, newRequest(planner, boats, bo).ask(t), Answer{RuledOut: []RuledOut{
		{7, []Refusal{
			{Trip: 70, AlreadyBroken: true, Obstacles: []Obstacle{LateForNextTrip{41 * time.Minute}}},
			{Trip: 71, AlreadyBroken: true, Obstacles: []Obstacle{HeldUp{70}}},
		}},
		{8, []Refusal{noTrips}},
	}})
}

// There's no room beside the booked party, and no time to carry the new one before or after them.
func TestARefusalHasEachOfItsObstacles(t *testing.T) {
	expectEqual(t, newRequest(planner, schedule(), party(2, 5, lodge, airstrip)).ask(t).RuledOut, []RuledOut{
		{7, []Refusal{{Trip: 70, Obstacles: []Obstacle{
			MissedWindow{1, Pickup, 104 * time.Minute},
			TooFewSeats{1},
			MissedWindow{2, Pickup, 101 * time.Minute},
		}}}},
	})
}

func TestAPartyThatIsTooLargeAndTooHeavyIsToldOnlyOfTheSeats(t *testing.T) {
	crowd := Party{ID: 9, Guests: 9, BaggageKg: 200,
		Pickup: callAt(lodge, clock(7, 0), clock(8, 0)), Dropoff: callAt(village, time.Time{}, clock(12, 0))}
	expectEqual(t, newRequest(steadyRiver, busyDay()[:1], crowd).ask(t), Answer{RuledOut: []RuledOut{
		{1, []Refusal{{Trip: 11, Obstacles: []Obstacle{TooFewSeats{1}}}}},
	}})
}
