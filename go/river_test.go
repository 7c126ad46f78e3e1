package rivertrips

import (
	"testing"
	"time"
)

// Two boats make legs that differ in one part only, by as little as it can, and the river is
// slower for the second. Neither may be given the answer that was remembered for the other.
func TestLegsThatDifferInOnePartEachGetTheirOwnTime(t *testing.T) {
	first := Leg{From: lodge, To: airstrip, Departs: clock(7, 0), Load: Load{2, 20}}
	for part, change := range map[string]func(*Leg){
		"from":      func(leg *Leg) { leg.From = village },
		"to":        func(leg *Leg) { leg.To = village },
		"direction": func(leg *Leg) { leg.From, leg.To = leg.To, leg.From },
		"moment":    func(leg *Leg) { leg.Departs = leg.Departs.Add(time.Microsecond) },
		"hour":      func(leg *Leg) { leg.Departs = leg.Departs.Add(time.Hour) },
		"day":       func(leg *Leg) { leg.Departs = leg.Departs.AddDate(0, 0, 1) },
		"guests":    func(leg *Leg) { leg.Load.Guests++ },
		"baggage":   func(leg *Leg) { leg.Load.BaggageKg++ },
	} {
		t.Run(part, func(t *testing.T) {
			second := first
			change(&second)
			takes := map[Leg]time.Duration{first: 30 * time.Minute, second: 45 * time.Minute}
			p := onRiver(func(leg Leg) (time.Duration, error) {
				if d, known := takes[leg]; known {
					return d, nil
				}
				return 0, ErrImpassable
			})

			answer := newRequest(p, []Boat{boatMaking(1, first), boatMaking(2, second)}, anyDay(9)).ask(t)
			expectEqual(t, answer.RuledOut, []RuledOut{
				{1, []Refusal{{Trip: 1, AlreadyBroken: true, Obstacles: []Obstacle{MissedWindow{1, Dropoff, takes[first]}}}}},
				{2, []Refusal{{Trip: 2, AlreadyBroken: true, Obstacles: []Obstacle{MissedWindow{2, Dropoff, takes[second]}}}}},
			})
		})
	}
}

// boatMaking is a boat whose one trip is this leg. Its party is due as it sets off, so the refusal
// says how long the leg took.
func boatMaking(id int64, leg Leg) Boat {
	riders := Party{
		ID: PartyID(id), Guests: leg.Load.Guests, BaggageKg: leg.Load.BaggageKg,
		Pickup:  Call{Landing: leg.From, Latest: leg.Departs},
		Dropoff: Call{Landing: leg.To, Latest: leg.Departs},
	}
	return Boat{ID: BoatID(id), Seats: 6, BaggageLimitKg: 100, Trips: []Trip{{
		ID: TripID(id), Origin: leg.From, Destination: leg.To,
		Starts: leg.Departs, Sunrise: leg.Departs, Sunset: leg.Departs.Add(time.Hour),
		Stops: []Stop{{riders, Pickup}, {riders, Dropoff}},
	}}}
}

func TestAnswersAreNotRememberedBetweenRequests(t *testing.T) {
	var headwind time.Duration
	p := onRiver(func(leg Leg) (time.Duration, error) {
		takes, err := sampleTime(leg)
		return takes + headwind, err
	})
	before := newRequest(p, schedule(), bo).ask(t).Options[0]

	headwind = time.Microsecond
	after := newRequest(p, schedule(), bo).ask(t).Options[0]
	expectEqual(t, after.Ends.Sub(before.Ends), 3*headwind) // The trip has three legs.
	_, err := p.Book(schedule(), before, clock(6, 0))
	expectError(t, err, ErrStale, "")
}

// The proofs assume that a leg's answer doesn't change during a request.
func TestALiveGaugeGivesOneAnswerForEachLeg(t *testing.T) {
	// Two boats have the same trip, so the library asks about each leg at least twice.
	boats := []Boat{
		{ID: 1, Seats: 6, BaggageLimitKg: 100, Trips: []Trip{idle(1, lodge, 7)}},
		{ID: 2, Seats: 6, BaggageLimitKg: 100, Trips: []Trip{idle(2, lodge, 7)}},
	}

	var drift time.Duration
	options := newRequest(onRiver(func(leg Leg) (time.Duration, error) {
		drift += time.Second
		takes, err := sampleTime(leg)
		return takes + drift, err
	}), boats, bo).ask(t).Options
	expectEqual(t, options[1].Visits, options[0].Visits)
	expectEqual(t, options[1].Ends, options[0].Ends)

	reopened := false
	expectEqual(t, len(newRequest(onRiver(func(leg Leg) (time.Duration, error) {
		if !reopened {
			reopened = true
			return 0, ErrImpassable
		}
		return sampleTime(leg)
	}), boats, bo).ask(t).RuledOut), 2)
}
