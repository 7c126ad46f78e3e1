package rivertrips

import (
	"math"
	"testing"
	"time"
)

// A lodge's ids for its landings are its own, so any of them may be 0.
type landingIDs struct{ airstrip, village, lodge LandingID }

var numberings = []landingIDs{{airstrip, village, lodge}, {airstrip: 1, village: 0, lodge: 3}}

// atTheVillage has one boat, whose only trip takes the villagers to the airstrip and comes back. The
// request is for guests at the lodge at 6:30, which is too soon for a boat that lies at the village.
// The late risers are there at 9:00, which isn't.
func atTheVillage(ids landingIDs) (c request, villagers, lateRisers Party) {
	toAirstrip := func(id PartyID, pickup Call, by time.Time) Party {
		return Party{ID: id, Guests: 2, BaggageKg: 30, Pickup: pickup, Dropoff: callAt(ids.airstrip, time.Time{}, by)}
	}
	villagers = toAirstrip(1, callAt(ids.village, clock(9, 0), clock(9, 30)), clock(11, 0))
	lateRisers = toAirstrip(3, callAt(ids.lodge, clock(9, 0), clock(9, 30)), clock(11, 0))
	trip := idle(11, ids.village, 9)
	trip.Stops = []Stop{{villagers, Pickup}, {villagers, Dropoff}}

	usual := map[LandingID]LandingID{ids.airstrip: airstrip, ids.village: village, ids.lodge: lodge}
	return request{
		planner: onRiver(func(leg Leg) (time.Duration, error) {
			leg.From, leg.To = usual[leg.From], usual[leg.To]
			return steadyRiver.TravelTime(leg)
		}),
		boats:  []Boat{{ID: 1, Seats: 8, BaggageLimitKg: 160, Trips: []Trip{trip}}},
		riders: toAirstrip(2, callAt(ids.lodge, clock(6, 30), clock(6, 35)), clock(9, 0)),
		terms:  &Terms{ID: 50, Sunrise: clock(6, 0), Sunset: clock(18, 0), Notice: 20 * time.Minute, Home: ids.lodge},
		now:    clock(6, 0),
	}, villagers, lateRisers
}

func TestABoatStaysWhereItLayWhenItsOnlyTripIsCancelled(t *testing.T) {
	tooFar := Answer{RuledOut: []RuledOut{{1, []Refusal{noNewTrip(MissedWindow{2, Pickup, 25 * time.Minute})}}}}
	for _, ids := range numberings {
		c, villagers, lateRisers := atTheVillage(ids)
		c.boats = cancel(t, c.planner, c.boats, villagers, c.now)
		expectEqual(t, c.boats[0].Trips, []Trip(nil))
		expectEqual(t, c.boats[0].LiesAt, &ids.village)
		expectEqual(t, c.askAndBookEach(t), tooFar)

		forLateRisers := c
		forLateRisers.riders = lateRisers
		option := forLateRisers.expectOptions(t, "boat 1, new trip 50: 08:20 09:00 10:05 10:30, total 130").Options[0]
		expectEqual(t, option.Trip.Origin, ids.village)
		expectEqual(t, option.Trip.Destination, ids.village)

		c.boats = cancel(t, c.planner, forLateRisers.book(t, option), lateRisers, c.now)
		expectEqual(t, c.askAndBookEach(t), tooFar)
	}
}

func TestABoatWithNoTripsAndNoRecordIsAtHome(t *testing.T) {
	for _, ids := range numberings {
		c, _, _ := atTheVillage(ids)
		c.boats[0].Trips = nil
		option := c.expectOptions(t, "boat 1, new trip 50: 06:30 06:30 07:35 08:40, total 130").Options[0]
		expectEqual(t, option.Trip.Origin, ids.lodge)
	}
}

func TestABoatThatLayAtTheLodgeIsNotTakenToBeAtHome(t *testing.T) {
	r := afternoonRide(morningTrip())
	r.terms = villageTerms()
	for _, riders := range []Party{departing, arriving} {
		r.boats = cancel(t, r.planner, r.boats, riders, r.now)
	}
	trip := r.expectOptions(t, "boat 1, new trip 50: 14:00 14:00 14:45 15:30, total 90").Options[0].Trip
	expectEqual(t, []LandingID{trip.Origin, trip.Destination}, []LandingID{lodge, lodge})

	r.boats = afternoonRide().boats
	trip = r.expectOptions(t, "boat 1, new trip 50: 13:20 14:00 14:45 14:50, total 90").Options[0].Trip
	expectEqual(t, []LandingID{trip.Origin, trip.Destination}, []LandingID{village, village})
}

func TestTheLodgeCanSayThatABoatLiesAtAnyLanding(t *testing.T) {
	for _, landing := range []LandingID{0, -1, math.MinInt64, math.MaxInt64} {
		c := newCallOut()
		c.planner = onRiver(func(Leg) (time.Duration, error) { return time.Hour, nil })
		c.boats = []Boat{{ID: 2, Seats: 4, BaggageLimitKg: 80, LiesAt: &landing}}
		option := c.askAndBookEach(t).Options[0]
		expectEqual(t, option.Trip.Origin, landing)
		expectEqual(t, option.Trip.Destination, landing)

		booked := c.book(t, option)
		expectEqual(t, booked[0].LiesAt, &landing)
		if booked[0].LiesAt == &landing {
			t.Error("the new schedule shares memory with the old one")
		}

		c.boats[0].LiesAt = nil
		_, err := c.planner.Book(c.boats, option, c.now)
		expectError(t, err, ErrStale, "")
	}
}

func TestTheRecordChangesOnlyWhenTheLastTripGoes(t *testing.T) {
	boats := busyDay()
	boats[0].LiesAt, boats[1].LiesAt = lyingAt(village), lyingAt(airstrip)
	for _, riders := range []Party{departing, arrivingAtTwo, villageBound} {
		boats = cancel(t, steadyRiver, boats, riders, clock(6, 0))
		expectEqual(t, boats[0].LiesAt, lyingAt(village))
		expectEqual(t, boats[1].LiesAt, lyingAt(airstrip))
	}

	expectEqual(t, cancel(t, steadyRiver, boats, arriving, clock(6, 0))[0].LiesAt, lyingAt(lodge))
	expectEqual(t, boats[0].LiesAt, lyingAt(village))
}

func TestWithoutTermsABoatWithNoTripsHasOneReason(t *testing.T) {
	for _, record := range []*LandingID{nil, lyingAt(village)} {
		c, _, _ := atTheVillage(numberings[0])
		c.boats[0].Trips, c.boats[0].LiesAt = nil, record
		expectEqual(t, newRequest(c.planner, c.boats, c.riders).ask(t), Answer{RuledOut: []RuledOut{{1, []Refusal{noTrips}}}})
	}
	expectEqual(t, NoTrips{}.String(), "has no trips")
}
