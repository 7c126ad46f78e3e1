package main

import (
	"fmt"
	"time"

	"rivertrips"
)

const (
	airstrip rivertrips.LandingID = iota
	village
	lodge
	falls
)

var landings = []struct {
	name       string
	kmUpstream float64
}{airstrip: {"airstrip", 0}, village: {"village", 14}, lodge: {"lodge", 32}, falls: {"falls", 41}}

var boatNames = map[rivertrips.BoatID]string{1: "Arara", 2: "Boto", 3: "Tucano"}

var manaus = time.FixedZone("AMT", -4*60*60)

var planner = rivertrips.Planner{Zone: manaus, TravelTime: travelTime}

// travelTime is the lodge's river knowledge.
func travelTime(leg rivertrips.Leg) (time.Duration, error) {
	loadKg := float64(leg.Load.Guests*75 + leg.Load.BaggageKg)
	if (leg.From == falls || leg.To == falls) && loadKg > 350 {
		return 0, rivertrips.ErrImpassable // The rapids are too shallow.
	}

	kmPerHour := 32 - loadKg/100
	switch hour := leg.Departs.Hour(); {
	case hour < 7: // Mist.
		kmPerHour *= 0.7
	case hour == 14 || hour == 15: // Squalls.
		kmPerHour *= 0.85
	}

	const current = 5
	km := landings[leg.To].kmUpstream - landings[leg.From].kmUpstream
	hours := max(km/(kmPerHour-current), -km/(kmPerHour+current))
	return time.Duration(hours * float64(time.Hour)).Round(time.Minute), nil
}

func clock(hour, minute int) time.Time { return time.Date(2027, 3, 1, hour, minute, 0, 0, manaus) }

var sunrise, sunset = clock(6, 5), clock(18, 15)

func call(landing rivertrips.LandingID, earliest, latest time.Time) rivertrips.Call {
	return rivertrips.Call{Landing: landing, Earliest: earliest, Latest: latest, Takes: 5 * time.Minute}
}

// roundTrip goes from the lodge and back, and carries the parties one after another.
func roundTrip(id rivertrips.TripID, starts time.Time, parties ...rivertrips.Party) rivertrips.Trip {
	trip := rivertrips.Trip{
		ID: id, Origin: lodge, Destination: lodge,
		Starts: starts, Sunrise: sunrise, Sunset: sunset,
	}
	for _, party := range parties {
		trip.Stops = append(trip.Stops,
			rivertrips.Stop{Party: party, Action: rivertrips.Pickup},
			rivertrips.Stop{Party: party, Action: rivertrips.Dropoff})
	}
	return trip
}

func schedule() []rivertrips.Boat {
	leaving := rivertrips.Party{ID: 1, Guests: 4, BaggageKg: 70,
		Pickup: call(lodge, clock(7, 0), clock(7, 30)), Dropoff: call(airstrip, time.Time{}, clock(8, 45))}
	arriving := rivertrips.Party{ID: 2, Guests: 6, BaggageKg: 110,
		Pickup: call(airstrip, clock(9, 30), clock(10, 0)), Dropoff: call(lodge, time.Time{}, clock(12, 0))}
	hikers := rivertrips.Party{ID: 3, Guests: 3, BaggageKg: 10,
		Pickup: call(lodge, clock(8, 0), clock(8, 15)), Dropoff: call(falls, time.Time{}, clock(9, 0))}

	return []rivertrips.Boat{
		{ID: 1, Seats: 8, BaggageLimitKg: 160, Trips: []rivertrips.Trip{
			roundTrip(11, clock(7, 0), leaving, arriving), roundTrip(12, clock(14, 0))}},
		{ID: 2, Seats: 4, BaggageLimitKg: 60, Trips: []rivertrips.Trip{roundTrip(21, clock(8, 0), hikers)}},
		{ID: 3, Seats: 2, BaggageLimitKg: 25, Trips: []rivertrips.Trip{roundTrip(31, clock(6, 30))}},
	}
}

func findLanding(name string) (rivertrips.LandingID, error) {
	for id, landing := range landings {
		if landing.name == name {
			return rivertrips.LandingID(id), nil
		}
	}
	return 0, fmt.Errorf("there's no landing called %q", name)
}
