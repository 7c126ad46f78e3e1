package rivertrips

import (
	"fmt"
	"time"
)

// RuledOut is a boat with no option. It has a refusal for each of its trips, and then one for the
// new trip if there were terms. If that makes none, it has one whose only obstacle is NoTrips.
type RuledOut struct {
	Boat     BoatID
	Refusals []Refusal
}

// A Refusal says why a trip can't take the party.
type Refusal struct {
	// With NoTrips, there's no trip to name, and this is left zero.
	Trip TripID
	// It's the new trip that the terms were for, and its starts take the place of placements.
	NewTrip bool
	// The trip breaks a limit even without the new party, and Obstacles says which.
	AlreadyBroken bool
	// Each placement stops at the first limit that it breaks. These are the nearest misses of those.
	Obstacles []Obstacle
}

// An Obstacle is one of the types below.
type Obstacle interface{ String() string }

type (
	// TooFewSeats has how many guests over the boat would be at its fullest.
	TooFewSeats struct{ Over int }
	// TooMuchBaggage has how far over its limit the boat would be at its heaviest.
	TooMuchBaggage struct{ OverKg int }
	// MissedWindow is a stop that would begin too late. It may be the new party's own.
	MissedWindow struct {
		Party  PartyID
		Action Action
		By     time.Duration
	}
	// BeforeSunrise is a trip that starts in the dark.
	BeforeSunrise struct{}
	// AfterSunset is a trip that would still be out in the dark.
	AfterSunset struct{}
	// LateForNextTrip is a trip that would end after the boat's next one should start.
	LateForNextTrip struct{ By time.Duration }
	// HeldUp names an earlier trip of the same day that won't get the boat back in time.
	HeldUp struct{ Trip TripID }
	// Impassable is a leg for which TravelTime returned ErrImpassable.
	Impassable struct{ From, To LandingID }
	// Passed means that the pickup would change something that the boat has already done.
	Passed struct{}
	// OtherTime means that the party's windows close before the trip starts, or open after sunset.
	OtherTime struct{}
	// NoStartLeft means that no five-minute mark is in daylight, gives the crew its notice, and comes
	// by the close of the party's pickup window.
	NoStartLeft struct{}
	// NoTrips means that the boat has no trips, and that there were no terms for a new one.
	NoTrips struct{}
)

func (o TooFewSeats) String() string    { return fmt.Sprintf("seats short by %d", o.Over) }
func (o TooMuchBaggage) String() string { return fmt.Sprintf("baggage over by %d kg", o.OverKg) }
func (BeforeSunrise) String() string    { return "starts before sunrise" }
func (AfterSunset) String() string      { return "out after sunset" }
func (o HeldUp) String() string         { return fmt.Sprintf("not back from trip %d in time", o.Trip) }
func (Passed) String() string           { return "already gone by" }
func (OtherTime) String() string        { return "runs at another time" }
func (NoStartLeft) String() string      { return "no start is left" }
func (NoTrips) String() string          { return "has no trips" }

func (o MissedWindow) String() string {
	return fmt.Sprintf("party %d's %v late by %v", o.Party, o.Action, o.By)
}

func (o LateForNextTrip) String() string { return fmt.Sprintf("late for its next trip by %v", o.By) }

func (o Impassable) String() string {
	return fmt.Sprintf("can't get from landing %d to %d", o.From, o.To)
}
