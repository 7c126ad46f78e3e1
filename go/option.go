package rivertrips

import "time"

// An Answer has the best option of each trip that can take the party, and each boat's best new trip
// if there were terms for one. They're least disruptive first. Of those that tie, existing trips
// come before new ones, and then the schedule's order decides. Every boat that has none is in
// RuledOut.
type Answer struct {
	Options  []Option
	RuledOut []RuledOut
}

// An Option is a trip as it would be with the new party on it.
type Option struct {
	Boat BoatID
	Trip Trip
	// If the trip is new, the terms that it was offered on, which Book needs to repeat the request.
	// It's nil for a trip that's already in the schedule.
	NewTrip *Terms
	// Where the new party is in Trip.Stops and in Visits.
	PickupAt, DropoffAt int
	// The party boards a boat that's already waiting. Its pickup window had opened before the
	// request, and in Trip it opens as boarding begins. Book needs this to repeat the request.
	WindowMoved bool
	// There's a visit for each stop. At Ends, the boat reaches the trip's destination.
	Visits     []Visit
	Ends       time.Time
	Disruption Disruption
}

// A Visit is the timing of a stop. The boat waits from Arrives until Begins, and leaves with Load.
type Visit struct {
	Arrives, Begins, Leaves time.Time
	Load                    Load
}

// A Load is what a boat carries.
type Load struct{ Guests, BaggageKg int }

// Disruption ranks options by Total, then by GuestDelay, and then by RideTime.
type Disruption struct {
	// GuestDelay plus ExtraTime, and for a new trip, the Charge.
	Total time.Duration
	// How much later the trip's other stops begin, added up over every guest at each of them.
	GuestDelay time.Duration
	// From when the new party begins to board until it begins to go ashore.
	RideTime time.Duration
	// How much later the trip ends. It's negative if the new timing catches a faster hour. For a new
	// trip, it's the whole length.
	ExtraTime time.Duration
}
