package rivertrips

import "time"

// The ids are the caller's own. A trip's or a party's is unique across all boats.
type (
	LandingID int64
	PartyID   int64
	TripID    int64
	BoatID    int64
)

// A Call is one end of a party's ride. Boarding or going ashore begins between Earliest and
// Latest, both included, and lasts Takes. Earliest may be left zero.
type Call struct {
	Landing          LandingID
	Earliest, Latest time.Time
	Takes            time.Duration
}

// A Party is the guests who share one ride. Their ride back is another party.
type Party struct {
	ID              PartyID
	Guests          int
	BaggageKg       int
	Pickup, Dropoff Call
}

// An Action is what a stop does with its party.
type Action uint8

const (
	Pickup Action = iota
	Dropoff
)

func (a Action) String() string {
	if a == Pickup {
		return "pickup"
	}
	return "drop-off"
}

// A Stop picks up or drops off a whole party. Both of a party's stops hold the same Party.
type Stop struct {
	Party  Party
	Action Action
}

// Call returns the end of the party's ride that this stop serves.
func (s Stop) Call() Call {
	if s.Action == Pickup {
		return s.Party.Pickup
	}
	return s.Party.Dropoff
}

// A Trip has the boat empty at Origin when it Starts. It makes its stops, and goes to Destination.
type Trip struct {
	ID                  TripID
	Origin, Destination LandingID
	Starts              time.Time
	Sunrise, Sunset     time.Time
	Stops               []Stop
}

// A Boat's Seats are those for guests. Its Trips are in order, and each starts at the landing
// where the one before it ends.
type Boat struct {
	ID             BoatID
	Seats          int
	BaggageLimitKg int
	Trips          []Trip
	// Where the boat lies, which counts only while it has no trips. If it's nil, that's the terms'
	// Home. Cancel sets it when it takes away the boat's only trip, so store it with the rest of the
	// schedule. Book leaves it alone.
	LiesAt *LandingID
}

// Terms are what the lodge allows of a new trip.
type Terms struct {
	// No trip may have this id yet.
	ID TripID
	// The day's, which are at most 24 hours apart.
	Sunrise, Sunset time.Time
	// How long the crew needs, from the request until the trip starts.
	Notice time.Duration
	// What calling the crew out adds to the option's Total.
	Charge time.Duration
	// Where a boat lies if it has neither trips nor a LiesAt.
	Home LandingID
}
