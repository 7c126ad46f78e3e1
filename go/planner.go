// Package rivertrips fits a party's pickup and drop-off into a lodge's boat trips, or into a new one,
// and takes them out again.
//
// The caller keeps the schedule, and says how long each leg takes. Nothing here changes or keeps
// its arguments. Times count to the microsecond.
package rivertrips

import (
	"errors"
	"time"
)

var (
	// ErrInvalid is wrapped by the error for a planner, a schedule, a party or terms that make no
	// sense.
	ErrInvalid = errors.New("invalid input")
	// ErrAlreadyBooked means that the schedule already has a party with this id.
	ErrAlreadyBooked = errors.New("the party is already booked")
	// ErrStale means that an option is no longer on offer, so ask for options again.
	ErrStale = errors.New("the option is no longer on offer")
	// ErrNotBooked means that no party in the schedule has this id.
	ErrNotBooked = errors.New("no party has that id")
	// ErrTooLate means that a party can't be cancelled, since the boat has set off for it.
	ErrTooLate = errors.New("too late: the boat has set off for the party")
	// ErrSpoilsTrip is wrapped by the error for a cancellation that would make the party's trip
	// break a limit that it now keeps. The error's text says which.
	ErrSpoilsTrip = errors.New("the trip would break a limit without the party")
)

// A Planner has no state, so goroutines may share one if they may share its TravelTime.
type Planner struct {
	// The lodge's time zone. Every time that comes out is in it, so Leg.Departs.Hour() is local.
	Zone *time.Location
	// TravelTime says how long a leg takes, or returns ErrImpassable if the boat can't make it.
	// Any other error ends the request. Within a request, it's asked about each leg only once.
	//
	// It runs on a locked OS thread, so it mustn't read from an iter.Pull that was made outside it.
	// Go would kill the process, with a fatal error that can't be recovered from.
	TravelTime func(Leg) (time.Duration, error)
}

// Options finds the ways to fit a party into the boats' trips, leaving alone what they have done
// by now.
//
// A boat may be waiting at the party's landing: it got there before now, for a stop that begins now
// or later. If the party's pickup window opened before now, or has no opening, and hasn't closed,
// they may board just before that stop. Boarding begins at the first five-minute mark, counted in
// UTC, that is now or later, or as the window closes if that's sooner. In that option, and in the
// schedule once it's booked, their Pickup.Earliest is that moment. It can be booked until boarding
// begins, or until the boat's stop begins if that's sooner. Guests don't board between the marks to
// save a ride, so being ready sooner can still lose one that has under five minutes to spare.
func (p Planner) Options(boats []Boat, party Party, now time.Time) (Answer, error) {
	return p.findOptions(boats, party, nil, now)
}

// OptionsWithNewTrips is like Options, but each boat also offers its best new trip, if it has one.
//
// A new trip may start on any five-minute mark, counted in UTC, from the later of sunrise and now
// plus the notice, to the sooner of sunset and the close of the pickup window. It goes after each of
// the boat's trips that starts no later, and before the rest. It carries just this party, from where
// the boat lies and back: the previous trip's destination, or else the next trip's origin, or else
// its LiesAt, or else Home. Of the starts that keep every limit, the least disruptive is offered, and
// the earliest if they tie. It can be booked for as long as the crew would still have its notice.
func (p Planner) OptionsWithNewTrips(boats []Boat, party Party, terms Terms, now time.Time) (Answer, error) {
	return p.findOptions(boats, party, &terms, now)
}

// Book returns a new schedule with the option in it. The option is worked out afresh, and unless
// it comes out the same, the error is ErrStale. If goroutines share a schedule, hold a lock from
// reading it until you have stored Book's result.
func (p Planner) Book(boats []Boat, option Option, now time.Time) ([]Boat, error) {
	return p.book(boats, option, now)
}

// Cancel returns a new schedule without the party's pickup and drop-off. A trip that's left with no
// stops goes too, if it ends where it starts. If that was the boat's only trip, its LiesAt is set to
// that landing. The party can then ask again with the same id. The error is ErrNotBooked if no party
// has the id.
//
// The trip is timed as it stands and as far as it goes, even if it starts before sunrise. A stop has
// times if the boat meets no impassable leg before it, and finishes it by sunset.
//
// The error is ErrTooLate once the boat has set off for the party. That's when the last stop that has
// times before the party's pickup finished before now. If there's no such stop, it's when the trip
// started before now.
//
// The error is ErrSpoilsTrip if the river is so much worse for what's left of the trip that another
// party's stop that has times would lose them, or newly miss its window. Stops without times aren't
// checked. A trip that can be timed to its end also has to stay so, and mustn't newly be late for the
// boat's next trip.
//
// If goroutines share a schedule, hold a lock as for Book.
func (p Planner) Cancel(boats []Boat, party PartyID, now time.Time) ([]Boat, error) {
	return p.cancelRide(boats, party, now)
}
