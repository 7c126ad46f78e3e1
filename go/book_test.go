package rivertrips

import (
	"errors"
	"sync"
	"testing"
)

func TestBookingChangesOneTripOfACopy(t *testing.T) {
	fleet := func() []Boat {
		return append(schedule(), Boat{ID: 8, Seats: 2, BaggageLimitKg: 5, Trips: []Trip{idle(80, lodge, 7)}})
	}
	boats := fleet()
	option := newRequest(planner, boats, bo).ask(t).Options[0]
	booked, err := planner.Book(boats, option, clock(6, 30))
	expectEqual(t, err, nil)
	expectEqual(t, boats, fleet())

	want := fleet()
	want[0].Trips[0] = option.Trip
	expectEqual(t, booked, want)

	_, err = planner.Book(booked, option, clock(6, 30))
	expectError(t, err, ErrAlreadyBooked, "")
	_, err = planner.Book(boats, option, clock(7, 30))
	expectError(t, err, ErrStale, "")
	_, err = planner.Book(boats, Option{}, clock(6, 30))
	expectError(t, err, ErrInvalid, "option for boat 0")
}

func TestAnOptionCanBeKeptAsJSON(t *testing.T) {
	option := throughJSON(t, newRequest(planner, schedule(), bo).ask(t).Options[0])
	_, err := planner.Book(schedule(), option, clock(6, 30))
	expectEqual(t, err, nil)
}

// Twelve clerks are all offered one of the last four seats before any of them books.
func TestClerksRacingForTheLastSeats(t *testing.T) {
	const clerks = 12
	var lock sync.Mutex
	var offered, finished sync.WaitGroup
	boats, seated := schedule(), 0

	book := func(option Option) error {
		lock.Lock()
		defer lock.Unlock()
		booked, err := planner.Book(boats, option, clock(6, 0))
		if err == nil {
			boats = booked
			seated++
		}
		return err
	}

	offered.Add(clerks)
	finished.Add(clerks)
	for n := range clerks {
		go func() {
			defer finished.Done()
			riders := party(PartyID(10+n), 1, lodge, airstrip)
			for attempt := 0; ; attempt++ {
				lock.Lock()
				seen := boats
				lock.Unlock()
				answer, err := planner.Options(seen, riders, clock(6, 0))
				if attempt == 0 {
					offered.Done()
					offered.Wait()
				}
				if len(answer.Options) > 0 {
					err = book(answer.Options[0])
				}
				if !errors.Is(err, ErrStale) {
					expectEqual(t, err, nil)
					return
				}
			}
		}()
	}
	finished.Wait()

	expectEqual(t, seated, 4)
	expectEqual(t, len(boats[0].Trips[0].Stops), 2*(1+4))
}

// Six clerks, each with an id of their own, are all offered the same run before any of them books.
func TestClerksRacingForAnIdleBoat(t *testing.T) {
	const clerks = 6
	var lock sync.Mutex
	var offered, finished sync.WaitGroup
	boats := newCallOut().boats[1:]

	offered.Add(clerks)
	finished.Add(clerks)
	for n := range clerks {
		c := newCallOut()
		c.boats, c.riders.ID, c.terms.ID = boats, PartyID(10+n), TripID(50+n)
		go func() {
			defer finished.Done()
			answer, err := c.options()
			expectEqual(t, err, nil)
			offered.Done()
			offered.Wait()

			lock.Lock()
			defer lock.Unlock()
			if booked, err := c.planner.Book(boats, answer.Options[0], c.now); err == nil {
				boats = booked
			} else {
				expectError(t, err, ErrStale, "")
			}
		}()
	}
	finished.Wait()

	expectEqual(t, len(boats[0].Trips), 1)
}
