package rivertrips

import (
	"encoding/json"
	"errors"
	"sync"
	"testing"
)

func TestBookingChangesOneTripOfACopy(t *testing.T) {
	fleet := func() []Boat {
		return append(schedule(), Boat{ID: 8, Seats: 2, BaggageLimitKg: 5, Trips: []Trip{idle(80, lodge, 7)}})
	}
	boats := fleet()
	option := ask(t, planner, boats, bo).Options[0]
	booked, err := planner.Book(boats, option, clock(6, 30))
	expectEqual(t, err, nil)
	expectEqual(t, boats, fleet())

	want := fleet()
	want[0].Trips[0] = option.Trip
	expectEqual(t, booked, want)

	_, err = planner.Book(booked, option, clock(6, 30))
	expectError(t, err, ErrAlreadyBooked, "")
	_, err = planner.Book(boats, option, clock(7, 30))
	expectError(t, err, ErrStale, "")
	_, err = planner.Book(boats, Option{}, clock(6, 30))
	expectError(t, err, ErrInvalid, "option for boat 0")
}

func TestAnOptionCanBeKeptAsJSON(t *testing.T) {
	saved, err := json.Marshal(ask(t, planner, schedule(), bo).Options[0])
	expectEqual(t, err, nil)
	var option Option
	expectEqual(t, json.Unmarshal(saved, &option), nil)
	_, err = planner.Book(schedule(), option, clock(6, 30))
	expectEqual(t, err, nil)
}

// Twelve clerks are all offered one of the last four seats before any of them books.
func TestClerksRacingForTheLastSeats(t *testing.T) {
	const clerks = 12
	var lock sync.Mutex
	var offered, finished sync.WaitGroup
	boats, seated := schedule(), 0

	book := func(option Option) error {
		lock.Lock()
		defer lock.Unlock()
		booked, err := planner.Book(boats, option, clock(6, 0))
		if err == nil {
			boats = booked
			seated++
		}
		return err
	}

	offered.Add(clerks)
	finished.Add(clerks)
	for n := range clerks {
		go func() {
			defer finished.Done()
			riders := party(PartyID(10+n), 1, lodge, airstrip)
			for attempt := 0; ; attempt++ {
				lock.Lock()
				seen := boats
				lock.Unlock()
				answer, err := planner.Options(seen, riders, clock(6, 0))
				if attempt == 0 {
					offered.Done()
					offered.Wait()
				}
				if len(answer.Options) > 0 {
					err = book(answer.Options[0])
				}
				if !errors.Is(err, ErrStale) {
					expectEqual(t, err, nil)
					return
				}
			}
		}()
	}
	finished.Wait()

	expectEqual(t, seated, 4)
	expectEqual(t, len(boats[0].Trips[0].Stops), 2*(1+4))
}
