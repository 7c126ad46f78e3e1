package rivertrips

import (
	"fmt"
	"slices"
	"testing"
	"time"
)

// crowded has a trip a day for each boat. Its windows and seats are so roomy that no placement on
// the first day is cut short, and no two of its stops in a row are at one landing.
func crowded(boatCount, days, partiesPerTrip int) (boats []Boat, newcomers Party) {
	var id int64
	riders := func(day time.Duration, from, to LandingID) Party {
		id++
		call := func(at LandingID) Call {
			return Call{Landing: at, Earliest: clock(6, 0).Add(day), Latest: clock(18, 0).Add(day), Takes: time.Second}
		}
		return Party{ID: PartyID(id), Guests: 1, BaggageKg: int(id % 7), Pickup: call(from), Dropoff: call(to)}
	}

	for b := range boatCount {
		boat := Boat{ID: BoatID(b), Seats: 10, BaggageLimitKg: 100}
		for d := range days {
			day := time.Duration(d) * 24 * time.Hour
			trip := Trip{ID: TripID(b*days + d), Starts: clock(7, b).Add(day), Sunrise: clock(6, 0).Add(day), Sunset: clock(18, 0).Add(day)}
			for n := range partiesPerTrip {
				p := riders(day, LandingID(2*n%10), LandingID(2*n%10+1))
				trip.Stops = append(trip.Stops, Stop{p, Pickup}, Stop{p, Dropoff})
			}
			boat.Trips = append(boat.Trips, trip)
		}
		boats = append(boats, boat)
	}
	return boats, riders(0, 10, 11)
}

var fastRiver = onRiver(func(leg Leg) (time.Duration, error) {
	return time.Duration(20+int(leg.From)+int(leg.To)+leg.Load.BaggageKg) * time.Second, nil
})

var sizes = []struct{ boats, days, partiesPerTrip int }{{10, 1, 6}, {20, 365, 10}, {1, 1, 100}}

func TestLargeSchedules(t *testing.T) {
	for _, size := range sizes {
		boats, newcomers := crowded(size.boats, size.days, size.partiesPerTrip)
		options := newRequest(fastRiver, boats, newcomers).ask(t).Options
		expectEqual(t, len(options), size.boats)
		_, err := fastRiver.Book(boats, options[0], clock(6, 0))
		expectEqual(t, err, nil)
	}
}

func BenchmarkOptions(b *testing.B) {
	for _, size := range sizes {
		boats, newcomers := crowded(size.boats, size.days, size.partiesPerTrip)
		b.Run(fmt.Sprintf("%+v", size), func(b *testing.B) {
			for range b.N {
				if _, err := fastRiver.Options(boats, newcomers, clock(6, 0)); err != nil {
					b.Fatal(err)
				}
			}
		})
	}
}

// These give a boat the most starts that it can have, which is 289.
var allDay = Terms{ID: -1, Sunrise: clock(6, 0), Sunset: clock(30, 0)}

func crowdedAllDay(boatCount, days, partiesPerTrip int) ([]Boat, Party) {
	boats, newcomers := crowded(boatCount, days, partiesPerTrip)
	newcomers.Pickup.Latest, newcomers.Dropoff.Latest = allDay.Sunset, allDay.Sunset
	return boats, newcomers
}

func TestLargeSchedulesWithNewTrips(t *testing.T) {
	for _, size := range sizes {
		boats, newcomers := crowdedAllDay(size.boats, size.days, size.partiesPerTrip)
		c := request{fastRiver, boats, newcomers, &allDay, clock(6, 0)}
		answer, err := c.options()
		expectEqual(t, err, nil)
		expectEqual(t, len(answer.Options), 2*size.boats)
		c.book(t, answer.Options[slices.IndexFunc(answer.Options, func(o Option) bool { return o.NewTrip != nil })])
	}
}

func BenchmarkOptionsWithNewTrips(b *testing.B) {
	for _, size := range sizes {
		boats, newcomers := crowdedAllDay(size.boats, size.days, size.partiesPerTrip)
		b.Run(fmt.Sprintf("%+v", size), func(b *testing.B) {
			for range b.N {
				if _, err := fastRiver.OptionsWithNewTrips(boats, newcomers, allDay, clock(6, 0)); err != nil {
					b.Fatal(err)
				}
			}
		})
	}
}

// lastParty is the one that takes the longest to find.
func lastParty(boats []Boat) Party {
	trips := boats[len(boats)-1].Trips
	stops := trips[len(trips)-1].Stops
	return stops[len(stops)-1].Party
}

func TestCancellingInLargeSchedules(t *testing.T) {
	for _, size := range sizes {
		boats, _ := crowded(size.boats, size.days, size.partiesPerTrip)
		remaining := cancel(t, fastRiver, boats, lastParty(boats), clock(6, 0))
		trip := &boats[size.boats-1].Trips[size.days-1]
		trip.Stops = trip.Stops[:len(trip.Stops)-2]
		expectEqual(t, remaining, boats)
	}
}

func BenchmarkCancel(b *testing.B) {
	for _, size := range sizes {
		boats, _ := crowded(size.boats, size.days, size.partiesPerTrip)
		b.Run(fmt.Sprintf("%+v", size), func(b *testing.B) {
			for range b.N {
				if _, err := fastRiver.Cancel(boats, lastParty(boats).ID, clock(6, 0)); err != nil {
					b.Fatal(err)
				}
			}
		})
	}
}
