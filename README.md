# rivertrips

Fits late pickups and drop-offs into a river lodge's boat trips. It's a Stet library for a Go program to call.

Your program keeps the schedule, and says how long a loaded boat takes between two landings at a given time. The library tries every place for a party's pickup and drop-off in every trip, and works out the waits and later arrivals. It returns each trip's least disruptive option, best first, and what ruled out the other boats. NOTES.md says how options are ranked.

## Build it and try it
You need Go 1.22 or later, and a C compiler for cgo.

    stet release rivertrips.stet --lib c -o go/lib
    cd go
    go test ./...
    go run ./cmd/lodge -guests 5 -kg 20 -book

That's a small caller with a sample day, and `-h` lists its flags. It prints:

    1. Arara, trip 11: 0 guest-minutes of delay, 0 minutes longer
       07:00 lodge    pickup   party 1   4 aboard
       08:03 airstrip drop-off party 1   0 aboard
     + 08:39 village  pickup   party 100 5 aboard
     + 09:09 airstrip drop-off party 100 0 aboard
       09:30 airstrip pickup   party 2   6 aboard
       11:05 lodge    drop-off party 2   0 aboard
       11:10 lodge
    Boto is ruled out:
       trip 21: seats short by 1
    Tucano is ruled out:
       trip 31: seats short by 3
    Booked party 100 on trip 11.

## Call it
In your go.mod, write `require rivertrips v0.0.0` and `replace rivertrips => PATH/go`, where PATH is this folder.

```go
package main

import (
	"fmt"
	"log"
	"time"

	"rivertrips"
)

func main() {
	const lodge, airstrip = 1, 2
	zone := time.FixedZone("AMT", -4*60*60)
	at := func(hour int) time.Time { return time.Date(2027, 3, 1, hour, 0, 0, 0, zone) }

	planner := rivertrips.Planner{Zone: zone, TravelTime: func(leg rivertrips.Leg) (time.Duration, error) {
		// Use leg.From, leg.To, leg.Departs and leg.Load, or return rivertrips.ErrImpassable.
		return time.Duration(50+leg.Load.Guests) * time.Minute, nil
	}}
	boats := []rivertrips.Boat{{ID: 1, Seats: 8, BaggageLimitKg: 160, Trips: []rivertrips.Trip{
		{ID: 1, Origin: lodge, Destination: airstrip, Starts: at(7), Sunrise: at(6), Sunset: at(18)},
	}}}
	party := rivertrips.Party{ID: 1, Guests: 2, BaggageKg: 30,
		Pickup:  rivertrips.Call{Landing: lodge, Earliest: at(7), Latest: at(8), Takes: 5 * time.Minute},
		Dropoff: rivertrips.Call{Landing: airstrip, Latest: at(9), Takes: 5 * time.Minute},
	}

	now := at(6)
	answer, err := planner.Options(boats, party, now)
	if err != nil {
		log.Fatal(err)
	}
	if len(answer.Options) == 0 {
		log.Fatal(answer.RuledOut)
	}

	// Book returns a new schedule, or ErrStale if the option is no longer on offer. If goroutines
	// share the schedule, hold a lock around this line.
	best := answer.Options[0]
	if boats, err = planner.Book(boats, best, now); err != nil {
		log.Fatal(err)
	}
	fmt.Println("at the airstrip at", best.Visits[best.DropoffAt].Arrives.Format("15:04")) // 07:57
}
```

`go doc -all` in go/ describes the rest. With a quick `TravelTime`, a request took 3 ms for ten trips of 12 stops, and 0.1 s for a year of 20 boats. The work grows with the cube of a trip's stops: one of 200 took a second, and one of 500 about half a minute.

## What's proved
For every schedule that's accepted, and any travel times:
- An option adds the whole party's pickup, and later its drop-off, to one trip. The trip's other stops stay, in their order.
- In an option, the boat is never over its seats or its baggage limit. Every stop begins inside its window. The trip stays between sunrise and sunset, and ends by the start of the boat's next one. The new pickup isn't in the past.
- An option's times are what your travel times give, for each leg's direction, load and moment of departure.
- Of a trip's placements that pass the library's checks, one with the least disruption is offered. Options come in order of disruption, and a boat that has none is listed as ruled out.
- Booking replaces one trip with the option's, which meets the first three points, and changes nothing else. For that, the option is checked again on every call.

The proofs assume that a leg gets the same answer throughout a request, so the Go package remembers each one. They cover calls that return.

## What's only tested
- Against a plain model, on random lodges: that the checks refuse no workable placement, how disruption is added up, that the reasons for a refusal are true, that a boat isn't turned round on the water, and that it's back from its earlier trips in time.
- That a nonsensical schedule is refused, such as one that drops a party off before picking it up. The proofs count those aboard as pickups less drop-offs, so they rely on this.
- All of the Go package, including clerks who race for the last seats, and that asking leaves your schedule untouched. The library itself is only given it to read.
