# rivertrips

Guests reach a river lodge by boat, and some ask for a ride after the day's trips are planned. This library finds the least disruptive ways to fit such a party in, or says what rules out each boat. It can also offer a new trip on an idle boat, book an option and cancel a party.

It's written in Stet, for a Go program to call. Your program keeps the schedule, and says how long a loaded boat takes between two landings at a given time. The library never changes your schedule, so booking and cancelling return a new one.

## Try it
You need Stet, Go 1.22 or later, and a C compiler. From this folder, build the library, and ask the sample caller to take five guests from the village to the airstrip:

    stet release rivertrips.stet --lib c -o go/lib
    cd go
    go run ./cmd/lodge -guests 5 -kg 20 -book

The last command prints this, with a `+` beside the new party's stops:

    1. Arara, trip 11: 0 guest-minutes of delay, 0 minutes longer
       07:00 lodge    pickup   party 1   4 aboard
       08:03 airstrip drop-off party 1   0 aboard
     + 08:39 village  pickup   party 100 5 aboard
     + 09:09 airstrip drop-off party 100 0 aboard
       09:30 airstrip pickup   party 2   6 aboard
       11:05 lodge    drop-off party 2   0 aboard
       11:10 lodge
    Boto is ruled out:
       trip 21: seats short by 1
    Tucano is ruled out:
       trip 31: seats short by 3
    Booked party 100 on trip 11.

The boat Arara can fetch them while it would have been waiting for party 2, so nobody is delayed. The other two boats are too small. Run it with `-h` to see the other flags, which can also ask for new trips and cancel parties.

## Call it from Go
In your go.mod, write `require rivertrips v0.0.0` and `replace rivertrips => PATH/go`, where PATH is this folder. This program asks for a ride to the airstrip, and books the best option.

```go
package main

import (
	"fmt"
	"log"
	"time"

	"rivertrips"
)

func main() {
	const lodge, airstrip = 1, 2
	zone := time.FixedZone("AMT", -4*60*60)
	at := func(hour int) time.Time { return time.Date(2027, 3, 1, hour, 0, 0, 0, zone) }

	planner := rivertrips.Planner{Zone: zone, TravelTime: func(leg rivertrips.Leg) (time.Duration, error) {
		// Use leg.From, leg.To, leg.Departs and leg.Load, or return rivertrips.ErrImpassable.
		return time.Duration(50+leg.Load.Guests) * time.Minute, nil
	}}
	boats := []rivertrips.Boat{{ID: 1, Seats: 8, BaggageLimitKg: 160, Trips: []rivertrips.Trip{
		{ID: 1, Origin: lodge, Destination: airstrip, Starts: at(7), Sunrise: at(6), Sunset: at(18)},
	}}}
	party := rivertrips.Party{ID: 1, Guests: 2, BaggageKg: 30,
		Pickup:  rivertrips.Call{Landing: lodge, Earliest: at(7), Latest: at(8), Takes: 5 * time.Minute},
		Dropoff: rivertrips.Call{Landing: airstrip, Latest: at(9), Takes: 5 * time.Minute},
	}

	now := at(6)
	answer, err := planner.Options(boats, party, now)
	if err != nil {
		log.Fatal(err)
	}
	if len(answer.Options) == 0 {
		log.Fatal(answer.RuledOut)
	}

	// Book returns a new schedule, or ErrStale if the option is no longer on offer. If goroutines
	// share the schedule, hold a lock around this line.
	best := answer.Options[0]
	if boats, err = planner.Book(boats, best, now); err != nil {
		log.Fatal(err)
	}
	fmt.Println("at the airstrip at", best.Visits[best.DropoffAt].Arrives.Format("15:04")) // 07:57
}
```

`OptionsWithNewTrips` and `Cancel` are the other two calls, and `go doc -all` in go/ describes them all.

## What's proved
These hold of the Stet library, for any schedule, party and travel times. The claims are in rivertrips.stet and proved.stet, and `stet prove` checks them.

- **A request is answered** exactly when the schedule makes sense, and doesn't yet have the party or the new trip's id.
- **Every option keeps the limits.** The whole party is picked up and later dropped off on one trip, whose other stops stay in their order. That trip keeps to the boat's seats and baggage limit, to daylight and to every time window. The boat is back in time for it, and for its next trip.
- **Its times are right.** They're what your travel times give, and a booked trip gives them again on the same river. Nobody boards in the past, and no leg or stop that has begun is changed.
- **No ride is missed.** Each trip that keeps its limits and can take the party offers its least disruptive way to. If you ask for new trips, each boat that can make one offers its best, and the crew always has its notice. The options come best first. If a waiting boat would take guests who'll be ready at the next five-minute mark, it also takes them if they're ready already.
- **A boat is ruled out** exactly when it has no option, and it always has a reason.
- **Booking**, at the time of the request or later, succeeds exactly when asking again would give that option. This is checked on every call, by working the option out again. Only that trip changes, the new schedule makes sense, and every trip that kept its limits still does.
- **Cancelling** succeeds exactly when none of its four refusals below applies, and a schedule that makes sense gets the right one. It takes out only that party, and changes neither what a boat has already done nor where it lies between trips. The new schedule makes sense, and every trip that kept its limits still does. Every other stop that would have been in time, and over by sunset, still is.
- **Your travel times** are never asked about leaving after the trip's sunset.

The proofs cover calls that return, and say nothing of how long one takes. They assume that a leg gets the same answer throughout a request, so the Go package remembers each one. They take a boat to be where its timetable says, and to be back by morning from an earlier day's trips. Each trip is timed from its own start, so a cancellation may prolong the wait of one that's already held up.

## What's only tested
`stet test --scripts` runs the tests. Many compare the library with a plain model, on random lodges.

- The details of a refusal are only tested: which limit or mistake it names, by how much that's missed, and whether it calls an existing trip already broken.
- Only tests show that each trip makes just one offer and each boat just one new trip, that ties keep the schedule's order, and that asking for new trips leaves the other options as they were.
- It's only tested how long an option on a waiting boat, or a new trip, stays on offer.
- The whole Go package and the sample caller are only tested. That includes passing values to the library and back, leaving your schedule untouched, and clerks who race to book or cancel.

Go refuses a value that's out of range, a window that closes before it opens and a negative travel time, with `ErrInvalid`. The library tests any index or sum that isn't proved safe as it runs, and if one failed, the call would return an error.

## Limits
- A leg doesn't name its boat, so all boats are taken to be equally fast.
- A pickup with no earliest time matches trips on earlier days too.
- Cancelling can move other guests inside their windows, and doesn't return their new times.
- A booking on a waiting boat can't be undone, and that boat won't fetch a party from another landing.
- A stated miss, such as "late by 1h15m0s", can be more than the guests would have to give.
- A trip whose sunset has passed is called "already gone by", even if it hasn't started.
- An option can be saved as JSON, but a refusal can't.
- `TravelTime` runs on a locked thread, so reading from an outside `iter.Pull` there kills the process.

## The finer rules
NOTES.md has the rest, such as how options are ranked.

### Schedules
A schedule makes sense if no id is repeated, each of a boat's trips starts where the one before it ends and no earlier than that one starts, and each party is picked up once and later dropped off, unchanged, on the same trip.

With a quick `TravelTime`, a request takes about 5 ms for ten trips of 12 stops, and 0.15 s for a year of 20 boats. Time and memory can grow with the cube of a trip's stops. One of 200 took a second and 160 MB, and one of 500 took half a minute.

### Guests who are beside a waiting boat
A boat is waiting if it reached a landing before now, for a stop that begins now or later. A party there whose pickup window opened before now, and hasn't closed, may board just before that stop. Boarding begins at the first five-minute mark in UTC that is now or later, or as the window closes if that's sooner. The option has `WindowMoved` set, and the party's window opens at that moment from then on. The clerk can book it until boarding or the boat's stop begins.

### New trips
An idle boat is sent out only by `OptionsWithNewTrips`. Its `Terms` give the new trip's id, the day's sunrise and sunset, the crew's notice, a call-out charge counted in time, and a home landing. Each boat tries every five-minute mark in UTC that's in daylight, gives the crew its notice and comes by the close of the pickup window.

The new trip carries just this party, from where the boat lies and back. That's the previous trip's destination, or else the next trip's origin, or else the boat's `LiesAt`, or else home. It can be booked for as long as the crew would have its notice and its id is free, and is then an ordinary trip. An option on an existing trip can still be booked once that id is taken.

### Cancelling
`Cancel` takes out the party's two stops, and the party can then ask again with the same id. A round trip that's left empty goes too. If that was the boat's only trip, `LiesAt` records the landing, so store it with the schedule.

The trip is timed as far as it goes, even if it starts before sunrise. A stop *has times* if the boat meets no closed passage before it, and finishes it by sunset. There are four refusals, and the first that applies is given:
- `ErrInvalid` means that the schedule makes no sense.
- `ErrNotBooked` means that no party has that id.
- `ErrTooLate` means that the boat has set off for the party. That's once the last stop with times before the pickup is over, or if there's none, once the trip has started.
- `ErrSpoilsTrip` means that the river would be worse without the party. Another party's stop would lose its times or newly miss its window, or a trip that can be finished no longer could be, or would newly be late for the boat's next one.
