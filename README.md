# rivertrips

Fits late pickups and drop-offs into a river lodge's boat trips. It's a Stet library for a Go program to call.

Your program keeps the schedule, and says how long a loaded boat takes between two landings at a given time. The library tries every place for a party's pickup and drop-off in every trip, and works out the waits and later arrivals. It returns each trip's least disruptive option, best first, and what ruled out the other boats. If you give terms for one, it also offers a new trip on each boat that could make one. NOTES.md says how options are ranked. It books an option, or cancels a party, by returning a new schedule.

## Build it and try it
You need Go 1.22 or later, and a C compiler for cgo.

    stet release rivertrips.stet --lib c -o go/lib
    cd go
    go test ./...
    go run ./cmd/lodge -guests 5 -kg 20 -book

That's a small caller with a sample day, and `-h` lists its flags. Guests, kilograms and ids are decimal. A number in any other form, or a word that belongs to no flag, is an error, and nothing is then done. That command prints:

    1. Arara, trip 11: 0 guest-minutes of delay, 0 minutes longer
       07:00 lodge    pickup   party 1   4 aboard
       08:03 airstrip drop-off party 1   0 aboard
     + 08:39 village  pickup   party 100 5 aboard
     + 09:09 airstrip drop-off party 100 0 aboard
       09:30 airstrip pickup   party 2   6 aboard
       11:05 lodge    drop-off party 2   0 aboard
       11:10 lodge
    Boto is ruled out:
       trip 21: seats short by 1
    Tucano is ruled out:
       trip 31: seats short by 3
    Booked party 100 on trip 11.

## Call it
In your go.mod, write `require rivertrips v0.0.0` and `replace rivertrips => PATH/go`, where PATH is this folder.

```go
package main

import (
	"fmt"
	"log"
	"time"

	"rivertrips"
)

func main() {
	const lodge, airstrip = 1, 2
	zone := time.FixedZone("AMT", -4*60*60)
	at := func(hour int) time.Time { return time.Date(2027, 3, 1, hour, 0, 0, 0, zone) }

	planner := rivertrips.Planner{Zone: zone, TravelTime: func(leg rivertrips.Leg) (time.Duration, error) {
		// Use leg.From, leg.To, leg.Departs and leg.Load, or return rivertrips.ErrImpassable.
		return time.Duration(50+leg.Load.Guests) * time.Minute, nil
	}}
	boats := []rivertrips.Boat{{ID: 1, Seats: 8, BaggageLimitKg: 160, Trips: []rivertrips.Trip{
		{ID: 1, Origin: lodge, Destination: airstrip, Starts: at(7), Sunrise: at(6), Sunset: at(18)},
	}}}
	party := rivertrips.Party{ID: 1, Guests: 2, BaggageKg: 30,
		Pickup:  rivertrips.Call{Landing: lodge, Earliest: at(7), Latest: at(8), Takes: 5 * time.Minute},
		Dropoff: rivertrips.Call{Landing: airstrip, Latest: at(9), Takes: 5 * time.Minute},
	}

	now := at(6)
	answer, err := planner.Options(boats, party, now)
	if err != nil {
		log.Fatal(err)
	}
	if len(answer.Options) == 0 {
		log.Fatal(answer.RuledOut)
	}

	// Book returns a new schedule, or ErrStale if the option is no longer on offer. If goroutines
	// share the schedule, hold a lock around this line.
	best := answer.Options[0]
	if boats, err = planner.Book(boats, best, now); err != nil {
		log.Fatal(err)
	}
	fmt.Println("at the airstrip at", best.Visits[best.DropoffAt].Arrives.Format("15:04")) // 07:57
}
```

`go doc -all` in go/ describes the rest. With a quick `TravelTime`, a request took 3 ms for ten trips of 12 stops, and 0.1 s for a year of 20 boats. The work grows with the cube of a trip's stops: one of 200 took a second, and one of 500 about half a minute. So can the memory for the legs that are remembered: 160 MB for 200 stops and 680 MB for 300, on a river where hardly any leg came up twice.

### Guests who are beside a waiting boat
A boat may be waiting at the party's landing: it got there before now, for a stop that begins now or later. If the party's pickup window opened before now, or has no opening, and hasn't closed, they may board just before that stop.
- Boarding begins at the first five-minute mark (08:20, 08:25 and so on, counted in UTC) that is now or later, or as the window closes if that's sooner.
- Guests don't board between the marks to save a ride. So being ready sooner can still lose one that has under five minutes to spare. With `lodge -now 08:22 -from airstrip -to village -by 09:00`, `-ready 08:22` gets Arara, and `-ready 08:15` is three minutes late.
- In that option, and in the schedule once it's booked, the party's pickup window opens at that moment, so the trip gives the same times whenever it's timed again. The option has `WindowMoved` set. Every other placement leaves the window as it was asked for.
- It has to keep every limit, and is ranked like any other placement.
- The clerk has until boarding begins to book it, or until the boat's stop begins if that's sooner.

### New trips
To send out a boat that's lying idle, call `planner.OptionsWithNewTrips(boats, party, terms, now)`. Its `Terms` are the new trip's id, the day's sunrise and sunset, the crew's notice, a call-out charge counted in time, and a home landing. They're invalid if a trip already has that id, the notice or the charge is negative, or sunset is before sunrise or over 24 hours after it.
- Each boat tries every five-minute mark, counted in UTC, from the later of sunrise and now plus the notice, to the sooner of sunset and the close of the pickup window. Both ends are included.
- The new trip goes after each of the boat's trips that starts no later than it does, and before the rest.
- It leaves from where the boat lies, and returns there. That's the previous trip's destination, or else the next trip's origin. A boat with no trips is at its `LiesAt`, which you can read and set, or at home if that's nil.
- It has the terms' id and daylight, and just the party's two stops, with their windows as they were asked for.
- Each boat offers its best start, ranked among the other options by its whole length plus the charge. That option's `NewTrip` holds the terms, and is nil in any other. `Book` needs it, so save it with the option.
- The clerk can book it for as long as the crew would still have its notice, unless its id has been taken. Once it's booked, it's an ordinary trip, which others can join.
- A boat that has no option of either kind gets one more refusal, last, with `NewTrip` set. If there was no mark to try, its obstacle is `NoStartLeft`.

The small caller asks for new trips if it's given `-notice` or `-charge`, and either is 0 if it's left out:

    go run ./cmd/lodge -now 12:00 -from airstrip -to lodge -ready 14:00 -by 16:00 -notice 20m -charge 30m

Before the boats that are ruled out, that prints:

    1. Boto, new trip 50: 155 minutes long, 185 with the charge
       13:10 lodge    start
     + 14:02 airstrip pickup   party 100 2 aboard
     + 15:40 lodge    drop-off party 100 0 aboard
       15:45 lodge

### Cancelling
`planner.Cancel(boats, partyID, now)` returns a new schedule without the party's pickup and drop-off. A trip that's left with no stops goes too, if it ends where it starts. If that was the boat's only trip, its `LiesAt` records that landing, so store it with the rest of the schedule. The party can then ask again with the same id, and another party's option that showed its stops is stale. It took 0.16 s for a year of 20 boats.

For cancelling, a trip is timed as it stands and as far as it goes, even if it starts before sunrise. A stop *has times* if the boat meets no closed passage before it, and finishes it by sunset.

Tell the refusals apart with `errors.Is`:
- `ErrInvalid`: the schedule makes no sense.
- `ErrNotBooked`: no party has that id.
- `ErrTooLate`: the boat has set off for the party. That's when the last stop that has times before the party's pickup finished before now. If there's no such stop, it's when the trip started before now. So a boat that's already waiting for the party keeps its seats held.
- `ErrSpoilsTrip`: without the party, another party's stop that has times would lose them, or newly miss its window. Or a trip that can be timed to its end no longer could be, or would newly be late for the boat's next trip. The error says which. The boat would leave at other hours, lighter or by another passage, and the river may be slower or closed for that.

The small caller cancels before it asks for options, once for each `-cancel`. These guests get party 2's seats:

    go run ./cmd/lodge -cancel 2 -guests 5 -from airstrip -to lodge -ready 09:30 -by 12:00

## What's proved
These hold of the Stet library, for any schedule, party, terms and travel times.

**Schedules.** A request is answered exactly when the schedule makes sense and doesn't yet have the party, or a trip with the terms' id. Making sense means that ids aren't repeated, that each trip starts where the one before it ends and no earlier than that one starts, and that each party is picked up once, and later dropped off on that trip with the same guests, baggage and windows.

**Every option keeps the rules.**
1. It adds the whole party's pickup, and later its drop-off, to one trip, existing or new. The trip's other stops stay, in their order, and everyone who boards goes ashore. The party is as it was asked for, except that its pickup window moves if it boards a waiting boat, as described above.
2. The parties that are aboard never have more guests than the boat has seats, or more baggage than its limit.
3. The trip stays between sunrise and sunset, and ends by the start of the boat's next one. Each of the boat's earlier trips that day ends in daylight, and in time for the one after it. A trip is an earlier day's only if both its start and its sunset are before this one's sunrise.
4. Every stop begins inside its window.
5. Its times are what your travel times give, for each leg's direction, load and moment of departure.
6. The pickup doesn't begin in the past. Either the boat hasn't yet left the place that it would fetch the party from, or it's making for the party's landing or waiting there, and hasn't begun its stop there or ended its trip.

So no option changes a leg that the boat has set off on or a stop that it has begun, or reopens a trip that has ended.

**No way to take the party is missed.**
- An existing trip makes an offer exactly when it keeps its limits as it stands, and some placement of the party meets those six points.
- Its offer is the least disruptive of all such placements, and options come in order of disruption, with existing trips before new ones that tie. Disruption is added up and ranked as NOTES.md defines it.
- With terms, a boat offers a new trip exactly when some five-minute mark gives the crew its notice and meets those six points, for the trip that's described under "New trips". It offers the least disruptive, and the earliest of those that tie. Without terms, it offers none.
- A boat is listed as ruled out exactly when it has no option of either kind. Each of its trips is then named, with at least one obstacle. If there are terms, so is the new trip, which comes last, is marked as new and is never called already broken. Without terms, a boat that has no trips gets the one obstacle `NoTrips`, which names no trip. So every boat that's ruled out has a reason.
- If a boat that's already at their landing would take guests who'll be ready at the next five-minute mark, that trip also takes them if they were ready before now.

**A new trip** never has its boat in two places: each of the boat's other trips starts once it has ended, is over when it starts, or is an earlier day's. It never starts before the crew has had its notice, counted from the request and again from the booking.

**Booking.**
- At the time of the request or later, it succeeds exactly when asking again would give that option. So an option that's stale or made up is refused. This is checked on every call, by working the option out again.
- An option on an existing trip can still be booked if the id in its request's terms has since been taken.
- It replaces one trip with the option's, or puts the new trip in its place, and changes nothing else. Timed again on the same river, that trip gives the times that the option showed.
- The new schedule makes sense, and every trip that kept its limits still does.

**Cancelling.**
- It succeeds exactly when the schedule makes sense and has the party, it isn't too late by the rule for `ErrTooLate`, and the trip isn't spoiled. If the schedule makes sense, a refusal gives the right one of those reasons.
- A trip is spoiled just as `ErrSpoilsTrip` says. A limit that's already missed may be missed by more, and stops without times aren't checked.
- Every other party that would have been picked up or dropped off by the close of its window, in a stop that's over by sunset, still is. That holds whatever else is wrong with the trip. Each trip is timed from its own start, so one that's already held up by the trip before it may be held up for longer.
- It takes out the party's two stops, and their trip if that's a round trip with nobody else. If the boat is then left with no trips, it records where it lies. Nothing else changes. Everyone else stays on their trip, in their order, though their times may move.
- The new schedule makes sense, and doesn't have the party. Every trip in it that kept all of its limits still does, and has its boat back in time if it did before.
- No boat is moved. At any moment and with any home, its new trip would leave from the same landing as before.
- A trip that has started stays in the schedule. The legs and stops that it has begun are the same, at the same times, even if it can't be finished.

**The river** is never asked about leaving after the sunset of the trip that's being timed.

### Where the proofs stop
- They end at the library's three exports, and don't cover the Go package.
- They assume that a leg gets the same answer throughout a request, so the Go package remembers each one.
- They take each boat to be where its timetable says. Each call works that out afresh, so if your travel times change, so does what a boat is taken to have done.
- They take a boat to be back by morning from an earlier day's trips. One with no trips is taken to be where its record says, or else at home.
- They say nothing of the load on a boat's other trips.
- They cover calls that return, and say nothing of how long one takes.
- A disruption stops at about 36,000 years, and at 292 years on its way to Go. An option that goes beyond 292 years can't be booked from Go, unless it's just a new trip's charge that takes it there.

## What's only tested
- Which obstacles a refusal gives, by how much each is missed, and whether it calls an existing trip already broken. Also that a trip makes only one offer and a boat only one new trip, that terms leave the other options as they were, and that offers of one kind which tie are in the schedule's order. These are compared with a plain model, on random lodges of up to three days.
- That an option on a waiting boat stays on offer until boarding or the boat's stop begins, and a new trip for as long as the crew would have its notice.
- That `NoTrips` is in no other refusal.
- Which mistake is named when a schedule or a booking is refused.
- Which limit is named when a cancellation would spoil a trip, and by how much it's missed. That's compared with the model too.
- All of the Go package: that times cross to the microsecond and the largest ids and loads unchanged, that a boat's `LiesAt` crosses for any landing, that a leg is remembered by all of its parts and for one request only, clerks who race for the last seats or an idle boat or to cancel, that an option can be saved as JSON, and that asking, booking or cancelling leaves your schedule untouched. The library itself is only given it to read.
- The small caller, and how it reads its flags.

## What's checked at run time
Go refuses a value that's out of range, a window that closes before it opens, invalid terms and a negative travel time, with `ErrInvalid`. The library tests any index or sum that isn't proved safe, and if one failed, the call would return an error.
