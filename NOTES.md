# Notes

## Open questions
None.

## Rules that must always hold
These hold for new trips as well as existing ones. Comments in the code cite them by number.
1. A party stays together on one trip, and is picked up before it's dropped off. Cancelling takes out only that party, and nobody else who was booked is ever lost, moved to another trip or reordered.
2. No boat carries more guests than it has seats, or more baggage than its limit.
3. No boat is out before sunrise or after sunset, back too late for its next trip, or in two places at once.
4. No time window is broken, whether it was already promised or is the new party's. For cancelling, that covers every window that the boat would have kept by sunset, even on a trip that can't be finished.
5. The times that we show are the river's times, for that direction, load and moment of departure. So a booked trip, timed again on the same river, gives the times that its option showed.
6. No call changes the schedule that it's given, and a schedule that comes back makes sense. Booking changes only what the option showed, and never moves or spoils another trip.
7. If a trip can take the party, we offer its least disruptive way to. If the request has terms and a boat could make a new trip, we offer its best. If a boat can do neither, we say why.
8. Guests are never told to board in the past, and no option or cancellation changes what a boat has already done, even on a trip that can't be finished.
9. Whatever is offered can be booked at that moment.
10. No new trip starts before the crew has had its notice.
11. Cancelling never changes where a boat lies between trips, or once it has none.

## Other rules
SPEC.md and README.md give the main ones, which aren't repeated here.

### Ranking
- The least disruptive option has the least total of two things: the delay to each booked guest at each of their stops, and the time added to the trip. A detour that fits into a wait costs nothing, and fuel isn't counted. A new trip's total is its whole length plus the charge, and the party's wait inside its window is free.
- Ties go to less delay for guests, and then to the shorter ride for the new party. Within a trip, they then go to the earliest drop-off among its stops and the earliest pickup, and among a boat's new trips, to the earliest start. In the answer, they go to existing trips before new ones, and then to the schedule's order.

### Timing
- A window covers the start of a stop. If guests must be ashore by 10:00 and landing takes ten minutes, end the window at 9:50.
- A trip's start never moves. A boat leaves as soon as a stop is done, and waits only for a window to open, never for a faster hour. Stops at one landing are made one after another, and a party may board and go ashore at the same one.
- A boat's position at `now` comes from its timetable, which is worked out afresh on every call. A pickup goes after the stop that it's at or making for, or before that stop if it's at the same landing and the stop hasn't begun. The trip's destination counts as a last stop, so a trip that has ended takes nobody, and an empty round trip ends as it starts.
- Only boarding a waiting boat moves a window. While the boat is still making an earlier stop at that landing, a party can board straight after it, as it asked. Nobody boards a waiting boat between the marks, so being ready sooner can lose a ride that has under five minutes to spare.
- A new trip goes after each of the boat's trips that starts no later than it does, and before the rest. Terms are invalid if the notice or the charge is negative, or sunset is before sunrise or over 24 hours after it.
- Times count to the microsecond. Go drops anything finer, from the schedules that it returns too. A disruption stops at about 36,000 years, and at 292 years in Go. An option that goes beyond that can't be booked from Go, unless it's just a new trip's charge that takes it there.

### Trips that are in trouble
- A trip that already breaks a limit takes nobody, even if the trouble is over, as with a window that was missed this morning. It's reported as already broken.
- If a trip starts before sunrise, can't be finished or overruns the next one's start, the boat's later trips that day take nobody. A trip is another day's if its sunrise is after both the start and the sunset of that one.
- An overloaded trip doesn't hold up the boat's later ones. It's timed as it stands, so the river is asked about a load that the boat can't carry, and an error from there ends the whole request.

### Reasons
- A boat that's ruled out has a refusal for each of its trips, and then one for the new trip if there were terms. That one's obstacle is `NoStartLeft` if there was no mark to try, and it's never called already broken. A boat with neither gets the one obstacle `NoTrips`, with `Trip` left zero in Go, though a real trip may have that id.
- A placement that breaks several limits is blamed for one: the boat having gone by, then seats, baggage, daylight or a closed passage, the first missed window, and the next trip. A new trip's start is blamed before those for the first earlier trip that the boat isn't back from. A spoiled cancellation follows the same order, from daylight on.

### Booking and cancelling
- A party that's already booked is told so, even if the new trip's id is taken too. So booking a new trip twice says that, and not that the option is stale.
- An option whose pickup window was moved is the same however long the window had been open. So booking takes it to have opened already, even if `now` is set back to before the request.
- A cancellation is judged limit by limit. One that the trip already breaks may be missed by more, but a stop that's already late still mustn't lose its times. Stops without times aren't checked, so rule 4 doesn't cover one that begins by sunset and ends after it.
- Cancelling a boat's only trip overwrites its record of where it lies, even if that's at home. Nothing else changes or clears the record, and it's never checked against the boat's trips.

### The sample caller
- Guests, kilograms and ids are decimal, and may have a sign. A flag that can't be read exits with 2, and any other error with 1, including a word that belongs to no flag. Nothing is done until all of the flags have been read.
- Either `-notice` or `-charge` asks for new trips, and the other is then 0. `-cancel` may be repeated.
