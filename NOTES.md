# Notes

## Open questions
None.

## Rules that must always hold
These hold for new trips as well as existing ones. Comments in the code cite them by number.
1. A party stays together on one trip, and is picked up before it's dropped off. Cancelling takes out only that party, and nobody else who was booked is ever lost, moved to another trip or reordered.
2. No boat carries more guests than it has seats, or more baggage than its limit.
3. No boat is out before sunrise or after sunset, back too late for its next trip, or in two places at once.
4. No time window is broken, whether it was already promised or is the new party's. For cancelling, that covers every window that the boat would have kept by sunset, even on a trip that can't be finished.
5. The times that we show are the river's times, for that direction, load and moment of departure. So a booked trip, timed again on the same river, gives the times that its option showed.
6. No call changes the schedule that it's given, and a schedule that comes back makes sense. Booking changes only what the option showed, and never moves or spoils another trip.
7. If a trip can take the party, we offer its least disruptive way to. If the request has terms and a boat could make a new trip, we offer its best. If a boat can do neither, we say why.
8. Guests are never told to board in the past, and no option or cancellation changes what a boat has already done, even on a trip that can't be finished.
9. Whatever is offered can be booked at that moment.
10. No new trip starts before the crew has had its notice.
11. Cancelling never changes where a boat lies between trips, or once it has none.

## Other rules
- The least disruptive option has the least total of two things: the delay to each booked guest at each of their stops, and the time added to the trip. So a minute of the boat's counts the same as a minute of one guest's. Ties go to less delay for guests, and then to the shorter ride for the new party. Each trip offers only its best placement.
- A window covers the start of a stop. If guests must be ashore by 10:00 and landing takes ten minutes, end the window at 9:50.
- A trip's start never moves. A trip has to end before the boat's next one starts.
- A boat leaves as soon as a stop is done. It waits only for a window to open, and never for a faster hour.
- An idle boat is sent out only on a new trip, for a request that has terms. A trip that has ended takes nobody, and an empty one from the lodge and back ends as it starts. A boat that's waiting for a window isn't sent to another landing to fetch a party.
- A boat is waiting for a stop from when it arrives for that stop. While it's still making an earlier one at the same landing, a party can board straight after that, with its window as it was asked for.
- An overloaded trip doesn't hold up the boat's later ones. It's timed as it stands, so the river is asked about a load that the boat can't carry, and an error from there ends the whole request.
- Trouble that's over still counts, within the day. The past is timed afresh on every request, so a window that was missed this morning closes its trip, and a start at five minutes before sunrise closes the boat's whole day.
- A boat is always taken to be back by morning, even if yesterday's trip couldn't be finished.
- Stops at one landing are made one after another, with no travel between them.
- Time that a boat would have spent waiting is free, so a detour that fits into a wait costs nothing. Fuel isn't counted.
- A boat's position at `now` comes from its timetable, and not from any report. A pickup goes after the stop that it's at or making for, or before that stop if it's at the same landing and the stop hasn't begun. The trip's destination counts as a last stop.
- A trip that already breaks a limit takes nobody, and is reported as already broken.
- If a trip can't be finished, or overruns the next one's start, the boat's later trips that day take nobody. A later trip is another day's, and isn't affected, if its sunrise is after both the start and the sunset of that one.
- The river is never asked about leaving after sunset.
- A party may be picked up and dropped off at the same landing, as on an outing.
- Booking refuses an option if anything in it would now differ, even by a microsecond.
- An option whose pickup window was moved is the same however long the window had been open. So booking takes it to have opened already, even if `now` is set back to before the request.
- A boat that has an option on one trip, existing or new, gets no reasons for the others.
- A refusal for a boat that has no trips has `Trip` left zero in Go. A real trip may have that id, so tell it by its obstacle, `NoTrips`.
- Times count to the microsecond. Go drops anything finer, from every trip in the schedule that `Book` or `Cancel` returns too.
- A placement that breaks several limits is blamed for one: the boat having gone by, then seats, baggage, daylight or a closed passage, the first missed window, and the next trip.
- If a trip's placements tie on everything, the one with the earliest drop-off among its stops is offered, and then the one with the earliest pickup.
- A new trip delays no guests. Its extra time is its whole length, and its total is that plus the charge. Of a boat's starts that tie, the earliest is offered. The party's wait inside its window costs nothing, so a later start wins if the river is faster then.
- Of options that tie on total, delay and ride, existing trips come before new ones, and then the schedule's order decides.
- A refused start is blamed for the first earlier trip that the boat isn't back from in time, or else for what a placement would be. A new trip is never called already broken.
- A party that's already booked is told so, even if the new trip's id is taken too. So booking a new trip twice says that, and not that the option is stale.
- An option on an existing trip doesn't go stale when the id in its request's terms is taken.
- A cancellation that would break a promise to others is refused, and the seats stay held until the clerk rearranges the trip.
- A cancellation is judged limit by limit. One that the trip already breaks doesn't stop it, even if it would be missed by more. The others still have to be kept, so a trip that starts before sunrise still has to end by sunset, and in time for the next.
- A stop that begins by sunset but ends after it has no times, so rule 4 doesn't cover its window. A stop that's already late still mustn't lose its times.
- If the boat can't get as far as a party's pickup, it's too late to cancel once its last stop with times is over, though it may never set off for that party.
- A refused cancellation is given one reason: an invalid schedule, then no such party, too late, daylight or a closed passage, the first window that would be lost, and the next trip.
- Cancelling may move the trip's later stops, sooner or later, inside their windows. A window that was moved for a waiting boat stays as it was booked.
- Cancelling a boat's only trip overwrites its record of where it lies, even if that's at home. So a later change of home doesn't move that boat. Nothing else changes or clears the record, and it's never checked against the boat's trips.
- In the small caller, a decimal number may have a sign, so `-kg +70` is 70. Negative guests or kilograms are refused by the library, as out of range.
