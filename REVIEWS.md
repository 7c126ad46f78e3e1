# Reviews

## 2027-01-07, of commit 8e1af28
I found no wrong option, booking or cancellation. There are two small bugs, both seen in the small caller.

### What I tried
All of it was from Go, with a caller that isn't committed.
- A brute-force model of my own, on 6,000 random two-day lodges with the clock running. The rivers were steady, misty or erratic, with closed passages, and some changed during the day. It agreed on the options and the ruled-out boats of 270,000 requests, and on 90,000 attempts to cancel. 150,000 options were saved as JSON, booked, and refused the second time. Those for waiting boats and new trips were also booked at their last moment.
- 6,000 options in two groups of ties, which came in the schedule's order.
- The furthest times, longest durations and large loads. Nothing panicked. Some options couldn't be booked, but only with spans of centuries.
- 400,000 rounds of asking, booking and cancelling on 200 goroutines, with no growth in memory. Also 1,500 slow requests at once, and a nil pointer inside `TravelTime`.
- A year of 20 boats, and trips of 200 and 500 stops, which took about as long as README.md says.
- README.md's `lodge` commands, odd flags, and the gaps that are listed below.

### Bugs
1. **A boat with no trips is ruled out with no reason.**
   - Input: `lodge -cancel 3`, which takes away Boto's only trip.
   - Right: say why Boto can't take the party, which is that it has no trip. SPEC.md promises "what ruled out each boat", and rule 7 of NOTES.md says "we say why".
   - Seen: `Boto is ruled out:` with nothing under it. `Options` returns `RuledOut{Boat: 2}` with no refusals. So the clerk isn't told that this is the boat that's free for a new trip.
2. **The small caller silently drops a stray word, and every flag after it.**
   - Input: `lodge -cancel 1 2 -guests 8`.
   - Right: an error for the `2`, or else cancel both parties and answer for 8 guests.
   - Seen: it cancels only party 1, gives options for the default 2 guests, and exits with 0. One of them is on Boto, which has 4 seats.

### For the owner to decide
Each of these follows README.md or NOTES.md, and could hurt a user. I saw each one. The river and parties A, B, D and F are those of the cancelling ticket, unless the line says otherwise.
1. **Cancelling can put a boat in the wrong place.** A boat's only trip is from the village and back, and home is the lodge. Cancel its party, and the boat is offered for a pickup at the lodge within 5 minutes, though it's 40 minutes away. Before the cancellation, that request was rightly refused.
2. **Cancelling moves other guests, and doesn't say so.** A guest with no earliest time boards just after B, at 09:35. Cancel B, and the pickup is at 08:00. That's inside the window, but no call returns the trip's new times, so the clerk can't tell the guest.
3. **Cancelling can make a troubled trip much worse, with no warning.** With a 3-hour leg for a boat that leaves before 07:05, cancelling A took B's pickup from 1 minute late to 111. On a trip that starts a minute before sunrise, no window is checked. With a 4-hour leg there, B's pickup went from 09:30 to 11:00, an hour after its window closes.
4. **A party that isn't coming may be impossible to cancel.** This is the open question in NOTES.md. If the river is closed until 07:10, and A and F board at 07:00 and 07:05, each gets `ErrSpoilsTrip`, even if both want to cancel. So does the only party on a one-way trip, where no other guest could be let down.
5. **It can be "too late" hours before the boat sets off for the party.** Move B's pickup to 16:55, so that trip 11 ends five minutes after sunset. At 07:30, cancelling B would mend the trip, but the error says that "the boat has set off for the party". The same goes for a trip that starts a minute before sunrise.
6. **One overloaded trip can stop the lodge.** Give boat 1 five seats and a later trip, and let `TravelTime` return an error for more than five guests. A request for that afternoon fails, though another boat is sound, and so does cancelling B, which would mend it. Returning `ErrImpassable` for such loads avoids the error.
7. **A slower river rewrites the past.** B is too late to cancel at 08:20. If every leg then takes 30 minutes more, B can be cancelled at 08:30.
8. **Trouble counts all day, and then not at all.** A 05:55 start closes that boat's 14:00 trip. But a boat that can't get home by sunset is offered from the lodge just after the next sunrise.
9. **A pickup with no earliest time matches every earlier day.** In a year of 20 boats with 20 stops a trip, a party for the last day was offered 7,320 options, and the best was 364 days early. That took 17 s and over 1 GB, against 0.1 s with `Earliest` set.
