# Reviews

## 2027-01-07, of commit 8e1af28
I found no wrong option, booking or cancellation. There are two small bugs, both seen in the small caller.

### What I tried
All of it was from Go, with a caller that isn't committed.
- A brute-force model of my own, on 6,000 random two-day lodges with the clock running. The rivers were steady, misty or erratic, with closed passages, and some changed during the day. It agreed on the options and the ruled-out boats of 270,000 requests, and on 90,000 attempts to cancel. 150,000 options were saved as JSON, booked, and refused the second time. Those for waiting boats and new trips were also booked at their last moment.
- 6,000 options in two groups of ties, which came in the schedule's order.
- The furthest times, longest durations and large loads. Nothing panicked. Some options couldn't be booked, but only with spans of centuries.
- 400,000 rounds of asking, booking and cancelling on 200 goroutines, with no growth in memory. Also 1,500 slow requests at once, and a nil pointer inside `TravelTime`.
- A year of 20 boats, and trips of 200 and 500 stops, which took about as long as README.md says.
- README.md's `lodge` commands, odd flags, and the gaps that are listed below.

### Bugs
1. **A boat with no trips is ruled out with no reason.**
   - Input: `lodge -cancel 3`, which takes away Boto's only trip.
   - Right: say why Boto can't take the party, which is that it has no trip. SPEC.md promises "what ruled out each boat", and rule 7 of NOTES.md says "we say why".
   - Seen: `Boto is ruled out:` with nothing under it. `Options` returns `RuledOut{Boat: 2}` with no refusals. So the clerk isn't told that this is the boat that's free for a new trip.
2. **The small caller silently drops a stray word, and every flag after it.**
   - Input: `lodge -cancel 1 2 -guests 8`.
   - Right: an error for the `2`, or else cancel both parties and answer for 8 guests.
   - Seen: it cancels only party 1, gives options for the default 2 guests, and exits with 0. One of them is on Boto, which has 4 seats.

### For the owner to decide
Each of these follows README.md or NOTES.md, and could hurt a user. I saw each one. The river and parties A, B, D and F are those of the cancelling ticket, unless the line says otherwise.
1. **Cancelling can put a boat in the wrong place.** A boat's only trip is from the village and back, and home is the lodge. Cancel its party, and the boat is offered for a pickup at the lodge within 5 minutes, though it's 40 minutes away. Before the cancellation, that request was rightly refused.
2. **Cancelling moves other guests, and doesn't say so.** A guest with no earliest time boards just after B, at 09:35. Cancel B, and the pickup is at 08:00. That's inside the window, but no call returns the trip's new times, so the clerk can't tell the guest.
3. **Cancelling can make a troubled trip much worse, with no warning.** With a 3-hour leg for a boat that leaves before 07:05, cancelling A took B's pickup from 1 minute late to 111. On a trip that starts a minute before sunrise, no window is checked. With a 4-hour leg there, B's pickup went from 09:30 to 11:00, an hour after its window closes.
4. **A party that isn't coming may be impossible to cancel.** This is the open question in NOTES.md. If the river is closed until 07:10, and A and F board at 07:00 and 07:05, each gets `ErrSpoilsTrip`, even if both want to cancel. So does the only party on a one-way trip, where no other guest could be let down.
5. **It can be "too late" hours before the boat sets off for the party.** Move B's pickup to 16:55, so that trip 11 ends five minutes after sunset. At 07:30, cancelling B would mend the trip, but the error says that "the boat has set off for the party". The same goes for a trip that starts a minute before sunrise.
6. **One overloaded trip can stop the lodge.** Give boat 1 five seats and a later trip, and let `TravelTime` return an error for more than five guests. A request for that afternoon fails, though another boat is sound, and so does cancelling B, which would mend it. Returning `ErrImpassable` for such loads avoids the error.
7. **A slower river rewrites the past.** B is too late to cancel at 08:20. If every leg then takes 30 minutes more, B can be cancelled at 08:30.
8. **Trouble counts all day, and then not at all.** A 05:55 start closes that boat's 14:00 trip. But a boat that can't get home by sunset is offered from the lodge just after the next sunrise.
9. **A pickup with no earliest time matches every earlier day.** In a year of 20 boats with 20 stops a trip, a party for the last day was offered 7,320 options, and the best was 364 days early. That took 17 s and over 1 GB, against 0.1 s with `Earliest` set.

## 2027-01-07, second review, of commit 0d89a35
The library gave no wrong option, booking or cancellation here either. I found three small bugs, and the first review's two are still there. The river and parties A and B are those of the cancelling ticket.

### What I tried
I looked where the first review didn't: at whether the reasons are true, and at the library inside a Go process. All of it was from Go, with a caller that isn't committed.
- 75,000 requests on random lodges, each asked again in another year (from 28 to 8023) and time zone, for each boat alone, and with roomier boats and a later deadline. The year, the zone and the other boats changed nothing, and looser limits never lost an option or raised its total.
- Their 738,000 reasons. Easing the seats, the baggage or the party's own window by just under the stated miss should give no ride, and it gave none, except as in gap 5.
- 49,000 bookings, each cancelled at once. The schedule came back as it was, except as in gap 3.
- 120,000 calls whose thread ended, or whose `TravelTime` failed, panicked or ended its goroutine, some with calls nested inside. Memory didn't grow. Also 16 goroutines under the CPU profiler, with constant garbage collection and child processes, and the same with `-asan` and `cgocheck2`.
- Ids in patterns that might collide, 50,000 boats in rising, falling and tied order, and 700 trips in one boat's day. Each request took 0.2 s or less.
- Options saved with gob, more odd flags, and the gaps below.

### Bugs
1. **A trip that hasn't started is called "already gone by".**
   - Input: copy a trip to the next day, changing only `Starts`, so it starts at 07:00 on 2 March with 1 March's sunrise and sunset. At 06:00 on 2 March, ask for a pickup at its origin between 07:00 and 08:00.
   - Right: `AlreadyBroken`, with `AfterSunset`. NOTES.md says that a trip that already breaks a limit "is reported as already broken", and `Passed` is for "something that the boat has already done".
   - Seen: just `Passed`, with `AlreadyBroken` false. So the clerk is told that a boat at the dock has left, and not that its daylight is wrong. It's the same at 18:10 for a trip that starts at 18:30, with sunset at 18:00.
2. **The small caller misreads a number that begins with 0.**
   - Input: `lodge -kg 070 -guests 1 -from lodge -to village -ready 08:00 -book`.
   - Right: an error, or the answer for `-kg 70`, which is that no boat can take them. Boto's limit is 60 kg.
   - Seen: the answer for 56 kg, and "Booked party 100 on trip 21", which is Boto's. Likewise `-guests 010` is offered Arara's 8 seats.
3. **A `TravelTime` that reads from `iter.Pull` kills the process.** Few callers would do this, but nothing warns of it.
   - Input: with Go 1.26, call `iter.Pull` on a sequence of gauge readings, and then `Options` with a `TravelTime` that calls its `next`.
   - Right: an answer, or else a line in `Planner`'s documentation that rules this out.
   - Seen: `fatal error: coro: OS thread locking must match locking at coroutine creation`, which can't be recovered from.

### For the owner to decide
I saw each of these, and none is in the first review. None breaks a documented rule, but each could hurt a user.
1. **Every boat is taken to be equally fast, and to need the same depth.** A `Leg` doesn't say which boat makes it, so a canoe and a launch with the same load get the same times and the same closed passages. README.md doesn't point this out.
2. **A waiting boat is lost for hours.** Move B's pickup to 15:00, so that boat 1 waits at the airstrip from 08:10. A party from the village at 10:00 to the airstrip costs nothing if it's asked for at 08:10. At 08:11 it's refused, even with terms, and B can't be cancelled to free the boat either.
3. **A booking can't always be undone, even at once.**
   - Book a party on a waiting boat at 08:21, to board at 08:25. Cancelling at 08:21 is too late, so a mistyped booking stays. That happened to 983 of the random bookings, of which 195 were on waiting boats.
   - Book a party on the lodge's own empty round trip at 14:00, and cancel it to correct its size. The trip goes too, as the ticket says, so asking again without terms gets nothing.
4. **An empty trip that goes nowhere blocks a real one.** A boat's only trip is from the lodge and back at 14:00, with no stops. A party at the airstrip between 14:00 and 14:30 is refused a new trip, as "late for its next trip by 1h10m". Without the empty trip, it's offered one at 13:00.
5. **"Late by" can be far more than the guests would have to give.** At 08:22, boat 1 is waiting at the airstrip. A party there whose window closed at 08:20 is told "already gone by" and "late by 1h15m". Two more minutes of window get it a ride to the village that delays nobody. A new trip's miss can be overstated too, since no start after the window's close is tried.
6. **Being ready sooner can lose a ride by any margin.** The river is closed until 07:10, and an empty trip starts at 07:00. Guests who can board from 07:05 to 09:00 are taken. Those who can from 07:00 to 09:00 are refused, since the boat won't wait five minutes.
7. **An offer may last only seconds.** With 20 minutes' notice, a new trip that was offered at 10:04:55 was stale at 10:05:01, though the party could board until 15:00. With a live gauge, a change of one second in the legs made an option stale too.
8. **A slower river can offer a detour that the boat has already missed.** At 08:20, boat 1 has been waiting at the airstrip since 08:10, and a pickup at the village by 09:30 is refused. If every leg then takes 15 minutes more, it's offered, and the option shows A going ashore at 08:20, which happened at 08:05. The first review saw the like for cancelling.
9. **The reasons are lost in JSON.** `Passed`, `AfterSunset` and the other obstacles that have no fields all come out as `{}`, and an `Answer` that has any obstacle can't be read back. Only an `Option` is said to be fit for saving.
