// Lemmas for the promises that compare two requests for one party. Booking is such a second
// request. Most say that it makes no difference how long a pickup window has been open.

part of proved

proof fn ready_guests_can_board(boats: [Boat], request: Request, option: Option, ready: Moment) {
  spec mark = request.party.pickup.window.earliest
  spec sooner = Request { ..request, party: with_opening(request.party, ready) }

  require ready < request.now <= mark < request.now + 5m, mark.micros() % 300_000_000 == 0
  require option.timetable.visits.get(option.pickup_at) is some(visit)
    and visit.arrives < request.now

  claim every boat in boats {
    every slot in 0..boat.trips.size {
      if is_best(request, boat, slot, option) { not is_hopeless(sooner, boat, slot) }
    }
  } by {
    prove is_workable(sooner, boat, slot, Option { ..option, is_window_moved: true })
  }
}
