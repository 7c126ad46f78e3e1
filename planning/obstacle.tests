fn noted(obstacles: [Obstacle]) -> List<Obstacle> {
  var kept = List<Obstacle>()
  for obstacle in obstacles { note(edit kept, obstacle) }
  kept
}

fn late(party: Int, action: Action, by: Duration) -> Obstacle {
  :late(Lateness { party: PartyId(party), action, by })
}

test noted {
  [:seats(2), :seats(1), :seats(3)]                => [:seats(1)]
  [:baggage(9), :seats(1), :baggage(4)]            => [:seats(1), :baggage(4)]
  [:next_trip(5m), :next_trip(1m), :next_trip(2m)] => [:next_trip(1m)]
  [:passed, :after_sunset, :passed]                => [:passed, :after_sunset]
  [late(1, :pickup, 5m), late(1, :pickup, 2m)]     => [late(1, :pickup, 2m)]
}

test "each window is a limit of its own" {
  misses = [late(1, :pickup, 5m), late(2, :pickup, 2m), late(1, :dropoff, 1m)]
  expect noted(misses) == misses
}
