// Plays up to `rounds` tours, and returns which ones were picked.
fn picks(edit repertoire: Repertoire, rounds: Int, finishes: fn(Size, Int) -> Bool) -> List<Size> {
  var picked = List<Size>()
  for round in 0..rounds {
    tour = repertoire.pick() else break
    picked.push(tour)
    repertoire.record(tour, finishes(tour, round))
  }

  picked
}

test "tours take turns, until one has failed too often" {
  var repertoire = Repertoire.new(3, 2)
  expect picks(edit repertoire, 10, (tour, _) => tour != 1) == [0, 1, 2, 0, 1, 2, 0, 2, 0, 2]
}

test "finishing forgives earlier failures" {
  var repertoire = Repertoire.new(1, 3)
  expect picks(edit repertoire, 30, (_, round) => round % 3 == 2).size == 30
  expect repertoire.has_tours()
}

test "there may be no tour left" {
  tour_count = each(0, 1, 2)
  var repertoire = Repertoire.new(tour_count, 3)
  expect picks(edit repertoire, 30, (_, _) => false).size == 3 * tour_count
  expect not repertoire.has_tours()
}
