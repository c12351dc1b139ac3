import ./garden { Delay }
import ./garden_helpers { garden_of, tenth }

test "the last gap wraps around to the first lantern" {
  garden = garden_of([tenth, 8 * tenth, 2 * tenth])
  expect gaps(garden) == [tenth, 6 * tenth, 3 * tenth]
  expect worst_error(gaps(garden)) == 80 * one_percent
}

test "a gap that's too narrow counts as much as one that's too wide" {
  expect worst_error(gaps(garden_of([0, 0, 5 * tenth]))) == 100 * one_percent
}

test "a lone lantern is even, and an empty garden has no gaps" {
  expect worst_error(gaps(garden_of([3]))) == 0
  expect worst_error(gaps(garden_of([]))) is none
}

test "the gaps share out exactly one period" (first: Delay, others: List<Delay>, flashes: u8) {
  var garden = garden_of([first])
  garden.add(others)
  for _ in 0..Int(flashes) { _ = garden.flash() }
  expect gaps(garden).sum() == period
}
