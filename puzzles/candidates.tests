fn sample() -> Candidates { Candidates([[0, 2], [1], [0, 2]]) }

test "each cell has the places that it's listed at" {
  expect sample().places_of == [[0, 2], [1], [0, 2]]
  expect Candidates([[1], [0, 1]]).places_of == [[1], [0, 1]]
  expect Candidates([[1], [1]]).places_of == [[], [0, 1]]
}

test "a candidate is struck from both lists, and only once" {
  var candidates = sample()
  expect candidates.strike(2, 0) and not candidates.strike(2, 0) and not candidates.strike(1, 0)
  expect candidates.cells_at == [[0], [1], [0, 2]] and candidates.places_of == [[0, 2], [1], [2]]
  expect candidates.struck == [Candidate { cell: 2, place: 0 }]
}

test "restoring puts back just the latest that were struck" {
  var candidates = sample()
  expect candidates.strike(2, 0) and candidates.strike(1, 1) and candidates.strike(0, 2)
  candidates.restore(1)
  expect candidates.cells_at.map(cells => cells.sorted()) == [[0], [1], [0, 2]]
  expect candidates.places_of.map(places => places.sorted()) == [[0, 2], [1], [2]]
  expect candidates.struck.size == 1
}
