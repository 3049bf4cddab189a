// The cells that could still be at each place in a puzzle's answer, and the places that each cell
// could still have. A cell's place is one less than the number that it would show.

pub data Candidate { cell: Int, place: Int }

pub type Candidates {
  pub readonly cells_at: List<List<Int>>,
  pub readonly places_of: List<List<Int>>,
  pub readonly struck: List<Candidate> = [],  // In order, so that they can be put back.
}

// There are as many cells as places.
pub fn Candidates.new(take cells_at: List<List<Int>>) -> Candidates {
  var places_of = List.filled(cells_at.size, List<Int>())
  for place, cells in cells_at {
    for cell in cells { places_of[cell].push(place) }
  }

  Candidates { cells_at, places_of }
}

// Returns false if it wasn't a candidate.
pub fn Candidates.strike(edit self, cell: Int, place: Int) -> Bool {
  cell_index = @cells_at[place].find(cell) else return false
  place_index = @places_of[cell].find(place) else panic("each candidate is in both lists")
  _ = @cells_at[place].swap_remove(cell_index)
  _ = @places_of[cell].swap_remove(place_index)
  @struck.push(Candidate { cell, place })
  true
}

// Puts back all that have been struck but the first `count`.
pub fn Candidates.restore(edit self, count: Size) {
  while @struck.size > count and @struck.pop() is some(last) {
    @cells_at[last.place].push(last.cell)
    @places_of[last.cell].push(last.place)
  }
}
