// The cells that could still be at each place in a puzzle's answer, and the places that each cell
// could still have. A cell's place is one less than the number that it would show.
import ../proving/tour { Tour }

pub data Candidate { cell: Int, place: Int }

pub type Candidates {
  pub readonly cells_at: List<List<Int>>,
  pub readonly places_of: List<List<Int>>,
  pub readonly struck: List<Candidate> = [],  // In order, so that they can be put back.
}
  claim @places_of.size == @cells_at.size

// There are as many cells as places.
pub fn Candidates.new(take cells_at: List<List<Int>>) -> Candidates {
  claim every tour: Tour {
    if tour.picks_from(old cells_at) { result.fit(tour) }
  }

  var places_of = empty_lists_for(cells_at)
  for place, cells in cells_at {
    invariant every earlier in 0..place {
      every cell in cells_at[earlier] {
        0 <= cell < places_of.size and places_of[cell].has(earlier)
      }
    }

    for cell in cells { places_of[cell].push(place) }
  }

  Candidates { cells_at, places_of }
}

// A list for each cell, with room for just its places. Nearly all of a large check's memory is in
// these lists and in `cells_at`, and they could be twice as large if they grew as they were filled.
fn empty_lists_for(cells_at: [List<Int>]) -> List<List<Int>> {
  var counts = List.filled(cells_at.size, 0)
  for cells in cells_at {
    for cell in cells { counts[cell] += 1 }
  }

  counts.map(count => {
    var places = List<Int>()
    places.reserve_exact(count)
    places
  })
}

// Returns false if it wasn't a candidate.
pub fn Candidates.strike(edit self, cell: Int, place: Int) -> Bool {
  claim @remember(old self)
  claim every tour: Tour {
    if (old self).fit(tour) and not tour.puts(cell, place) { @fit(tour) }
  }

  cell_index = @cells_at[place].find(cell) else return false
  place_index = @places_of[cell].find(place) else panic("each candidate is in both lists")
  _ = @cells_at[place].swap_remove(cell_index)
  _ = @places_of[cell].swap_remove(place_index)
  @struck.push(Candidate { cell, place })

  true
}

// Puts back all that have been struck but the first `count`.
pub fn Candidates.restore(edit self, count: Size) {
  claim @struck.size == min(old @struck.size, count)
  claim terminates
  claim every tour: Tour {
    every earlier in 0..=count {
      if (old self).fitted(tour, earlier) { @fitted(tour, earlier) }
    }
  }

  claim every tour: Tour {
    if (old self).fitted(tour, count) { @fit(tour) }
  }

  while @struck.size > count and @struck.pop() is some(last) {
    @cells_at[last.place].push(last.cell)
    @places_of[last.cell].push(last.place)
  }
}

spec fn Candidates.have(self, cell: Int, place: Int) -> Bool {
  0 <= place < @cells_at.size
    and 0 <= cell < @places_of.size
    and @cells_at[place].has(cell)
    and @places_of[cell].has(place)
}

// Whether this would be a candidate after `restore(count)`.
spec fn Candidates.had(self, cell: Int, place: Int, count: Size) -> Bool {
  @have(cell, place)
    or any at in count..@struck.size { @struck[at].cell == cell and @struck[at].place == place }
}

// Whether each cell of a tour is a candidate for its place.
pub spec fn Candidates.fit(self, tour: Tour) -> Bool {
  tour.size() == @cells_at.size and every place, cell in tour.order { @have(cell, place) }
}

// Whether they would fit it after `restore(count)`.
pub spec fn Candidates.fitted(self, tour: Tour, count: Size) -> Bool {
  tour.size() == @cells_at.size
    and count <= @struck.size
    and every place, cell in tour.order { @had(cell, place, count) }
}

// Whether they can be restored to all that `before` could.
pub spec fn Candidates.remember(self, before: Candidates) -> Bool {
  @struck.size >= before.struck.size and every tour: Tour {
    every count: Size {
      if before.fitted(tour, count) { @fitted(tour, count) }
    }
  }
}
