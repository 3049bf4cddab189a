// The required links that have been accepted so far, and the chains that they form.
import graph { UnionFind }
import ../proving/tour { Tour }
import ../refusing/refusal { Refusal }
import ./cell { Cell }

pub type Chains {
  pub readonly partners: List<List<Int>>,  // For each cell, those that it's linked to.
  steps_left: List<Int>,  // For each cell, how many of a route's steps there aren't links.
  sets: UnionFind,
}

// A route has two steps at each cell, and one at each end.
pub fn Chains.new(cell_count: Size, start: Int?, end: Int?) -> Chains {
  claim every tour: Tour {
    if tour.size() == cell_count and tour.has_ends(start, end) { result.fit(tour) }
  }

  Chains {
    partners: List.filled(cell_count, List<Int>()),
    steps_left: List.filled_by(cell_count, cell => if start == cell or end == cell {
      1
    } else {
      2
    }),
    sets: UnionFind(),
  }
}

// Links two of these cells, by their numbers.
pub fn Chains.link(edit self, cells: [Cell], a: Int, b: Int) fails Refusal {
  claim every tour: Tour {
    if (old self).fit(tour) and tour.joins(a, b) { succeeds and @fit(tour) }
  }

  if @partners[a].has(b) { return }
  if @steps_left[a] == 0 { fail :too_many_links(cells[a]) }
  if @steps_left[b] == 0 { fail :too_many_links(cells[b]) }
  if not @sets.union(a, b) { fail :link_loop(cells[a], cells[b]) }

  @steps_left[a] -= 1
  @steps_left[b] -= 1
  @partners[a].push(b)
  @partners[b].push(a)
}

// Where links take all of a cell's steps, a route can take no other step there.
pub fn Chains.permit(self, a: Int, b: Int) -> Bool {
  claim every tour: Tour {
    if @fit(tour) and tour.joins(a, b) { result }
  }

  @partners[a].has(b) or (@steps_left[a] > 0 and @steps_left[b] > 0)
}

// Whether a tour uses each link, and the rest of the record is true of it.
pub spec fn Chains.fit(self, tour: Tour) -> Bool {
  @partners.size == tour.size()
    and @steps_left.size == tour.size()
    and (every a, others in @partners {
      every b in others { tour.joins(a, b) and @partners[b].has(a) }
    })
    and (every cell in 0..tour.size() {
      @steps_left[cell] >= @unlinked(tour, cell, -1) + @unlinked(tour, cell, 1)
    })
    // A chain is an unbroken stretch of the tour.
    and every a in 0..tour.size() {
      every b in 0..tour.size() {
        if tour.places[a] < tour.places[b]
            and @sets.smallest_in_set(a) == @sets.smallest_in_set(b) {
          @unlinked(tour, a, 1) == 0
        }
      }
    }
}

// 1 if the tour has a step in this direction from the cell, and it isn't a link. Otherwise 0.
spec fn Chains.unlinked(self, tour: Tour, cell: Int, direction: Int) -> Int {
  other = tour.order.get(tour.places[cell] + direction) else return 0
  if @partners[cell].has(other) { 0 } else { 1 }
}
