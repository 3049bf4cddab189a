// Looks for a puzzle's answers. When the board's rules have nothing more to strike, it guesses that
// a cell is at a place, and if that leads to nothing new, it takes the guess back and strikes it.
//
// It guesses where there are few candidates and have been many clashes. Now and then it takes back
// all of its guesses, so that a poor early one can't hold it up. It does that less and less often,
// so enough effort always decides a puzzle.
import ../proving/tour { Tour }
import ./board { Board }
import ./candidates { Candidate }

const first_patience = 30

// Choosing a guess compares every cell and place. This many of each take one unit of effort.
const compared_per_unit = 8

pub type Solver {
  pub readonly board: Board,
  guesses: List<Guess> = [],
  // One more than the number of clashes that each has had.
  cell_weights: List<Int>,
  place_weights: List<Int>,
  setbacks: Int = 0,               // How many guesses have failed since it last started over.
  patience: Int = first_patience,  // How many may.
}
  claim every method { @board.effort_left <= old @board.effort_left }

data Guess { cell: Int, place: Int, struck_before: Size }

pub type Finding =
  | answer(List<Int>)  // The cell at each place.
  | no_other
  | out_of_effort

pub fn Solver.new(take board: Board) -> Solver {
  claim every tour: Tour {
    if (old board).fits(tour) { result.will_reach(tour) }
  }

  weights = List.filled(board.floor.size(), 1)
  Solver { board, cell_weights: weights, place_weights: weights }
}

// Finds an answer other than `known`, which is empty if no answer is. To go on from an answer, call
// it again with that one.
pub fn Solver.find_other(edit self, known: [Int]) -> Finding {
  // It never passes over an answer that isn't known.
  claim every tour: Tour {
    if (old self).will_reach(tour) and tour.order != known {
      @will_reach(tour) and result is not :no_other
    }
  }

  claim if result is :answer(order) { order != known }
  claim if result is :out_of_effort { @board.effort_left <= 0 }
  claim terminates

  loop {
    // Each pass leaves every unknown answer ahead of the search, whatever it guesses or strikes.
    invariant every tour: Tour {
      if (old self).will_reach(tour) and tour.order != known { @will_reach(tour) }
    }

    decreases max(@board.effort_left, 0)

    @deduce()
    if @board.effort_left <= 0 { return :out_of_effort }

    if @board.clash is some(clash) {
      @cell_weights[clash.cell] += 1
      @place_weights[clash.place] += 1
    } else if @best_guess(known) is some(guess) {
      @make_guess(guess)
      continue
    } else {
      order = @board.candidates.cells_at.map(cells => cells[0])
      if order != known { return :answer(order) }
    }

    if @guesses.is_empty() { return :no_other }
    @setbacks += 1
    if @setbacks > @patience { @start_over() } else { @strike_last_guess() }
  }
}

fn Solver.deduce(edit self) {
  claim @loses_nothing_of(old self) and @board.effort_left < old @board.effort_left

  @board.spend(1)
  @board.deduce()
}

fn Solver.make_guess(edit self, guess: Candidate) {
  claim @loses_nothing_of(old self)

  Candidate { cell, place } = guess
  @guesses.push(Guess { cell, place, struck_before: @board.candidates.struck.size })
  @board.spend(@board.floor.size() / compared_per_unit)
  @board.put(cell, place)
}

fn Solver.strike_last_guess(edit self) {
  claim every tour: Tour {
    if (old self).will_reach(tour) and not (old @board).fits(tour) { @will_reach(tour) }
  }

  guess = @guesses.pop() else panic("a guess has been made")
  @board.restore(guess.struck_before)
  @board.rule_out(guess.cell, guess.place)
}

fn Solver.start_over(edit self) {
  claim @loses_nothing_of(old self)

  @board.restore(@guesses[0].struck_before)
  @guesses.clear()
  @setbacks = 0
  @patience += @patience / 2
}

// Returns none if each place has one cell left. Another answer is likely to be much like the known
// one, so it follows that where it can. Otherwise it takes the cell with the fewest places.
fn Solver.best_guess(self, known: [Int]) -> Candidate? {
  claim if result is none { @board.candidates.cells_at.all(cells => cells.size <= 1) }

  (cells_at, places_of) = (@board.candidates.cells_at, @board.candidates.places_of)
  place = try tightest(cells_at, @place_weights)
  if tightest(places_of, @cell_weights) is some(cell)
      and places_of[cell].size * @place_weights[place]
        < cells_at[place].size * @cell_weights[cell] {
    places = places_of[cell]
    return Candidate { cell, place: places.first_where(at => known.get(at) == cell) else places[0] }
  }

  cell = cells_at[place].min_by(each => (known.get(place) != each, places_of[each].size))
    else panic("the place has several cells")

  Candidate { cell, place }
}

// Of the lists that have more than one item, the index of the one that's shortest for its weight.
fn tightest(lists: [List<Int>], weights: [Int]) -> Int? {
  claim if result is none { lists.all(items => items.size <= 1) }

  var best: Int? = none, best_size = 0, best_weight = 0
  for at, items in lists {
    if items.size > 1 and (best is none or items.size * best_weight < best_size * weights[at]) {
      (best, best_size, best_weight) = (at, items.size, weights[at])
    }
  }

  best
}

// Whether a tour is still ahead of the search. The board fits it now, or else it will once the
// first guess that the tour doesn't bear out is taken back.
pub spec fn Solver.will_reach(self, tour: Tour) -> Bool {
  @board.floor.allows(tour)
    and (not bears_out(tour, @guesses, @guesses.size) or @board.fits(tour))
    and every depth, guess in @guesses {
      guess.struck_before <= @board.candidates.struck.size
        and (every earlier in 0..depth { @guesses[earlier].struck_before <= guess.struck_before })
        and (not bears_out(tour, @guesses, depth)
          or @board.candidates.fitted(tour, guess.struck_before))
    }
}

spec fn Solver.loses_nothing_of(self, before: Solver) -> Bool {
  every tour: Tour {
    if before.will_reach(tour) { @will_reach(tour) }
  }
}

// Whether the first `count` guesses are true of a tour.
spec fn bears_out(tour: Tour, guesses: [Guess], count: Int) -> Bool {
  every at in 0..min(count, guesses.size) { tour.puts(guesses[at].cell, guesses[at].place) }
}
