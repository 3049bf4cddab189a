// Looks for a puzzle's answers. When the board's rules have nothing more to strike, it guesses that
// a cell is at a place, and if that leads to nothing new, it takes the guess back and strikes it.
//
// It guesses where there are few candidates and have been many clashes. Now and then it takes back
// all of its guesses, so that a poor early one can't hold it up. It does that less and less often,
// so enough effort always decides a puzzle.
import ./board { Board }
import ./candidates { Candidate }

const first_patience = 30

// Choosing a guess compares every cell and place. This many of each take one unit of effort.
const compared_per_unit = 8

pub type Solver {
  pub readonly board: Board,
  guesses: List<Guess> = [],
  // One more than the number of clashes that each has had.
  cell_weights: List<Int>,
  place_weights: List<Int>,
  setbacks: Int = 0,               // How many guesses have failed since it last started over.
  patience: Int = first_patience,  // How many may.
}

data Guess { cell: Int, place: Int, struck_before: Size }

pub type Finding =
  | answer(List<Int>)  // The cell at each place.
  | no_other
  | out_of_effort

pub fn Solver.new(take board: Board) -> Solver {
  weights = List.filled(board.floor.size(), 1)
  Solver { board, cell_weights: weights, place_weights: weights }
}

// Finds an answer other than `known`, which is empty if no answer is. To go on from an answer, call
// it again with that one.
pub fn Solver.find_other(edit self, known: [Int]) -> Finding {
  loop {
    @board.spend(1)
    @board.deduce()
    if @board.effort_left <= 0 { return :out_of_effort }

    if @board.clash is some(clash) {
      @cell_weights[clash.cell] += 1
      @place_weights[clash.place] += 1
    } else if @best_guess(known) is some(guess) {
      @make_guess(guess)
      continue
    } else {
      order = @board.candidates.cells_at.map(cells => cells[0])
      if order != known { return :answer(order) }
    }

    if @guesses.is_empty() { return :no_other }
    @setbacks += 1
    if @setbacks > @patience { @start_over() } else { @strike_last_guess() }
  }
}

fn Solver.make_guess(edit self, guess: Candidate) {
  Candidate { cell, place } = guess
  @guesses.push(Guess { cell, place, struck_before: @board.candidates.struck.size })
  @board.spend(@board.floor.size() / compared_per_unit)
  @board.put(cell, place)
}

fn Solver.strike_last_guess(edit self) {
  guess = @guesses.pop() else panic("a guess has been made")
  @board.restore(guess.struck_before)
  @board.rule_out(guess.cell, guess.place)
}

fn Solver.start_over(edit self) {
  @board.restore(@guesses[0].struck_before)
  @guesses.clear()
  @setbacks = 0
  @patience += @patience / 2
}

// Returns none if each place has one cell left. Another answer is likely to be much like the known
// one, so it follows that where it can. Otherwise it takes the cell with the fewest places.
fn Solver.best_guess(self, known: [Int]) -> Candidate? {
  (cells_at, places_of) = (@board.candidates.cells_at, @board.candidates.places_of)
  place = try tightest(cells_at, @place_weights)
  if tightest(places_of, @cell_weights) is some(cell)
      and places_of[cell].size * @place_weights[place]
        < cells_at[place].size * @cell_weights[cell] {
    places = places_of[cell]
    return Candidate { cell, place: places.first_where(at => known.get(at) == cell) else places[0] }
  }

  cell = cells_at[place].min_by(each => (known.get(place) != each, places_of[each].size))
    else panic("the place has several cells")

  Candidate { cell, place }
}

// Of the lists that have more than one item, the index of the one that's shortest for its weight.
fn tightest(lists: [List<Int>], weights: [Int]) -> Int? {
  var best: Int? = none, best_size = 1, best_weight = 0
  for at, items in lists {
    if items.size > 1 and items.size * best_weight < best_size * weights[at] {
      (best, best_size, best_weight) = (at, items.size, weights[at])
    }
  }

  best
}
