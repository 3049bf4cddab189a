import random
import ../grid/cell { Cell }
import ../wander { rectangle }

fn strands_of(floor: Floor, entry: Int?, exit: Int?, seed: Int = 0) -> Strands {
  var rng = random.new(seed)
  Strands(floor, Part { cells: floor.all_numbers(), entry, exit }, edit rng)
}

fn Strands.sorted_steps(self) -> List<List<Int>> {
  @steps.to_lists().map(others => others.sorted())
}

// The nodes that each peg may step to.
fn Strands.ends(self) -> List<List<Int>> { @sorted_steps().split_off(@start_peg()) }

// The cells of a 3 by 2 rectangle are numbered 0 1 2 above 3 4 5, so the even ones are dark.
test "a given end has one cell, and a free one has all those of the color that it needs" {
  floor = Floor(rectangle(3, 2))
  expect strands_of(floor, 0, 5).ends() == [[0], [5]]
  expect strands_of(floor, 0, none).ends() == [[0], [1, 3, 5]]
  expect strands_of(floor, none, 0).ends() == [[1, 3, 5], [0]]
  expect strands_of(Floor(rectangle(3, 1)), none, none).ends() == [[0, 2], [0, 2]]
}

test "a peg is free unless its end is given" {
  floor = Floor(rectangle(3, 2))
  expect strands_of(floor, 0, 5).free_pegs() == []
  expect strands_of(floor, 0, none).free_pegs() == [7]
  expect strands_of(floor, none, 0).free_pegs() == [6]
  expect strands_of(floor, none, none).free_pegs() == [6, 7]
}

test "with two free ends and as many cells of each color, either may come first" {
  floor = Floor(rectangle(2, 1))
  seen = Set.of(List.filled_by(20, seed => strands_of(floor, none, none, seed).ends()))
  expect seen.size == 2 and seen.has([[0], [1]]) and seen.has([[1], [0]])
}

test "it has only the steps and links within its part, and a link can't be dropped" {
  var floor = Floor(rectangle(3, 2)), rng = random.new(0)
  floor.require_links([(Cell(0, 0), Cell(1, 0)), (Cell(1, 0), Cell(2, 0))], none, none)
  strands = Strands(floor, Part { cells: [1, 2, 4, 5], entry: 1, exit: 4 }, edit rng)
  expect strands.sorted_steps() == [[1, 4], [0, 3], [3, 5], [1, 2], [0], [2]]

  var chosen = List<Int>(), to_drop = List<Int>(), to_choose = List<Int>()
  strands.list_chosen_steps(1, edit chosen)
  strands.list_steps_to_drop(1, edit to_drop)
  strands.list_steps_to_choose(1, edit to_choose)
  expect chosen == [0] and to_drop.is_empty() and to_choose == [3]
  expect strands.lacks_step(0)
}

test "flipping a walk trades its chosen steps for its others" {
  var strands = strands_of(Floor(rectangle(2, 2)), 0, 1)
  strands.flip([4, 0, 1])
  expect not strands.lacks_step(4) and not strands.lacks_step(0) and strands.lacks_step(1)

  strands.flip([2, 0, 1, 3])
  partners = strands.chosen.map(nodes => nodes.filter(node => node != vacant))
  expect partners == [[4, 2], [3], [0], [1], [0], []]
}
