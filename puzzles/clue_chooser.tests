import ../tests/helpers/outcomes { checked_route }

fn chooser_for(floor: Floor, path: Path, options: PuzzleOptions) -> ClueChooser {
  is_showable = places_not_blank(floor, path, options)
  ClueChooser(floor, path, options, List.filled(floor.size(), false), is_showable)
}

test "setting overruns its effort by little, and stops short of it only when it's finished" {
  path = checked_route(rectangle(9, 9), seed: each(0..4))
  (floor, options) = (Floor(path.cells), PuzzleOptions { effort: 2500 * each(0..24) })
  var chooser = chooser_for(floor, path, options), rng = random.new(0)
  expect (chooser.choose(edit rng) is :finished(_)) or chooser.effort_left <= 0
  expect chooser.effort_left > -200
}

test "checking blank cells costs what it takes beyond 32 for each cell, and stops with the effort" {
  path = checked_route(rectangle(9, 9))
  floor = Floor(path.cells)
  left = [0, 1000, 1_000_000, 2_000_000].map(effort => {
    options = PuzzleOptions { blank_cells: copy path.cells[1..], effort: Size(effort) }
    var chooser = chooser_for(floor, path, options)
    expect chooser.check_blanks() fails TooBlank(why) and (why is :undecided) == (effort <= 1000)
    chooser.effort_left
  })

  expect -200 < left[0] <= 0 and -200 < left[1] <= 0
  expect left[2] < 999_000 and left[3] == left[2] + 1_000_000
}

test "trying a clue costs what it takes, or else about its allowance" {
  path = checked_route(rectangle(9, 9))
  (floor, options) = (Floor(path.cells), PuzzleOptions {})
  var chooser = chooser_for(floor, path, options), rng = random.new(0)
  chooser.show_enough(edit rng)
  place = chooser.is_shown.find(true) else panic("a number is shown")
  costs = [100, 1000, 1_000_000, 2_000_000].map(allowance => {
    var tried = copy chooser
    tried.try_without(place, allowance)
    chooser.effort_left - tried.effort_left
  })

  expect costs[0] == 100 and 1000 <= costs[1] < 1200 and 1000 < costs[2] == costs[3]
}
