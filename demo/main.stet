// Uses the package to draw two labyrinths, a pair-joining puzzle and a number trail, and shows both
// ways in which a request can come to nothing.
import random { Rng }
import wander { Cell, Options, Path, Puzzle, PuzzleOptions }

const courtyard = """
  ....##########....
  ..##############..
  ..##############..
  ########..########
  ########..########
  ..##############..
  ..##############..
  ....##########....
  """

fn main() {
  var rng = random.new(2027)

  for twistiness in [40, 80] {
    options = Options { start: Cell(8, 7), end: Cell(9, 5), twistiness }
    show("A labyrinth with twistiness {twistiness}", wander.cells_in(courtyard), options, edit rng)
  }

  if wander.grow(wander.rectangle(7, 7), edit rng) is :complete(route) {
    pieces = route.cut([12, 9, 14, 6, 8])
    Console.print(
      "Join the pairs of letters, and fill the square:\n{draw(pieces, has_lines: false)}\n"
    )
    Console.print("One answer:\n{draw(pieces)}\n")
  }

  if wander.grow(wander.rectangle(7, 7), edit rng) is :complete(route) {
    options = PuzzleOptions { shown_cells: [route.start(), route.end()] }
    if wander.set_puzzle(route, edit rng, options) is :finished(puzzle) {
      Console.print("Fill in a trail from 1 to 49:\n{grid(puzzle, 7)}\n")
    }
  }

  show(
    "Corner to corner",
    wander.rectangle(4, 4),
    Options { start: Cell(0, 0), end: Cell(3, 3) },
    edit rng,
  )
  show("Too little effort", wander.rectangle(8, 4), Options { effort: 20 }, edit rng)
}

fn show(title: Str, region: [Cell], options: Options, edit rng: Rng) {
  outcome = wander.grow(region, edit rng, options) catch refusal {
    Console.print("{title} is refused: {refusal}\n")
    return
  }

  match outcome {
    :complete(route) => Console.print("{title} has {route.turns} turns:\n{draw([route])}\n")
    :incomplete(path) => {
      Console.print("{title} covers only {path.cells.size} of {region.size} cells:\n{draw([path])}")
    }
  }
}

// Draws the clues of a square puzzle, with a dot for each other cell.
fn grid(puzzle: Puzzle, side: Size) -> Text {
  var rows = List.filled(side, List.filled(side, Text("  ·")))
  for clue in puzzle.clues {
    rows[clue.cell.y][clue.cell.x] = "{clue.number}".pad_start(3)
  }

  rows.map(row => row.join("")).join("\n")
}

// Draws each path as a line with a letter at both ends. A cell is two characters wide.
fn draw(paths: [Path], has_lines: Bool = true) -> Text {
  var rows = List<List<Text>>()
  for number, path in paths {
    for at, cell in path.cells {
      sides = Sides.of(path, at)
      is_end = at == 0 or at == path.cells.size - 1
      letter = Char(u8('A' + number))
      mark = if is_end { letter } else if has_lines { sides.line() } else { '·' }

      rows.grow_to(max(rows.size, cell.y + 1), [])
      edit row = rows[cell.y]
      row.grow_to(max(row.size, cell.x + 1), "  ")
      row[cell.x] = "{mark}{if has_lines and sides.right { "─" } else { " " }}"
    }
  }

  rows.map(row => Text(row.join("").trim_end())).join("\n")
}

// The sides of a cell that a path crosses.
data Sides { up: Bool, down: Bool, left: Bool, right: Bool }

fn Sides.of(path: Path, at: Int) -> Sides {
  Cell { x, y } = path.cells[at]
  near = path.cells[max(at - 1, 0)..min(at + 2, path.cells.size)]
  Sides {
    up: near.has(Cell(x, y - 1)),
    down: near.has(Cell(x, y + 1)),
    left: near.has(Cell(x - 1, y)),
    right: near.has(Cell(x + 1, y)),
  }
}

fn Sides.line(self) -> Char {
  if @up and @down { return '│' }
  if @left and @right { return '─' }
  if @up {
    if @left { '╯' } else { '╰' }
  } else if @left {
    '╮'
  } else {
    '╭'
  }
}
