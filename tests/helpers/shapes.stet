// Floors and links for the tests, scripts and benchmarks that grow routes.
import wander { Cell, rectangle }

// A square with `cut` cells taken off each side at each corner.
pub fn octagon(side: Size, cut: Size) -> List<Cell> {
  rectangle(side, side)
    .filter(cell => min(cell.x, side - 1 - cell.x) + min(cell.y, side - 1 - cell.y) >= cut)
}

pub fn disc(across: Size) -> List<Cell> {
  rectangle(across, across).filter(cell => {
    (2 * cell.x + 1 - across).pow(2) + (2 * cell.y + 1 - across).pow(2) <= across.pow(2)
  })
}

// Square rooms round a courtyard, with `count` along each side and walls that are one cell thick.
// Each shared wall has a doorway. Those take turns at `offsets` from the wall's top or left end.
pub fn ring_of_rooms(count: Size, side: Size, offsets: [Int]) -> List<Cell> {
  (pitch, across) = (side + 1, count * (side + 1) - 1)
  rectangle(across, across).filter(cell => {
    (x, y) = (cell.x % pitch, cell.y % pitch)
    offset = offsets[(cell.x / pitch + cell.y / pitch) % offsets.size]
    is_in_ring = min(cell.x, cell.y) < side or max(cell.x, cell.y) >= across - side
    is_in_ring and (x < side or y == offset) and (y < side or x == offset)
  })
}

// A passage two cells wide, round the edge of a rectangle.
pub fn cloister(width: Size, height: Size) -> List<Cell> {
  rectangle(width, height)
    .filter(cell => min(cell.x, width - 1 - cell.x) < 2 or min(cell.y, height - 1 - cell.y) < 2)
}

// Passages two cells wide, round and between square courtyards, with `count` along each side.
pub fn courtyards(count: Size, side: Size) -> List<Cell> {
  (pitch, across) = (side + 2, count * (side + 2) + 2)
  rectangle(across, across).filter(cell => cell.x % pitch < 2 or cell.y % pitch < 2)
}

// A passage two cells wide that winds to and fro, with walls that are one cell thick.
pub fn switchback(width: Size, rows: Size) -> List<Cell> {
  rectangle(width, 3 * rows - 1).filter(cell => {
    cell.y % 3 < 2 or if cell.y % 6 == 2 { cell.x >= width - 2 } else { cell.x < 2 }
  })
}

// A passage two cells wide, with side passages that lead nowhere.
pub fn comb(teeth: Size, pitch: Size, height: Size) -> List<Cell> {
  rectangle((teeth - 1) * pitch + 2, height).filter(cell => cell.y < 2 or cell.x % pitch < 2)
}

pub const large_passages = """
  ##..................
  ##.################.
  ##.#####.........##.
  ##.#####.........##.
  ##.#####.........##.
  ##.#####.........##.
  ##.#####.........##.
  ##.##..#.........##.
  ##.##..#######...##.
  ##....########...##.
  #######...####...##.
  #.........####...##.
  #................##.
  #....##############.
  #....#...##########.
  #....#.....########.
  #....#.....########.
  #....#..............
  #....###############
  ####################
  """

pub const small_passages = """
  .....#########.
  ##.###.......#.
  ##.#####.....#.
  ##.##..####..#.
  ##....#####..#.
  #######..##..#.
  #........##..#.
  #............#.
  #....##########
  #....#..##..##.
  #....#.........
  #....#########.
  ##############.
  """

// The link from a cell to the one on its right.
pub fn right_from(x: Int, y: Int) -> (Cell, Cell) { (Cell(x, y), Cell(x + 1, y)) }

// The link from a cell to the one below it.
pub fn down_from(x: Int, y: Int) -> (Cell, Cell) { (Cell(x, y), Cell(x, y + 1)) }
