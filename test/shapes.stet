// Floors for the scripts that grow routes.
import wander { Cell, rectangle }

// A square with `cut` cells taken off each side at each corner.
pub fn octagon(side: Size, cut: Size) -> List<Cell> {
  rectangle(side, side)
    .filter(cell => min(cell.x, side - 1 - cell.x) + min(cell.y, side - 1 - cell.y) >= cut)
}

pub fn disc(across: Size) -> List<Cell> {
  rectangle(across, across).filter(cell => {
    (2 * cell.x + 1 - across).pow(2) + (2 * cell.y + 1 - across).pow(2) <= across.pow(2)
  })
}

// Square rooms round a courtyard, with `count` along each side and walls that are one cell thick.
// Each shared wall has a doorway. Those take turns at `offsets` from the wall's top or left end.
pub fn ring_of_rooms(count: Size, side: Size, offsets: [Int]) -> List<Cell> {
  (pitch, across) = (side + 1, count * (side + 1) - 1)
  rectangle(across, across).filter(cell => {
    (x, y) = (cell.x % pitch, cell.y % pitch)
    offset = offsets[(cell.x / pitch + cell.y / pitch) % offsets.size]
    is_in_ring = min(cell.x, cell.y) < side or max(cell.x, cell.y) >= across - side
    is_in_ring and (x < side or y == offset) and (y < side or x == offset)
  })
}

pub const large_passages = """
  ##..................
  ##.################.
  ##.#####.........##.
  ##.#####.........##.
  ##.#####.........##.
  ##.#####.........##.
  ##.#####.........##.
  ##.##..#.........##.
  ##.##..#######...##.
  ##....########...##.
  #######...####...##.
  #.........####...##.
  #................##.
  #....##############.
  #....#...##########.
  #....#.....########.
  #....#.....########.
  #....#..............
  #....###############
  ####################
  """

pub const small_passages = """
  .....#########.
  ##.###.......#.
  ##.#####.....#.
  ##.##..####..#.
  ##....#####..#.
  #######..##..#.
  #........##..#.
  #............#.
  #....##########
  #....#..##..##.
  #....#.........
  #....#########.
  ##############.
  """
