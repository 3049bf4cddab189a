// Confirms that the dead ends or the part behind a refusal are really there. The search that finds
// them isn't proved, but these checks are, and they only run when a request is being refused.
import ../grid/floor { Floor }
import ../proving/tour { Tour, flag_stays }

// Whether these areas and the given ends would need a route to have three ends.
pub fn needs_three_ends(floor: Floor, dead_ends: [List<Int>], start: Int?, end: Int?) -> Bool {
  claim every tour: Tour {
    if floor.allows(tour) and tour.has_ends(start, end) { not result }
  }

  given = [start, end].filter_map(cell => cell).map(cell => List.filled(1, cell))
  [first, second, third, ..] = (given + dead_ends.first_items(3)) else return false
  (a, b, c) = (flags_for(first, floor), flags_for(second, floor), flags_for(third, floor))
  for cell in 0..floor.size() {
    if Int(a[cell]) + Int(b[cell]) + Int(c[cell]) > 1 { return false }
  }

  holds_an_end(floor, a, start, end)
    and holds_an_end(floor, b, start, end)
    and holds_an_end(floor, c, start, end)
}

fn holds_an_end(floor: Floor, area: [Bool], start: Int?, end: Int?) -> Bool {
  require area.size == floor.size()
  claim every tour: Tour {
    if result and floor.allows(tour) and tour.has_ends(start, end) {
      area[tour.order[0]] or area[tour.order[tour.size() - 1]]
    }
  }

  if start is some(cell) and area[cell] { return true }
  if end is some(cell) and area[cell] { return true }
  for cell, is_inside in area {
    if is_inside and floor.neighbors(cell).first_where(other => not area[other]) is some(doorway) {
      return has_one_doorway(floor, area, doorway)
    }
  }

  false
}

// Whether these are separate areas that each have one way in, once the given ends are taken out.
pub fn are_dead_ends_left(floor: Floor, areas: [List<Int>], start: Int?, end: Int?) -> Bool {
  claim every tour: Tour {
    if result and floor.allows(tour) and tour.has_ends(start, end) {
      tour.serves_each(areas, start, end)
    }
  }

  for at, cells in areas {
    area = flags_for(cells, floor)
    if areas[..at].any(other => other.any(cell => area[cell])) { return false }
    if not is_dead_end_left(floor, cells, start, end) { return false }
  }

  true
}

fn is_dead_end_left(floor: Floor, cells: [Int], start: Int?, end: Int?) -> Bool {
  claim every tour: Tour {
    if result and floor.allows(tour) and tour.has_ends(start, end) {
      tour.serves(cells, start, end)
    }
  }

  area = flags_for(cells, floor)
  given = [start, end].filter_map(cell => cell)
  if given.any(cell => area[cell]) { return false }
  for cell in cells {
    doorway = floor.neighbors(cell).first_where(other => not area[other] and not given.has(other))
      else continue

    is_right = opens_only_on(floor, area, given + [Int(doorway)])
    prove every tour: Tour {
      if is_right and floor.allows(tour) and tour.has_ends(start, end) {
        tour.serves(cells, start, end)
      }
    } by {
      flag_stays(tour, area, Int(start is not none), tour.places[doorway])
      flag_stays(tour, area, tour.places[doorway] + 1, tour.size() - Int(end is not none))
    }

    return is_right
  }

  false
}

// Whether a route has to cover `part` in one stretch between `entry` and `exit`, because the rest
// of the floor lies behind those. `earlier` has the cells that are behind the entry.
pub fn is_one_stretch(
  floor: Floor,
  part: [Int],
  entry: Int?,
  exit: Int?,
  earlier: [Int],
  start: Int?,
  end: Int?,
) -> Bool {
  claim every tour: Tour {
    if result and floor.allows(tour) and tour.has_ends(start, end) {
      tour.crosses(part, entry, exit)
    }
  }

  (inside, before) = (flags_for(part, floor), flags_for(earlier, floor))
  after = List.filled_by(floor.size(), cell => not inside[cell] and not before[cell])
  if part.size < 2 or part.any(cell => before[cell]) or (entry is not none and entry == exit) {
    return false
  }

  if entry is some(cell) and not inside[cell] { return false }
  if exit is some(cell) and not inside[cell] { return false }

  is_right = is_behind(floor, before, entry, start) and is_behind(floor, after, exit, end)
  prove every tour: Tour {
    if is_right and floor.allows(tour) and tour.has_ends(start, end) {
      tour.crosses(part, entry, exit)
    }
  } by {
    stretch_between(tour, part, inside, before, after, entry, exit)
  }

  is_right
}

// Whether `area` is shut off by this doorway, or else is empty, and the doorway is the route's own
// end.
fn is_behind(floor: Floor, area: [Bool], doorway: Int?, own_end: Int?) -> Bool {
  require area.size == floor.size()
  claim if result and not area.has(true) { doorway == own_end }
  claim every tour: Tour {
    if result and area.has(true) and floor.allows(tour) {
      doorway is some(cell) and splits(tour, area, cell)
    }
  }

  if not area.has(true) { return doorway == own_end }
  doorway is some(cell) and has_one_doorway(floor, area, cell)
}

// Whether every step into or out of an area is by way of this cell.
fn has_one_doorway(floor: Floor, area: [Bool], doorway: Int) -> Bool {
  require area.size == floor.size()
  claim every tour: Tour {
    if result and floor.allows(tour) { splits(tour, area, doorway) }
  }

  if area[doorway] or not opens_only_on(floor, area, [doorway]) { return false }
  prove every tour: Tour {
    if floor.allows(tour) { splits(tour, area, doorway) }
  } by {
    flag_stays(tour, area, 0, tour.places[doorway])
    flag_stays(tour, area, tour.places[doorway] + 1, tour.size())
  }

  true
}

// Whether every step out of an area is to one of these cells.
fn opens_only_on(floor: Floor, area: [Bool], ways_out: [Int]) -> Bool {
  require area.size == floor.size()
  claim every a in 0..area.size {
    every b in 0..area.size {
      if result and area[a] and floor.may_step(a, b) { area[b] or ways_out.has(b) }
    }
  }

  for cell, is_inside in area {
    if is_inside and not floor.neighbors(cell).all(other => area[other] or ways_out.has(other)) {
      return false
    }
  }

  true
}

fn flags_for(cells: [Int], floor: Floor) -> List<Bool> {
  claim result.size == floor.cells.size and cells.all_distinct(cell => cell)
  claim every cell: Int {
    cells.has(cell) == (0 <= cell < result.size and result[cell])
  }

  var flags = List.filled(floor.size(), false)
  for cell in cells {
    if flags[cell] { panic("an area lists each of its cells once") }
    flags[cell] = true
  }

  flags
}

// Whether the area has all or none of the cells before the doorway, and likewise of those after it.
spec fn splits(tour: Tour, area: [Bool], doorway: Int) -> Bool {
  area.size == tour.size()
    and 0 <= doorway < area.size
    and not area[doorway]
    and every cell in 0..area.size {
      end = if tour.places[cell] < tour.places[doorway] { 0 } else { tour.size() - 1 }
      cell == doorway or area[cell] == area[tour.order[end]]
    }
}

// What lies behind each doorway is one end of the tour, so the part is what's left in the middle.
proof fn stretch_between(
  tour: Tour,
  part: [Int],
  inside: [Bool],
  before: [Bool],
  after: [Bool],
  entry: Int?,
  exit: Int?,
) {
  require inside.size == tour.size(), before.size == tour.size(), after.size == tour.size()
  require part.size >= 2, part.all_distinct(cell => cell)
  require every cell in part { 0 <= cell < inside.size }
  require every cell in 0..inside.size { part.has(cell) == inside[cell] }
  require every cell in 0..inside.size {
    Int(inside[cell]) + Int(before[cell]) + Int(after[cell]) == 1
  }

  require entry is none or entry != exit
  require if entry is some(cell) { part.has(cell) }
  require if exit is some(cell) { part.has(cell) }
  require if before.has(true) {
    entry is some(cell) and splits(tour, before, cell)
  } else {
    tour.has_ends(entry, none)
  }

  require if after.has(true) {
    exit is some(cell) and splits(tour, after, cell)
  } else {
    tour.has_ends(none, exit)
  }

  claim tour.crosses(part, entry, exit)

  last = tour.size() - 1
  entry_place = if entry is some(cell) { tour.places[cell] } else { 0 }
  exit_place = if exit is some(cell) { tour.places[cell] } else { last }
  if before[tour.order[last]] or after[tour.order[0]] {
    from = if exit is none { 0 } else { exit_place }
    to = if entry is none { last } else { entry_place }
    prove tour.is_stretch(part, from, to) and tour.has_at(from, exit) and tour.has_at(to, entry)
  } else {
    prove tour.is_stretch(part, entry_place, exit_place)
      and tour.has_at(entry_place, entry)
      and tour.has_at(exit_place, exit)
  }
}
