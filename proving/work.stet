// A record of what has been done to a trail or by a flood. It's only for proofs, which show that
// effort limits the work, and that no effort goes without work.
//
// `cells` counts those that have been placed, moved or flooded. `worth` is the most effort that the
// work may cost. Its prices are apart from the search's own, so that a slip there can't raise them.
pub spec data Work { cells: Int = 0, worth: Int = 0 }

pub spec fn Work.plus(self, other: Work) -> Work {
  Work { cells: @cells + other.cells, worth: @worth + other.worth }
}

pub spec fn Work.with_step(self) -> Work { @plus(Work { cells: 1, worth: 1 }) }

pub spec fn Work.with_move(self, cells: Int) -> Work {
  @plus(Work { cells, worth: 1 + cells / 32 })
}

pub spec fn Work.with_copy(self, cells: Int) -> Work { @plus(Work { worth: cells / 32 }) }

pub spec fn Work.with_flood(self, cells: Int) -> Work {
  @plus(Work { cells, worth: 1 + cells / 2 })
}

// A unit of effort pays for at most this many cells to be placed, moved or flooded.
pub const work_per_unit = 40
