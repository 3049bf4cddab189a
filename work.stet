// A count of the cells that have been placed, moved or flooded. It's only for proofs, which show
// that effort limits it.
pub spec data Work { cells: Int = 0 }

pub spec fn Work.plus(self, cells: Int) -> Work { Work { cells: @cells + cells } }
