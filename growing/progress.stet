// How the search of a part is getting on, since it last started there. Each moment is given as the
// effort that had been spent on the part by then.

pub type Progress {
  started_at: Int,
  most_cells: Size = 0,
  gained_at: Int,                   // When the trail first got stuck with that many cells.
  pub readonly setbacks: Size = 0,  // How often it has been stuck from then on.
}

pub fn Progress.new(spent: Int) -> Progress { Progress { started_at: spent, gained_at: spent } }

// Records that the trail is stuck with this many cells.
pub fn Progress.add_setback(edit self, cells: Size, spent: Int) {
  if cells > @most_cells { (@most_cells, @gained_at, @setbacks) = (cells, spent, 0) }
  @setbacks += 1
}

// Whether it has gained nothing for twice as long as it took to get this far. Patience also grows
// with what earlier starts have spent, so that a part which needs a long search gets one.
pub fn Progress.has_stalled(self, spent: Int) -> Bool {
  spent - @gained_at > 2 * (@gained_at - @started_at) + @started_at / 8
}
