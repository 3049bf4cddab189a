// The longest stretch that the trail has had in a part when it got stuck. If effort runs out,
// that's what the partial path ends with.
import ./grower { Grower }

pub type Longest { pub readonly cells: List<Int> = [] }

pub fn Longest.new() -> Longest { Longest {} }

// Copies the grower's stretch if it's the longest yet.
pub fn Longest.note(edit self, edit grower: Grower) {
  if grower.stretch_size() > @cells.size { @cells = grower.copy_stretch() }
}

// Gives the grower the longest stretch back, if it has less now.
pub fn Longest.restore(self, edit grower: Grower) {
  if grower.stretch_size() < @cells.size { grower.restore_stretch(@cells) }
}

// Whether restoring it would leave the trail's head where it is, unless that's free.
pub spec fn Longest.shares_head_with(self, grower: Grower) -> Bool {
  grower.is_head_free()
    or grower.first_place > 0
    or @cells.is_empty()
    or @cells.first() == grower.head()
}
