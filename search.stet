// Grows a trail until it covers the floor.
//
// The tip steps to a free neighbor whenever it has one. When it's stuck it bites: it joins an
// earlier cell, and the loose portion is reversed, which moves the tip and gives up no cell. Bites
// steer the tip toward a free cell. If they don't get it there, the search backs up, and it may
// back up further the longer it has gone without progress.
import random { Rng }
import ./floor { Floor }
import ./flood { Flood }
import ./trail { Trail }

// A step costs one unit of effort, and these take about as long as a step.
const reversed_cells_per_unit = 32
const flooded_cells_per_unit = 2

// How far beyond the tip the distances to a free cell are measured, so that it can take a detour.
const margin = 4

// The trail isn't worth copying before it backs up by this many cells or fewer.
const small_setback = 8

type Search {
  trail: Trail,
  longest: Trail,  // What the trail was before its worst large setback.
  flood: Flood,
  effort_left: Int,
}
  claim @longest.floor.cells == @trail.floor.cells
  claim every method { @trail.floor.cells == old @trail.floor.cells }

// Returns a trail that covers the floor, or else the longest that was kept when effort ran out.
pub fn cover(floor: Floor, effort: Size, edit rng: Rng) -> Trail {
  claim result.floor.cells == floor.cells

  var search = Search {
    trail: Trail(floor),
    longest: Trail(floor),
    flood: Flood(floor),
    effort_left: effort,
  }

  search.trail.step_to(rng.below(floor.size()))
  search.fill(edit rng)
  if search.longest.size() > search.trail.size() { search.longest } else { search.trail }
}

fn Search.fill(edit self, edit rng: Rng) {
  var record = 0, setbacks = 0
  while @trail.size() < @trail.floor.size() and @effort_left > 0 {
    @effort_left -= 1
    if @best_step(edit rng) is some(cell) {
      @trail.step_to(cell)
    } else if not @bite_toward_free_cell(edit rng) {
      setbacks = if @trail.size() > record { 1 } else { setbacks + 1 }
      record = max(record, @trail.size())
      @back_up(setbacks, edit rng)
    }
  }
}

fn Search.can_enter(self, cell: Int) -> Bool { not @trail.has(cell) }

fn Search.free_neighbors(self, cell: Int) -> Int {
  @trail.floor.neighbors(cell).count(neighbor => @can_enter(neighbor))
}

// Picks the free neighbor with the fewest ways out, since that's the likeliest to be cut off.
fn Search.best_step(self, edit rng: Rng) -> Int? {
  var best: Int? = none, best_score = Int.max_value()
  for cell in @trail.floor.neighbors(@trail.tip()) {
    if not @can_enter(cell) { continue }
    score = @free_neighbors(cell) * 1000 + rng.below(1000)
    if score < best_score { (best, best_score) = (cell, score) }
  }

  best
}

// Returns whether the tip got to where it can step again.
fn Search.bite_toward_free_cell(edit self, edit rng: Rng) -> Bool {
  distance = @aim_at_free_cell() else return false
  var came_from: Int? = none
  for _ in 0..8 * distance + 16 {
    if @effort_left <= 0 { break }
    tip = @trail.tip()
    @bite(@best_bite(came_from, edit rng) else return false)
    if @free_neighbors(@trail.tip()) > 0 { return true }
    came_from = tip
  }

  false
}

// Floods the floor from the nearest free cell that bites could lead to, and returns its distance
// from the tip. A bite never changes the tip's color on a checkerboard, so that distance is odd.
fn Search.aim_at_free_cell(edit self) -> Int? {
  floor = @trail.floor
  found = @flood.spread(floor, @trail.tip(), (cell, distance) => {
    distance % 2 == 1
      and not @trail.has(cell)
      and floor.neighbors(cell).any(neighbor => @trail.has(neighbor))
  })

  @effort_left -= @flood.reached.size / flooded_cells_per_unit
  target = try found
  tip_distance = @flood.distance_to(target) else panic("the flood reached its goal")
  _ = @flood.spread(floor, target, (_, distance) => distance > tip_distance + margin)
  @effort_left -= @flood.reached.size / flooded_cells_per_unit
  tip_distance
}

// Returns the place of the cell that would become the tip. It favors those that are near the
// flood's source, and avoids undoing the last bite.
fn Search.best_bite(self, came_from: Int?, edit rng: Rng) -> Int? {
  var best: Int? = none, best_score = Int.max_value()
  for neighbor in @trail.floor.neighbors(@trail.tip()) {
    place = @place_after_bite(neighbor) else continue
    new_tip = @trail.order[place]
    distance = @flood.distance_to(new_tip) else @trail.floor.size()
    score = distance * 100 + rng.below(500) + if came_from == new_tip { 500 } else { 0 }
    if score < best_score { (best, best_score) = (place, score) }
  }

  best
}

// Where the loose portion would begin if the tip joined this neighbor, or none if it can't.
fn Search.place_after_bite(self, neighbor: Int) -> Int? {
  if not @trail.has(neighbor) { return none }
  place = @trail.place_of(neighbor) + 1
  if place == @trail.size() - 1 { none } else { place }
}

fn Search.bite(edit self, place: Int) {
  @effort_left -= 1 + (@trail.size() - place) / reversed_cells_per_unit
  @trail.reverse(place, @trail.size())
}

// Gives up some cells, and bites at random so that the trail doesn't just grow back as it was.
fn Search.back_up(edit self, setbacks: Int, edit rng: Rng) {
  // The chance of giving up k cells or more is about 1/k, so small and large tries cost alike.
  count = min(4 * setbacks / rng.between(1, 4 * setbacks), @trail.size() - 1)
  if count > small_setback and @trail.size() > @longest.size() { @longest = @trail }

  // Trading the head for the tip lets a bad choice of first cell be undone.
  if rng.below(2) == 0 { @bite(0) }
  for _ in 0..count { @trail.step_back() }
  for _ in 0..rng.below(8) {
    neighbors = @trail.floor.neighbors(@trail.tip())
    if @place_after_bite(neighbors[rng.below(neighbors.size)]) is some(place) { @bite(place) }
  }
}
