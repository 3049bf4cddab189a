// Steers a stuck tip toward a free cell. A bite joins the tip to an earlier cell, and the loose
// portion is reversed, which moves the tip and gives up no cell.
import random { Rng }
import ../proving/work { work_per_unit }
import ./flood { Flood, flooded_nodes_per_unit }
import ./grower { Grower }

// How far beyond the tip the distances to a free cell are measured, so that it can take a detour.
const margin = 4

// A bite moves the tip at most two steps, and many go sideways or back. So the tip gets this many
// for each step to the free cell, and some spare ones, since even a near cell may need a detour.
const bites_per_step = 8
const spare_bites = 16

// The bite with the lowest score is made. Each step from its new tip to the free cell adds this.
const score_per_step = 100

// The bites on offer are at most four steps apart, so with this much left to chance, any may win.
// That gets the tip out of places where the nearest bite leads round in a circle.
const score_by_chance = 5 * score_per_step

// This outweighs chance, so the last bite is undone only if no other is as near.
const score_for_undoing = score_by_chance

// The grower's accounts, with the work of the flood that steers it.
pub spec fn budget_of(grower: Grower, flood: Flood) -> Int { grower.budget() + flood.work.cells }

pub spec fn accounted_for(grower: Grower, flood: Flood) -> Int {
  grower.accounted_for() + flood.work.worth
}

// Returns whether the tip got to where it can step again. No bite begins once the allowance is
// spent.
pub fn bite_toward_free_cell(
  edit grower: Grower,
  edit flood: Flood,
  allowance: Int,
  edit rng: Rng,
) -> Bool {
  proved require flood.size() == grower.trail.floor.cells.size
  claim flood.size() == (old flood).size()
  claim min(old grower.effort_left - 1, 0) - grower.dearest_move()
    <= grower.effort_left
    < old grower.effort_left

  claim grower.keeps_head_of(old grower)
  claim budget_of(grower, flood) <= budget_of(old grower, old flood) + 2 - work_per_unit
  claim accounted_for(grower, flood) >= accounted_for(old grower, old flood)

  reserve = max(grower.effort_left - allowance, 0)

  // Looking for a free cell takes one unit, besides the cells that it floods.
  grower.spend(1)
  distance = aim_at_free_cell(edit grower, edit flood) else return false
  var came_from: Int? = none
  for _ in 0..bites_per_step * distance + spare_bites {
    invariant accounted_for(grower, flood) >= accounted_for(old grower, old flood)

    if grower.effort_left <= reserve { break }
    tip = grower.trail.tip()
    grower.bite(best_bite(grower, flood, came_from, edit rng) else return false)
    if grower.trail.floor.neighbors(grower.trail.tip()).any(cell => grower.can_enter(cell)) {
      return true
    }

    came_from = tip
  }

  false
}

// Floods the part from the nearest free cell that bites could lead to, and returns its distance
// from the tip. A bite never changes the tip's color on a checkerboard, so that distance is odd.
fn aim_at_free_cell(edit grower: Grower, edit flood: Flood) -> Int? {
  claim flood.size() == (old flood).size()
  claim grower.effort_left >= old grower.effort_left - flood.size()
  claim budget_of(grower, flood) <= budget_of(old grower, old flood) + 2
  claim accounted_for(grower, flood) > accounted_for(old grower, old flood)

  found = flood.spread(
    grower.trail.tip(),
    list_beside: (cell, _, edit beside) => grower.list_beside(cell, edit beside),
    is_goal: (cell, distance) => {
      distance % 2 == 1
        and grower.can_enter(cell)
        and grower.trail.floor.neighbors(cell).any(neighbor => grower.is_visited(neighbor))
    },
  )

  grower.spend(flood.reached.size / flooded_nodes_per_unit)
  target = try found
  tip_distance = flood.distance_to(target) else panic("the flood reached its goal")
  _ = flood.spread(
    target,
    list_beside: (cell, _, edit beside) => grower.list_beside(cell, edit beside),
    is_goal: (_, distance) => distance > tip_distance + margin,
  )

  grower.spend(flood.reached.size / flooded_nodes_per_unit)
  tip_distance
}

// Returns the place of the cell that would become the tip. It favors those that are near the
// flood's source, and avoids undoing the last bite.
fn best_bite(grower: Grower, flood: Flood, came_from: Int?, edit rng: Rng) -> Int? {
  claim result != 0

  trail = grower.trail
  var best: Int? = none, best_score = Int.max_value()
  for neighbor in trail.floor.neighbors(trail.tip()) {
    place = grower.place_after_bite(neighbor) else continue
    new_tip = trail.order[place]
    distance = flood.distance_to(new_tip) else trail.floor.size()
    penalty = if came_from == new_tip { score_for_undoing } else { 0 }
    score = distance * score_per_step + rng.below(score_by_chance) + penalty
    if score < best_score { (best, best_score) = (place, score) }
  }

  best
}
