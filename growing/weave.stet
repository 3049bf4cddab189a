// Looks for a route over a whole part at once. A trail grows only at its tip, so it can't mend a
// choice that it made far away, such as leaving one side of the part with too many dark cells.
//
// Weaving first gives every cell two steps, which settles all such counts, and leaves one strand
// and some loops. It then joins those by trades. A trade goes round a closed walk, dropping and
// choosing steps by turns, so that every cell still has two. In graph theory these are a 2-factor
// and its alternating cycles.
import graph { UnionFind }
import random { Rng }
import ../grid/floor { Floor }
import ../proving/work { Work }
import ../refusing/parts { Part }
import ./flood { Flood, flooded_nodes_per_unit }
import ./strands { Strands }

// The shortest trade goes round a block of 2 by 2, and always makes one strand of two.
const block_reach = 3

// The next shortest goes round a block of 2 by 3.
const first_long_reach = 5

// Weaving can't tell whether a floor needs long trades at every gap or one that opens a loop, so it
// tries each as often.
const long_trades_chance = 0.5

// Nor can it tell whether a loop is better opened by a free end or by a trade at its gap.
const free_end_chance = 0.5

// A trade that moves both ends tends just to close their strand and open a loop in its place. But
// now and then neither can go alone.
const both_ends_chance = 0.25

// Each time that a long trade's reach could be doubled, it stops with one chance in this many.
const reach_stop_rarity = 3

type Weaver { strands: Strands, flood: Flood, effort_left: Int }
  claim every method { @keeps_accounts_of(old self) }

// All the effort that's gone since `before` has paid for floods, and all the floods were paid for.
// None began once the effort was spent.
spec fn Weaver.keeps_accounts_of(self, before: Weaver) -> Bool {
  spent = before.effort_left - @effort_left
  @flood.size() == before.flood.size()
    and spent >= 0
    and @flood.work.worth == before.flood.work.worth + spent
    and @flood.work.cells <= before.flood.work.cells + 2 * spent
    and @effort_left >= min(before.effort_left, -@flood.size())
}

type Change = choose | drop

// The last flood can cost more than was left, so `effort_left` may be below zero.
pub data Weaving { route: List<Int>?, effort_left: Int, work: ProofOnly<Work> }

// The route has the part's cells from its entry to its exit. There's none if effort ran out, or if
// the cells can't all have two steps, in which case some effort may be left.
pub fn weave(floor: Floor, part: Part, effort: Int, edit rng: Rng) -> Weaving {
  require part.cells.size <= floor.size()
  claim min(effort, -floor.cells.size - 2) <= result.effort_left <= effort
  claim result.work.worth == effort - result.effort_left
  claim result.work.cells <= 2 * (effort - result.effort_left)
  claim terminates

  strands = Strands(floor, part, edit rng)
  var weaver = Weaver { flood: Flood(strands.size()), strands, effort_left: effort }
  route = weaver.find_route(edit rng).map(nodes => nodes.map(node => part.cells[node]))
  Weaving { route, effort_left: weaver.effort_left, work: weaver.flood.work }
}

fn Weaver.find_route(edit self, edit rng: Rng) -> List<Int>? {
  if not @give_steps_to_all(edit rng) { return none }

  while @effort_left > 0 {
    decreases @effort_left

    @trace(@strands.start_peg())
    if @flood.reached.size == @strands.size() {
      return @flood.reached.filter(node => not @strands.is_peg(node))
    }

    @join_strands(edit rng)
  }

  none
}

// A node gains a step by a walk to another that lacks one. If there's no such walk, no other choice
// of the earlier steps would have left one.
fn Weaver.give_steps_to_all(edit self, edit rng: Rng) -> Bool {
  var nodes = List.filled_by(@strands.size(), node => node)
  rng.shuffle(edit nodes)
  for node in nodes {
    for _ in 0..2 {
      if not @strands.lacks_step(node) { break }
      walk = @find_walk(
        node,
        :choose,
        can_pass: (_, _) => true,
        is_goal: (strands, other) => strands.lacks_step(other),
      ) else return false

      @strands.flip(walk)
    }
  }

  true
}

// Joins the strands that share a block, and then tries one way of getting at the others.
fn Weaver.join_strands(edit self, edit rng: Rng) {
  var groups = @group_by_strand() else return
  var gaps = @strands.gaps(edit groups)
  rng.shuffle(edit gaps)

  @trade_at_each(gaps, block_reach, edit groups)
  if rng.chance(long_trades_chance) {
    @trade_at_each(gaps, @random_reach(edit rng), edit groups)
  } else {
    @open_loop(gaps, groups.labels(@strands.size()), edit rng)
  }
}

// Tries a trade for each gap between two strands, unless an earlier trade has touched both.
fn Weaver.trade_at_each(edit self, gaps: [(Int, Int)], reach: Int, edit groups: UnionFind) {
  for (a, b) in gaps {
    if groups.find(a) == groups.find(b) { continue }
    walk = @find_walk(
      a,
      :drop,
      can_pass: (_, distance) => distance < reach,
      is_goal: (_, node) => node == b,
    ) else continue

    @strands.flip(walk + [b])
    for node in walk { _ = groups.union(a, node) }
  }
}

// Where a link across a passage keeps a loop apart, the shortest trade only shifts the gap to and
// fro. It takes one that moves a free end past the link, or one that goes round a courtyard.
fn Weaver.open_loop(edit self, gaps: [(Int, Int)], labels: [Size], edit rng: Rng) {
  (on_loop, beside) = gaps.first_where(((a, b)) => {
    labels[a] != labels[b] and labels[a] != labels[@strands.start_peg()]
  }) else return

  if rng.choice(@strands.free_pegs()) is some(peg) and rng.chance(free_end_chance) {
    @trade_by_detour(peg, edit rng, is_goal: (_, node) => labels[node] == labels[on_loop])
  } else {
    @trade_by_detour(on_loop, edit rng, is_goal: (_, node) => node == beside)
  }
}

// Makes a trade of any length that gives `source` a step to a goal. If it can, it avoids one node
// of the shortest such trade, which is picked at random.
fn Weaver.trade_by_detour(
  edit self,
  source: Int,
  edit rng: Rng,
  is_goal: fn(Strands, Int) -> Bool,
) {
  // Other ends usually stay put.
  var avoided = @strands.free_pegs().filter(peg => peg != source)
  if rng.chance(both_ends_chance) { avoided.clear() }

  shortest = @find_detour(source, avoided, is_goal) else return
  avoided.push(shortest[rng.below(shortest.size)])
  walk = @find_detour(source, avoided, is_goal) else shortest
  @strands.flip(walk + [walk[0]])
}

fn Weaver.find_detour(
  edit self,
  source: Int,
  avoided: [Int],
  is_goal: fn(Strands, Int) -> Bool,
) -> List<Int>? {
  @find_walk(source, :drop, can_pass: (node, _) => not avoided.has(node), is_goal: is_goal)
}

// A longer trade may split as many strands as it joins, but it leaves new blocks to try. Some
// floors need a very long one, and on others those do more harm than good, so they're rare.
fn Weaver.random_reach(self, edit rng: Rng) -> Int {
  var reach = first_long_reach
  while reach < @strands.size() and rng.below(reach_stop_rarity) > 0 { reach *= 2 }
  reach
}

// Returns none if effort runs out.
fn Weaver.group_by_strand(edit self) -> UnionFind? {
  var groups = UnionFind()
  for first in 0..@strands.size() {
    if groups.find(first) != first { continue }
    if @effort_left <= 0 { return none }
    @trace(first)
    for node in @flood.reached { _ = groups.union(first, node) }
  }

  groups
}

// Floods the strand that a node is on.
fn Weaver.trace(edit self, source: Int) {
  proved require @effort_left > 0
  claim @effort_left < old @effort_left

  _ = @flood.spread(
    source,
    list_beside: (node, _, edit beside) => @strands.list_chosen_steps(node, edit beside),
    is_goal: (_, _) => false,
  )
  @effort_left -= price_of(@flood)
}

// Returns a shortest walk from a goal back to `source`. Its steps can be changed by turns, and
// those at both of its ends are changed as `first` says. It goes on from a node only if `can_pass`
// allows that node at that distance from `source`.
fn Weaver.find_walk(
  edit self,
  source: Int,
  first: Change,
  can_pass: fn(Int, Int) -> Bool,
  is_goal: fn(Strands, Int) -> Bool,
) -> List<Int>? {
  if @effort_left <= 0 { return none }
  goal = @flood.spread(
    source,
    list_beside: (node, distance, edit beside) => if can_pass(node, distance) {
      if (first == :drop) == (distance % 2 == 0) {
        @strands.list_steps_to_drop(node, edit beside)
      } else {
        @strands.list_steps_to_choose(node, edit beside)
      }
    },
    is_goal: (node, distance) => distance % 2 == 1 and is_goal(@strands, node),
  )

  @effort_left -= price_of(@flood)
  @flood.walk_back_from(try goal)
}

fn price_of(flood: Flood) -> Int { 1 + flood.reached.size / flooded_nodes_per_unit }
