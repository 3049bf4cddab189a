# wander
Grows random paths that visit each cell of a region once, for number-trail puzzles, pair-joining
puzzles and walking labyrinths. It also sets and checks number-trail puzzles that have one answer.

```
        ╭─────╮ ╭─────╮ ╭─╮
    ╭───╯ ╭─╮ │ │ ╭─╮ │ │ ╰───╮
    │ ╭─╮ │ │ │ ╰─╯ │ │ │ ╭─╮ │
╭───╯ │ │ │ │ │     │ │ │ │ │ ╰───╮
╰───╮ │ │ │ │ │     │ │ │ │ │ ╭───╯
    │ │ │ │ │ ╰───A │ │ │ │ │ │
    ╰─╯ │ │ │ ╭─────╯ ╰─╯ │ ╰─╯
        ╰─╯ ╰─╯ A─────────╯
```

It extends a path, and when that's stuck, joins its tip to an earlier cell and reverses the loose
portion. Where that's slow, it also tries weaving: it gives every cell two steps at once, and joins
the loops that they form. Once the region is covered, it reshapes the route by end moves and local
reconnections, toward the twistiness that you want.

## Using it
Add it to your project with `stet add PATH/TO/THIS/FOLDER local/wander`.

```stet
import random
import local/wander { Cell, Options }

fn main() {
  var rng = random.new(7)  // The same seed gives the same route.
  options = Options {
    start: Cell(0, 0),
    end: Cell(5, 0),
    links: [(Cell(2, 2), Cell(3, 2))],
    twistiness: 50,
  }

  match wander.grow(wander.rectangle(6, 6), edit rng, options) {
    :complete(route) => {
      Console.print("{route.turns} turns: {route.cells}")
      for piece in route.cut([10, 12, 14]) { Console.print("join {piece.start()} to {piece.end()}") }
    }
    :incomplete(path) => Console.print("gave up after {path.cells.size} cells")
  }
}
```

A region is any list of `Cell(x, y)`. `rectangle(width, height)` makes one, and so does
`cells_in("##.\n###")`. demo/main.stet draws labyrinths and puzzles.

| Option | What it does | Default |
|-|-|-|
| `start`, `end` | Fix either end of the route, or both | Anywhere |
| `links` | Pairs of neighbors that the route has to step between, in either direction | None |
| `twistiness` | The percentage of cells between the ends that should be turns. It's a wish, so read `turns` for what came of it | Whatever comes, about 55 to 60 |
| `effort` | How long to search, in units of about one step | 5 million, and 1,000 for each cell |
| `reshaping_rounds` | How long to reshape. More rounds get nearer to an extreme twistiness | 400 |

`grow` ends in one of three ways:
- `:complete(route)`, with its `cells` in order and its count of `turns`.
- `:incomplete(path)`, the longest path that it had grown when effort ran out. There may be no route,
  or another seed or more effort may find one. Some requests with no route meet no reason to refuse
  them, such as a rectangle 6 by 3 from (1, 0) to (4, 0), and those are always incomplete.
- It fails with a `Refusal`, when there's certainly no route. That's `:checkerboard` with the counts,
  `:dead_ends` with a cell from each, or another of the cases in refusing/refusal.stet. Each prints as a
  sentence. If it's `:cut_off_by_ends` or `:dead_ends_left_by_ends`, try moving an end: with the
  given ends taken out, the region is in pieces, or has dead ends that no route can cover.

`path.cut(lengths)` returns paths with those numbers of cells. It fails with `BadLengths` unless each
is at least 1 and they add up to the whole.

## Number-trail puzzles
A `Puzzle` is a `region`, its `clues` and any `links` that the player is shown. A `Clue` is a `cell`
with a `number`. An answer is a route over the region that uses every link, and reaches each clue's
cell at that number, counting from 1. A route and its reverse are different answers.

```stet
import random
import local/wander { PuzzleOptions }

fn main() {
  var rng = random.new(7)
  :complete(route) = wander.grow(wander.rectangle(6, 6), edit rng) else return
  options = PuzzleOptions { shown_cells: [route.start(), route.end()] }
  puzzle = match wander.set_puzzle(route, edit rng, options) {
    :finished(puzzle) => puzzle
    :unfinished(puzzle) => {
      Console.print("It may have clues to spare.")
      puzzle
    }
  }

  var rows = List.filled(6, List.filled(6, Text(".")))
  for clue in puzzle.clues { rows[clue.cell.y][clue.cell.x] = "{clue.number}" }
  for row in rows { Console.print(row.map(mark => mark.pad_start(3)).join("")) }

  match wander.check_puzzle(puzzle) {
    :one_answer(answer) => Console.print("One answer, with {answer.turns} turns")
    :several_answers(a, b) => Console.print("Both {a.cells} and {b.cells}")
    :no_answer => Console.print("No answer")
    :undecided => Console.print("Effort ran out")
  }
}
```

```
  .  .  .  .  .  .
  .  . 19  .  .  .
  .  .  .  .  .  .
  .  .  .  .  . 24
  .  .  .  .  .  .
  1  .  .  .  . 36
One answer, with 19 turns
```

`set_puzzle` takes any path, be it complete, partial or cut, and its own cells are the region.

| Option | What it does | Default |
|-|-|-|
| `shown_cells` | Cells whose numbers have to be shown | None |
| `links` | Steps of the path to show, in either direction, so that fewer clues may do | None |
| `blank_cells` | Cells that stay in the region but never get a clue, in any order. A link may touch one | None |
| `clue_count` | The fewest clues to show, counting `shown_cells`, for an easier puzzle. It's taken as at most the number of cells that aren't blank | 0 |
| `effort` | How long to work, in units about as long as `grow`'s | 20 million, and 100 for each cell |

The path is always the puzzle's only answer, and the clues are in order of number.
- `:finished(puzzle)` has just `clue_count` clues, or needs each one that you didn't insist on.
  Another seed may do with fewer.
- `:unfinished(puzzle)` may have clues to spare, since effort ran out.
- It fails with `OffPath`, which names a `:cell` that's off the path, or a `:link` that isn't a step.
- Otherwise it fails with `BadBlank` for the first blank cell that's `:off_path` or `:also_shown`.
- Otherwise it fails with `TooBlank` if the blank cells may leave more than one answer.
  `:second_answer(cell, route)` has a route that fits your links and every number that isn't blank,
  and a blank cell where it differs. No seed for setting will help, so keep fewer cells blank, show a
  link or grow another route. `:undecided` means that effort ran out before it could tell.

Each failure prints as a sentence. On 9 by 9, a blank middle row left a second answer for none of 500
routes, a blank block of 3 by 3 for 17 of 200, and one of 5 by 5 for about half.

`check_puzzle(puzzle)` returns `:no_answer`, `:one_answer(route)`, `:several_answers(a, b)` or
`:undecided`. Its `effort` is 80 million by default, and 200 for each cell. It fails with a `BadClue`,
which is `:outside_region`, `:out_of_range`, `:two_numbers` or `:two_cells`. Otherwise it fails with
any `Refusal` that `grow` would, with the first and last numbers as the ends. Each prints as a sentence.

## How far it goes
An open square takes under 1 ms at 10 by 10, about 60 ms at 100 by 100, and about 12 s at 1,000 by
1,000, or a minute if its twistiness is out of reach. At 100 by 100, any twistiness from about 5
to 87 is within reach. With both ends given, on a floor with holes, reshaping can't always turn one
route into another, so a new seed may reach a twistiness that more rounds don't.

With the default effort, octagons, discs, rings of rooms and floors of passages that have a route
nearly always get one, as do floors with pillars or scattered holes. An octagon takes about 10 ms at
60 across, half a second at 300, 2 s at 400 and half a minute at 1,000. The others take no longer for
their number of cells. A request with no route that isn't refused spends all of its effort, which
takes about 0.15 s on a small floor, and up to 2 s at 200 by 200.

A passage two cells wide with up to a dozen links nearly always gets its route too, whichever ends you
give or leave free. It may be straight, bent or branched, or go round courtyards. That takes under
0.1 s at 400 by 2, and under a second at 10,000 by 2. With 30 of a route's steps linked on 100 by 2,
and an end free, none of 30,000 requests was missed.

No search finds every route. These two kinds are known to be missed at times, though they have one.
- **A very long passage with a hundred links or more, and neither end given.** With 100 links, none of
  1,000 requests was missed at 1,000 by 2, but 1 of 300 was at 2,000 by 2, and about 1 in 20 at 10,000
  by 2. Give a start or an end if you can, since none was missed then. Otherwise try other seeds, or
  an effort of 200 million, which found each of those that was tried again.
- **A very large floor with many scattered links,** most often when they fix about two fifths of the
  steps. None was missed up to 300 by 300, which can take 3 s. At 600 by 600, 2 of 5 were with neither
  end given, after nearly a minute, and none of 5 with both. Try giving the ends, or another seed.

So on such a floor, an incomplete path is no reason to redraw it. bench/main.stet measures both kinds,
the second up to 300 by 300.

No floor without links is known to be missed, though few were tried beyond 100,000 cells. So if one is
incomplete for several seeds, it most likely has no route, and it's better to change the floor or its
ends than to keep trying. That's common for round bands, and for rooms with one-cell doorways.

These are puzzles on open squares, set by default. bench/puzzles.stet measures all but the last.

| Size | Finished | Clues | Time to set |
|-|-|-|-|
| 9 by 9 | 499 of 500 | About 9 | 10 ms on average, and half a second if it's unfinished |
| 12 by 12 | 38 of 40 | About 16 | 0.1 s |
| 14 by 14 | 14 of 20 | About 21 | 0.3 s |
| 16 by 16 | 8 of 20 | About 28 | 0.4 s |
| 20 by 20 | None | About 46 | 0.5 s |
| 30 by 30 | None | About 125 | 0.5 s |
| 100 by 100 | None | A fifth of the cells | 0.5 s |
| 1,000 by 1,000 | None | A fifth of the cells | 7 s |

A default check confirmed each of those, though a rare one may need more effort. Checking clues of
your own depends on how far apart they are. With only a few, even 9 by 9 can be undecided, and more
effort helps. The clues 18 at (0, 5), 58 at (8, 1) and 71 at (0, 6) are undecided there by default,
and an effort of 2 billion shows in 5 s that they have no answer. With every eighth number, a default
check decided each that was tried on 20 by 20, but only 8 of 10 on 30 by 30. A large floor with few
clues is undecided. Neither job counts the time to read the request and look for refusals as effort.
That takes in up to 32 units for each cell to see whether blank cells leave one answer, so a few of
them can be set with no effort.

A check takes up to about 20 bytes of memory for each unit of effort, and 500 for each cell. By default
that's 1.7 GB at 100 by 100, and 6 GB at 1,000 by 1,000. The most that was measured up to 200 by 200
is 1.3 GB, at 95 by 95 with no clues. Setting a large floor that's nearly all blank takes as much for
each unit.

## What's proved
These hold for every call that doesn't panic. That `grow`, `check_puzzle` and `set_puzzle` never
panic is only tested. So is getting a result at all: nothing here proves that a route is found, a
check is decided, a puzzle is finished, or one with blank cells is set. A rule marked † holds because
the code tests its own answer on every call, as the next section describes.

**Growing and cutting**
- Every path, whether it's complete, partial or cut from another, repeats no cell and steps only
  between neighbors. What `grow` returns stays inside the region.
- A complete route visits every cell of the region. An incomplete path misses at least one, and
  begins at the start if you gave one.
- A request that has a route is never refused († for dead ends and for the parts between doorways).
  Which reason is given is only tested.
- When the ends are said to cut two cells off from each other, every way between those goes through a
  given end. That's proved of the steps that the package lists as open. That it lists all of those is
  only tested.
- `turns` is the number of times that the path changes direction.
- Each complete route goes to reshaping, with your number of rounds, and with the number of turns
  that's nearest to your twistiness, a half being rounded up. What reshaping does with those is only
  tested.
- `cut` accepts exactly the lengths described above, and its pieces have those lengths and make up
  the whole path in order.

**Setting**
- A puzzle that's set has your path as its answer and has no other, whatever the effort.
- It shows the cells and links that you asked for, and has no clue in a blank cell. Its clues are in
  order of number. There are at least `clue_count` of them, or else one in each cell that isn't blank.
- If a finished puzzle has more than `clue_count` clues, each one that you didn't insist on is needed:
  without it there would be a second answer. †
- Setting fails with `OffPath` exactly if a cell or a link to show is off the path. It names one that
  is, and a link only if no cell is. Otherwise it fails with `BadBlank` exactly if a blank cell is off
  the path or also shown, and names the first, with its fault.
- It fails with `TooBlank` only if a cell is blank. A `:second_answer` is a route that uses your
  links, and has the path's number in every cell that isn't blank, but not in the one that's named. †

**Checking**
- If a check says that a puzzle has no answer, or refuses it, it has none († as for `grow`).
- If it says that there's one answer, there's no other. If it returns two, they're different.
- A `BadClue` names clues of yours that have that fault.

**Effort**
- Each call searches once, starting with the effort that you gave, and its search ends.
- Effort limits `grow`'s search. It places, moves or floods at most 40 cells for each unit, plus about
  500 for each cell of the region. That's a count and not a time. It leaves out looking for refusals,
  reshaping, and the lists that weaving makes between its floods.
- `grow` gives up only when it has done work that's worth all of your effort. A step, a reversal or a
  flood is worth one unit, and one more for each 32 cells moved or copied and each 2 flooded.
- Checking and setting are undecided or unfinished only when their own count of effort is down to
  nothing. That they've really done that much work, and little more, is only tested.

The compiler also checks that `grow` and `set_puzzle` read no clock and no random numbers but yours,
so the same numbers give the same answer, and that `check_puzzle` reads none at all.

## What's checked on every call
The code that plans and finds a route isn't proved right, so `grow` tests these, and would panic
rather than give an answer that fails one.
- A complete route has the ends and links that you asked for. The check is proved right.
- Before a refusal for dead ends, be they the floor's own or left by the given ends, or for one
  part's colors or links, the floor really has such dead ends or such a part. These checks
  (refusing/doorways.stet) are proved never to let a request that has a route be refused.
- Each move joins neighbors, and the sizes of the parts add up to the region's. The proofs above rely
  on both.

`check_puzzle` and `set_puzzle` do the same.
- Each answer that a check returns, and each second answer that shows a clue to be needed or comes
  with `TooBlank`, is a route with all of the links and clues. The check is proved right.
- A check's refusals are confirmed just as `grow`'s are.

## What's only tested
- That a route is found when there is one. This is compared with a search of every path, on all shapes
  within 4 by 3, on all shapes and ends within 3 by 3, and on random 4 by 4 requests with links.
  Requests drawn from real routes, on small floors with a hole and in long passages, are solved too.
  Weaving is also compared with that search by itself.
- That the default effort finds a route for at least 95 seeds of 100, within 2 s, on some octagons,
  a disc, rings of rooms and floors of passages, some with a few links (test/floors.stet). It also
  finds one on each of 1,600 floors that are drawn from those kinds, and on 6,000 narrow ones with up
  to a dozen links and any ends (test/floor_kinds.stet).
- That on a whole square with no ends or links, a seed's route doesn't change. Such a floor is never
  woven, and the routes of 20 to 100 seeds are recorded for each size up to 30 by 30.
- That a request which is ruled out by colors, dead ends, links or what its ends leave is always
  refused, that the reason's cells and counts are true, and that reasons come in the order that
  NOTES.md gives. These are compared with a plain model (tests/helpers/reasons.tests) on the same requests, on 6,000
  random ones with rooms, doorways and mistakes, and on all the ends of 40 drawn floors with links.
  The model knows only the package's own grounds for refusing, and some ends or links leave no route
  without meeting any of those.
- That more effort finds routes that less doesn't, on a long passage with many links, and that the
  default is enough for scattered links on 100 by 100 (test/effort.stet).
- Exactly what each move costs in effort, and that a partial path is the longest that was grown.
- That reshaping stirs a route, reaches or approaches its twistiness, and never ends further from it.
- That the order of the cells doesn't matter, and that large regions are solved or refused without a
  panic (test/large.stet).
- That a check refuses every bad clue, and then just what `grow` would, and that the order of cells,
  clues and links doesn't matter. Thousands of small puzzles are tried, and their verdicts, and small
  puzzles that are set, are also compared with a search of every path.
- That at least 95 of 100 puzzles of 9 by 9 are finished, that other seeds give other puzzles, and
  that large floors show at most a quarter of their numbers, in time (test/puzzles.stet).
- That the order of blank cells and any repeats don't matter, that at least 90 of 100 puzzles of 9 by 9
  are finished with a blank middle row, and that with no blank cells, seeds give the puzzles that they
  gave before there was that option. Ninety of those are recorded.
- That checking and setting overrun their effort by little, and that more effort decides and finishes
  puzzles that the default doesn't (test/puzzle_effort.stet and test/far_clues.stet).
- That a check keeps within its memory, on floors of up to 800 cells. Larger ones were measured by
  hand.
