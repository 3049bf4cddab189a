# wander
wander is a Stet package that grows a random route through every cell of a region, visiting each
cell once. You can use a route as a walking labyrinth, cut it up for a pair-joining puzzle, or have
the package set a number-trail puzzle whose only answer it is.

```
        ╭─────╮ ╭─────╮ ╭─╮
    ╭───╯ ╭─╮ │ │ ╭─╮ │ │ ╰───╮
    │ ╭─╮ │ │ │ ╰─╯ │ │ │ ╭─╮ │
╭───╯ │ │ │ │ │     │ │ │ │ │ ╰───╮
╰───╮ │ │ │ │ │     │ │ │ │ │ ╭───╯
    │ │ │ │ │ ╰───A │ │ │ │ │ │
    ╰─╯ │ │ │ ╭─────╯ ╰─╯ │ ╰─╯
        ╰─╯ ╰─╯ A─────────╯
```

`stet run demo/main.stet` draws that labyrinth, and some puzzles.

## Growing a route
Add the package to your project with `stet add PATH/TO/THIS/FOLDER local/wander`. Then save this as
src/main.stet, and run it with `stet run src/main.stet`.

```stet
import random
import local/wander { Options }

fn main() {
  var rng = random.new(7)  // The same seed gives the same route.
  match wander.grow(wander.rectangle(4, 4), edit rng, Options { twistiness: 50 }) {
    :complete(route) => {
      Console.print("The route has {route.turns} turns.")
      for piece in route.cut([5, 5, 6]) { Console.print("{piece.cells}") }
    }
    :incomplete(path) => Console.print("Effort ran out after {path.cells.size} cells.")
  }
}
```

It grows a route over a square of 4 by 4, and prints it in three pieces.

```
The route has 7 turns.
[(0, 1), (0, 0), (1, 0), (2, 0), (3, 0)]
[(3, 1), (3, 2), (3, 3), (2, 3), (1, 3)]
[(0, 3), (0, 2), (1, 2), (2, 2), (2, 1), (1, 1)]
```

A region, or floor, is any list of `Cell(x, y)`. You can make one with `rectangle(width, height)`, or
from a picture with `cells_in("##.\n###")`. Cells are squares with no walls between them, and two are
neighbors when they share a side.

| Option | What it does | Default |
|-|-|-|
| `start`, `end` | These fix either end of the route, or both. | Anywhere |
| `links` | The route has to step between each of these pairs of neighbors, in either direction. | None |
| `twistiness` | This percentage of the cells between the ends should be turns. It's a wish, so read `turns` for what came of it. | About 55 to 60 |
| `effort` | This limits the search, in units of about one step. | 5 million, and 1,000 for each cell |
| `reshaping_rounds` | A complete route is reshaped for this long, which uses no effort. More rounds get nearer to an extreme twistiness. | 400 |

`grow` ends in one of three ways.
- `:complete(route)` has the route's `cells` in order, and its count of `turns`.
- `:incomplete(path)` has the longest path that was grown before effort ran out. Another seed or more
  effort may find a route, or there may be none. A request with no route that isn't refused, such as
  a rectangle of 6 by 3 from (1, 0) to (4, 0), always uses up its effort and ends this way.
- It fails with a `Refusal` when there's certainly no route, which needs no effort. That's
  `:checkerboard` with the counts, `:dead_ends` with a cell from each, or another of the cases in
  refusing/refusal.stet. If it's `:cut_off_by_ends` or `:dead_ends_left_by_ends`, try moving an end:
  with the given ends taken out, the region is in pieces, or has dead ends that no route can cover.

`path.cut(lengths)` returns paths with those numbers of cells. It fails with `BadLengths` unless each
is at least 1 and they add up to the whole. Every failure in this package prints as a sentence.

## Setting and checking number-trail puzzles
A `Puzzle` has a `region`, its `clues` and any `links` that the player is shown. A `Clue` is a `cell`
with a `number`. An answer is a route over the region that uses every link, and reaches each clue's
cell at that number, counting from 1. A route and its reverse are different answers.

```stet
import random
import local/wander { PuzzleOptions }

fn main() {
  var rng = random.new(7)
  :complete(route) = wander.grow(wander.rectangle(6, 6), edit rng) else return
  options = PuzzleOptions { shown_cells: [route.start(), route.end()] }
  puzzle = match wander.set_puzzle(route, edit rng, options) {
    :finished(puzzle) => puzzle
    :unfinished(puzzle) => {
      Console.print("It may have clues to spare.")
      puzzle
    }
  }

  var rows = List.filled(6, List.filled(6, Text(".")))
  for clue in puzzle.clues { rows[clue.cell.y][clue.cell.x] = "{clue.number}" }
  for row in rows { Console.print(row.map(mark => mark.pad_start(3)).join("")) }

  match wander.check_puzzle(puzzle) {
    :one_answer(answer) => Console.print("One answer, with {answer.turns} turns")
    :several_answers(a, b) => Console.print("Both {a.cells} and {b.cells}")
    :no_answer => Console.print("No answer")
    :undecided => Console.print("Effort ran out")
  }
}
```

```
  .  .  .  .  .  .
  .  . 19  .  .  .
  .  .  .  .  .  .
  .  .  .  .  . 24
  .  .  .  .  .  .
  1  .  .  .  . 36
One answer, with 19 turns
```

`set_puzzle` takes any path, be it complete, partial or cut, and the path's own cells are the region.

| Option | What it does | Default |
|-|-|-|
| `shown_cells` | These cells' numbers are always shown. | None |
| `links` | These steps of the path are shown, in either direction, so that fewer clues may do. | None |
| `blank_cells` | These cells stay in the region, but never get a clue. A link may touch one. | None |
| `clue_count` | At least this many clues are shown, counting `shown_cells`, or else every cell that isn't blank. | 0 |
| `effort` | This limits the work, in units about as long as `grow`'s. | 20 million, and 100 for each cell |

- `:finished(puzzle)` has just `clue_count` clues, or needs each one that you didn't insist on.
  Another seed may do with fewer.
- `:unfinished(puzzle)` may have clues to spare, since effort ran out. It still has one answer.
- It fails with `OffPath` if a cell or a link to show is off the path, and otherwise with `BadBlank`
  if a blank cell is off the path or also shown. Neither needs any effort.
- Otherwise it fails with `TooBlank` if your links and all the numbers that aren't blank may leave
  more than one answer. With `:second_answer(cell, route)`, no seed will help, so keep fewer cells
  blank, show a link or grow another route. With `:undecided`, effort ran out before it could tell.

`check_puzzle(puzzle)` returns `:no_answer`, `:one_answer(route)`, `:several_answers(a, b)` or
`:undecided`. Its `effort` is 80 million by default, and 200 for each cell. It fails with a `BadClue`
if a clue is outside the region, is out of range or clashes with another. Otherwise it fails with any
`Refusal` that `grow` would, with the first and last numbers as the ends. Neither needs any effort.

## How far it goes
These limits are for the default effort. The programs in bench/ measure most of them.

**Growing.** An open square takes under 1 ms at 10 by 10, 60 ms at 100 by 100 and 12 s at 1,000 by
1,000, or a minute if its twistiness is out of reach. At 100 by 100, any twistiness from about 5 to 87
is within reach. On a floor with holes and both ends given, a new seed may reach a twistiness that
more rounds don't.

Octagons, discs, rings of rooms, and floors with passages, pillars or holes nearly always get a route
if they have one. An octagon takes 10 ms at 60 across, 2 s at 400 and half a minute at 1,000, and the
others take no longer for their number of cells. A passage two cells wide with up to a dozen links
nearly always gets its route too, in under a second at 10,000 by 2. A request with no route that isn't
refused takes about 0.15 s on a small floor, and 2 to 3 s at 200 by 200.

Two kinds of floor are still missed at times, though they have a route.
- **A very long passage with a hundred links or more, and neither end given,** is missed rarely at
  2,000 by 2, and about one time in 20 at 10,000 by 2. Give a start or an end if you can. Otherwise
  try other seeds, or an effort of 200 million.
- **A very large floor with many scattered links** is missed most often when they fix about two fifths
  of the steps. That hasn't been seen up to 300 by 300, but is common at 600 by 600 with neither end
  given. Try giving the ends, or another seed.

No floor without links is known to be missed, though few were tried beyond 100,000 cells. If one is
incomplete for several seeds, it most likely has no route, so change the floor or its ends. That's
common for round bands, and for rooms with one-cell doorways.

**Setting.** Larger puzzles still have one answer, but are less often finished.

| Open square | Finished | Clues | Time to set |
|-|-|-|-|
| 9 by 9 | Nearly all | About 9 | 10 ms |
| 12 by 12 | 94 of 100 | About 16 | 0.1 s |
| 16 by 16 | Under half | About 28 | 0.4 s |
| 20 by 20 | None | About 46 | 0.5 s |
| 100 by 100 | None | A fifth of the cells | 0.5 s |
| 1,000 by 1,000 | None | A fifth of the cells | 7 s |

Straighter routes make harder puzzles. On 12 by 12, only 52 of 100 are finished at a twistiness of 30,
against 94 with none. On 9 by 9, a blank row hardly ever leaves a second answer, but a blank block of
5 by 5 does about half the time. A long stretch of blank cells can use up the effort, so a corridor of
3,000 cells that's blank but for one end is undecided. An effort of 100 million sets it.

**Checking.** A check confirms nearly every puzzle that was set, though a rare one needs more effort.
Clues of your own are harder to check the further apart they are. With every eighth number shown, a
check is sometimes undecided at 30 by 30, and with only a few clues, even 9 by 9 can be. For example,
18 at (0, 5), 58 at (8, 1) and 71 at (0, 6) are undecided there, and an effort of 2 billion shows in
5 s that they have no answer. Reading a request and looking for refusals don't count as effort.

A check takes up to about 20 bytes of memory for each unit of effort, and 500 for each cell. By default
that's 1.7 GB at 100 by 100, and 6 GB at 1,000 by 1,000. Setting a large floor that's nearly all blank
takes as much for each unit.

## What's proved
These hold for every call that doesn't panic. A rule marked † holds because the code tests its own
answer, as the next section describes.

**Growing and cutting**
- Every path, whether it's complete, partial or cut from another, repeats no cell and steps only
  between neighbors, and `turns` is the number of times that it changes direction. What `grow` returns
  stays inside the region.
- A complete route visits every cell of the region. An incomplete path misses at least one, and
  begins at the start if you gave one.
- A request that has a route is never refused († for dead ends and for the parts between doorways).
- When the ends are said to cut two cells off from each other, every way between those goes through a
  given end. That's proved of the steps that the package lists as open, and the list is only tested.
- Each complete route goes to reshaping, with your number of rounds, and with the number of turns
  that's nearest to your twistiness, a half being rounded up.
- `cut` accepts exactly the lengths described above, and its pieces have those lengths and make up
  the whole path in order.

**Setting and checking**
- A puzzle that's set has your path as its answer and has no other, whatever the effort.
- It shows the cells and links that you asked for, and has no clue in a blank cell. Its clues are in
  order of number. There are at least `clue_count` of them, or else one in each cell that isn't blank.
- If a finished puzzle has more than `clue_count` clues, each one that you didn't insist on is needed:
  without it there would be a second answer. †
- Setting fails with `OffPath` or `BadBlank` exactly as described above. `OffPath` names a cell that's
  at fault, or a link only if no cell is. `BadBlank` names the first bad blank cell, with its fault.
- It fails with `TooBlank` only if a cell is blank. A `:second_answer` is a route that uses your
  links, and has the path's number in every cell that isn't blank, but not in the one that's named. †
- If a check says that a puzzle has no answer, or refuses it, it has none († as for `grow`). If it says
  that there's one answer, there's no other. If it returns two, they're different.
- A `BadClue` names clues of yours that have that fault.

**Effort and random numbers**
- Each call searches once, starting with the effort that you gave, and its search ends.
- `grow`'s search places, moves or floods at most 40 cells for each unit of effort, plus about 500 for
  each cell of the region. That count leaves out looking for refusals, reshaping, and the lists that
  weaving makes between its floods. Weaving is the search's second method, for floors that are slow.
- `grow` gives up only when it has done work that's worth all of your effort. A step, a reversal or a
  flood is worth one unit, and one more for each 32 cells moved or copied and each 2 flooded.
- Checking and setting are undecided or unfinished only when their own count of effort is down to
  nothing.
- No call reads a clock, or any random numbers but yours, so the same numbers give the same answer.

## What's checked on every call
The code that plans and finds routes and answers isn't proved right. So the package tests these, and
would panic rather than give a result that fails one.
- A complete route has the ends and links that you asked for. The check is proved right.
- Each answer that a check returns, and each second answer that shows a clue to be needed or comes
  with `TooBlank`, is a route with all of the links and clues. The check is proved right.
- Before a refusal for dead ends, or for one part's colors or links, the floor really has such dead
  ends or such a part. These checks are proved never to refuse a request that has a route.
- Each move joins neighbors, and the sizes of the parts add up to the region's. The proofs above rely
  on both.

## What's only tested
Nothing proves that `grow`, `set_puzzle` and `check_puzzle` never panic, or that a route is found, a
check is decided, a puzzle is finished, or one with blank cells is set. Those are tested, and so are
these.
- Thousands of small requests get a route exactly if a search of every path finds one. Small checks
  and small puzzles that are set agree with such a search too.
- The default effort finds a route for at least 95 seeds of 100, within 2 s, on some octagons, a disc,
  rings of rooms and passages. It also finds one on each of 7,600 floors that are drawn from those
  kinds, most of them narrow and with a few links.
- A request that's ruled out by colors, dead ends, links or what its ends leave is always refused, for
  a true reason, and in the order that NOTES.md gives. A check refuses every bad clue, and then just
  what `grow` would.
- Reshaping stirs a route, reaches or approaches its twistiness, and never ends further from it.
- A partial path is the longest that was grown, and each move costs the effort that it should.
  Checking and setting really use their effort, and overrun it by little. More effort finds routes,
  decides checks and finishes puzzles that the default doesn't.
- At least 95 of 100 puzzles of 9 by 9 are finished, and at least 90 with a blank middle row. Other
  seeds give other puzzles, and large floors show at most a quarter of their numbers.
- The order of a region's cells, of blank cells, and of a check's clues and links doesn't matter.
- On a whole square with no ends or links, a seed's route doesn't change. Routes are recorded for each
  size up to 30 by 30, and so are ninety puzzles.
- A check keeps within its memory on floors of up to 800 cells. Larger ones were measured by hand.

AGENTS.md has a map of the code and its tests.
