# wander
Grows random paths that visit each cell of a region once, for number-trail puzzles, pair-joining
puzzles and walking labyrinths.

```
        ╭─────╮ ╭─────╮ ╭─╮
    ╭───╯ ╭─╮ │ │ ╭─╮ │ │ ╰───╮
    │ ╭─╮ │ │ │ ╰─╯ │ │ │ ╭─╮ │
╭───╯ │ │ │ │ │     │ │ │ │ │ ╰───╮
╰───╮ │ │ │ │ │     │ │ │ │ │ ╭───╯
    │ │ │ │ │ ╰───A │ │ │ │ │ │
    ╰─╯ │ │ │ ╭─────╯ ╰─╯ │ ╰─╯
        ╰─╯ ╰─╯ A─────────╯
```

It extends a path, and when that's stuck, joins its tip to an earlier cell and reverses the loose
portion. Once the region is covered, it reshapes the route by end moves and local reconnections,
toward the twistiness that you want.

## Using it
Add it to your project with `stet add PATH/TO/THIS/FOLDER local/wander`.

```stet
import random
import local/wander { Cell, Options }

fn main() {
  var rng = random.new(7)  // The same seed gives the same route.
  options = Options {
    start: Cell(0, 0),
    end: Cell(5, 0),
    links: [(Cell(2, 2), Cell(3, 2))],
    twistiness: 50,
  }

  match wander.grow(wander.rectangle(6, 6), edit rng, options) {
    :complete(route) => {
      Console.print("{route.turns} turns: {route.cells}")
      for piece in route.cut([10, 12, 14]) { Console.print("join {piece.start()} to {piece.end()}") }
    }
    :incomplete(path) => Console.print("gave up after {path.cells.size} cells")
  }
}
```

A region is any list of `Cell(x, y)`. `rectangle(width, height)` makes one, and so does
`cells_in("##.\n###")`. demo/main.stet draws labyrinths and a puzzle.

| Option | What it does | Default |
|-|-|-|
| `start`, `end` | Fix either end of the route, or both | Anywhere |
| `links` | Pairs of neighbors that the route has to step between, in either direction | None |
| `twistiness` | The percentage of cells between the ends that should be turns. It's a wish, so read `turns` for what came of it | Whatever comes, about 55 to 60 |
| `effort` | How long to search, in units of about one step | 5 million, and 1,000 for each cell |
| `reshaping_rounds` | How long to reshape. More rounds get nearer to an extreme twistiness | 400 |

`grow` ends in one of three ways:
- `:complete(route)`, with its `cells` in order and its count of `turns`.
- `:incomplete(path)`, the longest path that it found before effort ran out. There may be no route,
  or another seed or more effort may find one. Some requests with no route meet no reason to refuse
  them, such as a rectangle 6 by 3 from (1, 0) to (4, 0), and those are always incomplete.
- It fails with a `Refusal`, when there's certainly no route. That's `:checkerboard` with the counts,
  `:dead_ends` with a cell from each, or another of the cases in refusal.stet. Each prints as a
  sentence. If it's `:cut_off_by_ends` or `:dead_ends_left_by_ends`, try moving an end: with the
  given ends taken out, the region is in pieces, or has dead ends that no route can cover.

`path.cut(lengths)` returns paths with those numbers of cells. It fails with `BadLengths` unless each
is at least 1 and they add up to the whole.

## How far it goes
An open square takes under 1 ms at 10 by 10, about 60 ms at 100 by 100, and about 12 s at 1,000 by
1,000, or a minute if its twistiness is out of reach. At 100 by 100, any twistiness from about 5
to 87 is within reach. With both ends given, on a floor with holes, reshaping can't always turn one
route into another, so a new seed may reach a twistiness that more rounds don't.

The default effort often isn't enough for these. bench/main.stet measures the first two.
- A cluttered floor of more than about 50,000 cells.
- A floor of 20 by 20 or more on which links fix half of the steps, scattered all over.
- A two-wide passage that's hundreds of thousands long, or just a few thousand if both ends are given
  partway along it.

## What's proved
These hold for every call that doesn't panic. That `grow` never panics is only tested.
- Every path, whether it's complete, partial or cut from another, repeats no cell and steps only
  between neighbors. What `grow` returns stays inside the region.
- A complete route visits every cell of the region. An incomplete path misses at least one, and
  begins at the start if you gave one.
- A request that has a route is never refused. For dead ends and for the parts between doorways, this
  rests on checks that are described below. Which reason is given is only tested.
- When the ends are said to cut two cells off from each other, every way between those goes through a
  given end. That's by the package's own list of the steps that walls and links leave open, which is
  proved to hold every step of every route, and otherwise only tested.
- The search runs once, with the effort that you gave it, and gives up only when that's spent. It
  ends, and the cells that it places, moves or floods come to at most 40 for each unit of effort, plus
  about 500 for each cell of the region. That's a count kept beside those operations, and not a time.
  It leaves out the checks before the search, and reshaping after it.
- No effort is thrown away. Before an answer is incomplete, the search has done work that's worth all
  of your effort, at one unit for each step, reversal or flood, and one more for each 32 cells that it
  moves or copies and each 2 that it floods. That count is kept beside the operations too, and not by
  the search. That the work is of any use is only tested.
- `turns` is the number of times that the path changes direction.
- Each complete route goes to reshaping, with your number of rounds, and with the number of turns
  that's nearest to your twistiness, a half being rounded up. What reshaping does with those is only
  tested.
- `cut` accepts exactly the lengths described above, and its pieces have those lengths and make up
  the whole path in order.

The compiler also checks that `grow` reads no clock and no random numbers but yours, so the same
numbers give the same answer.

## What's checked on every call
The code that plans and finds a route isn't proved right, so `grow` tests these, and would panic
rather than give an answer that fails one.
- A complete route has the ends and links that you asked for. The check is proved right.
- Before a refusal for dead ends, be they the floor's own or left by the given ends, or for one
  part's colors or links, the floor really has such dead ends or such a part. These checks
  (doors.stet) are proved never to let a request that has a route be refused.
- Each move joins neighbors, and the sizes of the parts add up to the region's. The proofs above rely
  on both.

## What's only tested
- That a route is found when there is one. This is compared with a search of every path, on all shapes
  within 4 by 3, on all shapes and ends within 3 by 3, and on random 4 by 4 requests with links.
  Requests drawn from real routes, on small floors with a hole and in long passages, are solved too.
- That a request which is ruled out by colors, dead ends, links or what its ends leave is always
  refused, that the reason's cells and counts are true, and that reasons come in the order that
  NOTES.md gives. These are compared with a plain model (reasons.tests) on the same requests, on 6,000
  random ones with rooms, doorways and mistakes, and on all the ends of 40 drawn floors with links.
  The model knows only the package's own grounds for refusing, and some ends or links leave no route
  without meeting any of those.
- That more effort finds routes that less doesn't, on one long passage with ten seeds
  (test/effort.stet).
- Exactly what each move costs in effort, and that a partial path is the longest that was found.
- That reshaping stirs a route, reaches or approaches its twistiness, and never ends further from it.
- That the order of the cells doesn't matter, and that large regions are solved or refused without a
  panic (test/large.stet).
