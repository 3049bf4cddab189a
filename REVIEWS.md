# Reviews

## 2027-01-09, after blank cells were added
One bug, in growing. None was found in setting, blank cells or checking.

### Bug: `grow` spends minutes on a floor of 205 cells, and misses its route
The floor is `cells_in` of this picture. It's a piece of a route that was grown on 20 by 20, so it
has a route, from (9, 14) to (17, 2). There are no links, and each `rng` is `random.new(seed)`.

```
##..................
##.################.
##.#####.........##.
##.#####.........##.
##.#####.........##.
##.#####.........##.
##.#####.........##.
##.##..#.........##.
##.##..#######...##.
##....########...##.
#######...####...##.
#.........####...##.
#................##.
#....##############.
#....#...##########.
#....#.....########.
#....#.....########.
#....#..............
#....###############
####################
```

**The right answer** is a complete route, within seconds. Given this region and just the clue 1 at
(9, 14), `check_puzzle` returns two such routes in 0.1 s. README.md says that the default effort
falls short on floors of 50,000 cells, on passages that are thousands long and on floors with many
links, and this is none of those.

**What it did:**

| Options | Result |
|-|-|
| None | Incomplete for every seed from 0 to 99 but 94 |
| `start: Cell(9, 14)` | Incomplete for every seed from 0 to 99 |
| That, and `effort: 3_000_000_000` | Incomplete after 124 s for seed 0, and after 143 s for seed 2. Complete after 10 s for seed 1 |

The partial paths are marked incomplete, as they should be. Floors like this are rare: of about 10,000
requests without links that were drawn from routes on 20 by 20, six were incomplete, and this was the
worst. The same thing shows on this floor of 99 cells, which has a route, and with no options is
incomplete for 85 of those 100 seeds.

```
.....#########.
##.###.......#.
##.#####.....#.
##.##..####..#.
##....#####..#.
#######..##..#.
#........##..#.
#............#.
#....##########
#....#..##..##.
#....#.........
#....#########.
##############.
```

### For the owner to decide
These are gaps that README.md names, but they begin sooner than it suggests.
- **Links can defeat the default effort well below 20 by 20.** With half of a known route's steps as
  links, 78 of 3,368 requests drawn from 15 by 15 were incomplete, and 4 of about 3,300 from 12 by
  12. One of those, with 111 cells, was incomplete for all of 20 seeds, but took 0.4 s with more
  effort. A passage of 2 by 40 with a start and 13 links was incomplete for 70 seeds of 100.
- **A 9 by 9 check can be undecided,** though README.md says that all that were tried were decided.
  That happened for 23 of 14,384 puzzles with a few clues, one of them given a random number. One is
  18 at (0, 5), 58 at (8, 1) and 71 at (0, 6). With more effort it's `:no_answer`, in 5 s.
- **A long corridor that's nearly all blank isn't set.** 3,000 by 1, with every cell blank but one
  end, fails as `:undecided`, though that one number plainly settles it.
- **A check can take more memory than README.md says.** 93 by 93 with no clues peaked at 2.2 GB, which
  is about 27 bytes for each unit of effort, and not 20.

### What was tried
All of it went through a caller in another project.
- About 235,000 settings and as many checks, on up to 18 cells, against a search of every path that
  was written apart from the package. They had blank cells, links, counts and efforts from 0 to the
  largest, bad clues, shuffled and repeated lists, and coordinates at both ends of Int. All agreed.
- About 260,000 requests drawn from known routes and their pieces, with and without ends and links.
  None was refused, and none panicked. Also mazes and passages that are two cells wide.
- Blank rows, blocks, interiors, alternate rows and checkerboards, on floors up to 100 by 100. A
  default check confirmed every puzzle that was set.
- 4,000 routes with and without reshaping, recounting turns. None ended further from its twistiness.
- An empty region, both of README.md's examples, and 1,000 by 1,000 grown, set with a blank row and
  checked.

## 2027-01-09, a second look, at everyday shapes of floor
Two bugs, both in growing. None was found in reshaping, setting or checking. Each `rng` is
`random.new(seed)`, and no options are given but those that are named.

### Bug 1: `grow` misses the route on an open octagon, even after minutes
The floor is a square of side `n` with `k` cells cut off each corner, a usual shape for a labyrinth.
It has no holes or passages, and there are no ends or links.

```stet
wander.rectangle(n, n).filter(c => min(c.x, n - 1 - c.x) + min(c.y, n - 1 - c.y) >= k)
```

**The right answer** is a complete route, within seconds. A separate program found one on each floor
below in 0.05 s or less, and `grow` calls it complete when its steps are given as links. None of the
limits in README.md covers these floors, and the whole square of 60 by 60 takes 10 ms.

**What it did:**

| `n` | `k` | Cells | Incomplete, of the seeds from 0 to 99 |
|-|-|-|-|
| 30 | 10 | 680 | 35 |
| 40 | 12 | 1,288 | 95 |
| 50 | 15 | 2,020 | 99, all but seed 92 |
| 60 | 18 | 2,916 | 100 |

With `effort: 15_000_000_000`, the last was still incomplete after 209 s, two cells short, for both
seed 0 and seed 1. No octagon that was tried up to 24 across was incomplete.

Large round floors show it too. The disc of `d` across has the cells of `rectangle(d, d)` where
`(2x + 1 - d)² + (2y + 1 - d)² <= d²`. It's incomplete for 13 of those seeds at 100 across, and for 44
at 200, though for none at 150.

### Bug 2: `grow` misses the route round a ring of eight rooms
The floor is `cells_in` of this picture, and has 400 cells. It may be the first review's bug again,
but here it's on a plain floor plan, and not on a rare floor of passages.

```
#######################
#######.#######.#######
#######.#######.#######
#######.#######.#######
#######.#######.#######
#######.#######.#######
#######.#######.#######
#...............#......
#######.........#######
#######.........#######
#######.........#######
#######.........#######
#######.........#######
#######.........#######
#######.........#######
#...............#......
#######################
#######.#######.#######
#######.#######.#######
#######.#######.#######
#######.#######.#######
#######.#######.#######
#######.#######.#######
```

**The right answer** is a complete route, within seconds. The separate program found one in 0.15 s,
and README.md's limits don't cover this floor either.

**What it did.** It was incomplete for every seed from 0 to 99. With `effort: 3_000_000_000`, seeds 0,
1 and 2 were incomplete after about 50 s each, and seed 3 was complete after 44 s. With 10 billion,
seed 0 was complete after 135 s. A square ring of sixteen rooms of 5 by 5, with a doorway of one cell
in the middle of each shared wall, was incomplete for 60 of the 100 seeds.

In both bugs the partial paths are marked incomplete, as they should be.

### For the owner to decide
- **Puzzles on straighter routes are harder than README.md's table suggests.** It doesn't say that
  twistiness matters. On 12 by 12, 52 of 100 were finished with `twistiness: 30`, and 94 with none.
- **A default check can't confirm some of those.** On 20 by 20 with that twistiness, it was undecided
  for 3 of 100 puzzles that had just been set: seeds 3, 10 and 45, with a new `rng` for growing and for
  setting. More effort confirmed each in 2 to 8 s. README.md says that a rare one may need more.
- **Links can defeat the default effort even when they fix most of the route.** README.md speaks of
  half of the steps. With four fifths of a known route's steps, 43 of 60 requests on 30 by 30 were
  incomplete. With three tenths, 13 of 15 on 100 by 100 were.

### What was tried
All of it went through a caller in another project.
- 279 discs, rings, diamonds, octagons and plans of rooms. Where `grow` was incomplete on up to 9,000
  cells, a program that was written apart from the package looked for a route.
- 110,778 pairs of ends that have a route, by the known rule for rectangles: all of them up to 12 by
  12, and samples on strips and squares. None was refused. Three on 1,000 by 4 were incomplete, and
  the one that was tried again was complete for 97 seeds of 100.
- 20,000 rounds of growing, setting and checking, against the package as it was before blank cells
  (b75310c), with counts, links and efforts. Every result was the same.
- Twistiness from 0 to 100, on squares up to 100 by 100, with and without ends, and 1 to 40,000 rounds.
  It reaches what README.md says, and more rounds get nearer.
- 4,000 checks of 9 by 9 with the clues in patterns, such as the border. All were decided, and each
  answer fitted. Also setting and checking on strips, and with up to every step shown as a link.
- A million cells as a staircase, as a column at the edge of Int and with every step linked, and a
  million repeats of one link. Each took under 2 s.
- `cells_in` with CR LF, a byte-order mark, tabs, emoji and no text. Each was read as meant, or gave a
  region that's refused.
