# Reviews

## 2027-01-09, after blank cells were added
One bug, in growing. None was found in setting, blank cells or checking.

### Bug: `grow` spends minutes on a floor of 205 cells, and misses its route
The floor is `cells_in` of this picture. It's a piece of a route that was grown on 20 by 20, so it
has a route, from (9, 14) to (17, 2). There are no links, and each `rng` is `random.new(seed)`.

```
##..................
##.################.
##.#####.........##.
##.#####.........##.
##.#####.........##.
##.#####.........##.
##.#####.........##.
##.##..#.........##.
##.##..#######...##.
##....########...##.
#######...####...##.
#.........####...##.
#................##.
#....##############.
#....#...##########.
#....#.....########.
#....#.....########.
#....#..............
#....###############
####################
```

**The right answer** is a complete route, within seconds. Given this region and just the clue 1 at
(9, 14), `check_puzzle` returns two such routes in 0.1 s. README.md says that the default effort
falls short on floors of 50,000 cells, on passages that are thousands long and on floors with many
links, and this is none of those.

**What it did:**

| Options | Result |
|-|-|
| None | Incomplete for every seed from 0 to 99 but 94 |
| `start: Cell(9, 14)` | Incomplete for every seed from 0 to 99 |
| That, and `effort: 3_000_000_000` | Incomplete after 124 s for seed 0, and after 143 s for seed 2. Complete after 10 s for seed 1 |

The partial paths are marked incomplete, as they should be. Floors like this are rare: of about 10,000
requests without links that were drawn from routes on 20 by 20, six were incomplete, and this was the
worst. The same thing shows on this floor of 99 cells, which has a route, and with no options is
incomplete for 85 of those 100 seeds.

```
.....#########.
##.###.......#.
##.#####.....#.
##.##..####..#.
##....#####..#.
#######..##..#.
#........##..#.
#............#.
#....##########
#....#..##..##.
#....#.........
#....#########.
##############.
```

### For the owner to decide
These are gaps that README.md names, but they begin sooner than it suggests.
- **Links can defeat the default effort well below 20 by 20.** With half of a known route's steps as
  links, 78 of 3,368 requests drawn from 15 by 15 were incomplete, and 4 of about 3,300 from 12 by
  12. One of those, with 111 cells, was incomplete for all of 20 seeds, but took 0.4 s with more
  effort. A passage of 2 by 40 with a start and 13 links was incomplete for 70 seeds of 100.
- **A 9 by 9 check can be undecided,** though README.md says that all that were tried were decided.
  That happened for 23 of 14,384 puzzles with a few clues, one of them given a random number. One is
  18 at (0, 5), 58 at (8, 1) and 71 at (0, 6). With more effort it's `:no_answer`, in 5 s.
- **A long corridor that's nearly all blank isn't set.** 3,000 by 1, with every cell blank but one
  end, fails as `:undecided`, though that one number plainly settles it.
- **A check can take more memory than README.md says.** 93 by 93 with no clues peaked at 2.2 GB, which
  is about 27 bytes for each unit of effort, and not 20.

### What was tried
All of it went through a caller in another project.
- About 235,000 settings and as many checks, on up to 18 cells, against a search of every path that
  was written apart from the package. They had blank cells, links, counts and efforts from 0 to the
  largest, bad clues, shuffled and repeated lists, and coordinates at both ends of Int. All agreed.
- About 260,000 requests drawn from known routes and their pieces, with and without ends and links.
  None was refused, and none panicked. Also mazes and passages that are two cells wide.
- Blank rows, blocks, interiors, alternate rows and checkerboards, on floors up to 100 by 100. A
  default check confirmed every puzzle that was set.
- 4,000 routes with and without reshaping, recounting turns. None ended further from its twistiness.
- An empty region, both of README.md's examples, and 1,000 by 1,000 grown, set with a blank row and
  checked.
