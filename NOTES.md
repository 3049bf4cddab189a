# Notes

## Open questions
None.

## Rules that must always hold
1. A path never repeats a cell, never leaves my region and steps only between neighbors, whether or
   not it's complete.
2. A route that's called complete visits every cell, starts and ends where I asked, and uses every
   link that I required. Anything less is marked incomplete.
3. My region is refused only if it has no route, and the reason is true. One that's ruled out by
   checkerboard counts, by dead ends, or by the dead ends or pieces that my ends leave is always
   refused.
4. The count of turns is the number of times that the path really changes direction.
5. Cutting gives me paths of exactly the lengths that I chose, and no cell is lost or shared.
6. Growing, checking and setting stop when their effort is spent, and are incomplete, undecided or
   unfinished only then. The effort that I give is really used, so that more can find a route.
7. The same random numbers give me the same route.
8. A puzzle that's set has exactly one answer, which is my path, whatever the effort.
9. Whatever a check says about a puzzle's answers is true. If it doesn't know, it says undecided.
10. A finished puzzle has just the count of clues that I asked for, or no clue to spare.
11. A cell that I ask to keep blank never gets a clue.
12. On a whole square with no ends or links, a seed always gives me the route that it gave when I
    printed puzzles from it.

## Other rules
- Neither order nor repeats matter in a region's cells, in blank cells, or in the clues and links of a
  check. Nor does the way round that a check's link is given. That goes for a check's refusal and its
  two answers too. A link may be repeated in growing as well.

**Refusing**
- A region that's empty or in several pieces is refused. The start may equal the end only in a region
  of one cell.
- A dead end is a cell, or a whole area, with just one way in. Links can make one, since a cell with
  two links, or a given end with one, is no way in or out for its other neighbors.
- Colors are also counted in each part of the region that lies between two one-cell doorways.
- What's left once the given ends are taken out has the same ways closed by links. If nothing is left,
  there's nothing to refuse.
  - If it's in several pieces, the refusal names two cells that are cut off from each other.
  - Otherwise each of its dead ends needs an end of the route to itself. A free end can serve any
    one. A given end can serve only one that it can step straight into, and the doorway isn't part
    of it. If they can't all be served, the refusal names a cell from every one of them.
- If several reasons apply, the first of these is given: the region's being empty or in pieces, the
  ends' being outside it or the same, the links, the whole region's colors, dead ends, each part's
  colors and links, and then the pieces and the dead ends that the given ends leave.

**Growing and cutting**
- Octagons, discs, rings of rooms and floors of passages that have a route get one with the default
  effort, for at least 95 seeds of 100, and within 2 seconds. So does a passage two cells wide with a
  few links, whichever of its ends I give. README.md has the sizes.
- A partial path needn't have the end or the links, and it isn't reshaped.
- A complete route is stirred even if no twistiness is given, unless `reshaping_rounds` is 0.
- Routes are varied, but they aren't all equally likely.
- A cut may fall on a required link.

**Checking**
- A check goes through the clues by number, and then in reading order, and names the first that's
  bad. If that clashes with an earlier one, it names both.
- It looks for growing's refusals with the links, and each link's two cells, in reading order. So
  where links are at fault, it may name other ones than growing does for the order that I gave. A
  puzzle with no answer needn't be refused.

**Setting**
- Of the cells to show that are off the path, or the links that aren't its steps, the first is named.
- Setting never adds a link of its own. A puzzle that's set has its links as I gave them, and its
  region in reading order, which doesn't give the answer away.
- To see whether blank cells leave one answer, the first 32 units for each cell of the path count as
  looking for a refusal, and aren't effort. So a few blank cells need none.
- A puzzle that's set with no effort shows every number that isn't blank.
