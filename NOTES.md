# Notes

## Open questions
None.

## Rules that must always hold
1. A path never repeats a cell, never leaves my region and steps only between neighbors, whether or
   not it's complete.
2. A route that's called complete visits every cell, starts and ends where I asked, and uses every
   link that I required. Anything less is marked incomplete.
3. My region is refused only if it has no route, and the reason is true. One that's ruled out by
   checkerboard counts, by dead ends, or by the dead ends or pieces that my ends leave is always
   refused.
4. The count of turns is the number of times that the path really changes direction.
5. Cutting gives me paths of exactly the lengths that I chose, and no cell is lost or shared.
6. The search stops when its effort is spent, and the same random numbers give me the same route.
7. The effort that I give is really used before the search gives up, so that more can find a route.
8. A puzzle that's set has exactly one answer, which is my path, whatever the effort.
9. Whatever a check says about a puzzle's answers is true. If it doesn't know, it says undecided.
10. A finished puzzle has just the count of clues that I asked for, or no clue to spare.
11. Checking and setting stop when their effort is spent, and are undecided or unfinished only then.
12. A cell that I ask to keep blank never gets a clue.
13. With no blank cells, the same random numbers give me the same puzzle as before there were any.
14. On a whole square with no ends or links, a seed always gives me the route that it gave when I
    printed puzzles from it.

## Other rules
- Cells are squares, and two are neighbors when they share a side. There are no walls between them.
- Neither the order of a region's cells nor any repeats change the route. A link may be repeated too.
- A region that's empty or in several pieces is refused. The start may equal the end only in a region
  of one cell.
- A dead end is a cell, or a whole area, with just one way in. Links can make one, since a cell with
  two links, or a given end with one, is no way in or out for its other neighbors.
- Colors are also counted in each part of the region that lies between two one-cell doorways.
- The given ends are also taken out of the region, and what's left is looked at, with the same ways
  closed by links. If nothing is left, there's nothing to refuse. These refusals need no effort, are
  cases of their own, and say that the ends are the cause.
  - If it's in several pieces, it's refused, naming two cells that are cut off from each other.
  - Otherwise each of its dead ends needs an end of the route to itself. A free end can serve any
    one. A given end can serve only one that it can step straight into, and the doorway isn't part
    of it. If they can't all be served, it's refused, naming a cell from every one of them.
- If several reasons apply, the first of these is given: the region's being empty or in pieces, the
  ends' being outside it or the same, the links, the whole region's colors, dead ends, each part's
  colors and links, and then the pieces and the dead ends that the given ends leave.
- A request with no route that none of those reasons catches uses up its effort, and is incomplete.
- Octagons, discs, rings of rooms and floors of passages that have a route get one with the default
  effort, for at least 95 seeds of 100, and within 2 seconds. README.md gives the sizes, and the kinds
  of floor that may still end as incomplete.
- So does a passage two cells wide with a few links, whether I give its start, its end, both or
  neither.
- A partial path begins at the start, if one was given. It needn't have the end or the links, and it
  isn't reshaped.
- A complete route is stirred even if no twistiness is given, unless `reshaping_rounds` is 0.
- Reshaping doesn't use up effort, and never leaves a route further from its twistiness than it began.
- A twistiness is rounded to the nearest whole number of turns, with a half rounded up.
- Routes are varied, but they aren't all equally likely.
- A piece that's cut from a path may be a single cell, and a cut may fall on a required link.
- A check is the same whatever the order of the cells, clues and links, any repeats, and the way
  round that a link is given. That goes for its refusal and its two answers too.
- A check refuses a bad clue first, and needs no effort to. It goes through the clues by number, and
  then in reading order, and names the first that's bad. If that clashes with an earlier one, it
  names both.
- It then refuses what growing would, with the first and last numbers as the ends, and with the links
  and each link's two cells in reading order. So where links are at fault, it may name other ones
  than growing does for the order that I gave. A puzzle with no answer needn't be refused.
- Setting refuses the first cell to show that's off the path, and then the first link that isn't one
  of its steps, and then the first blank cell that's off the path or is also to be shown. None of
  those needs any effort.
- A blank cell stays in the region, and a link that's shown may touch it. Neither the order of the
  blank cells nor any repeats change the puzzle.
- A count of clues is made up from the cells that aren't blank, and is at most the number of those.
- Before it chooses clues, setting makes sure that all of the numbers that aren't blank, with my
  links, leave one answer. It refuses with the second answer if they don't, and also refuses if effort
  runs out before it can tell. It never adds a link of its own. The first 32 units for each cell of
  the path count as looking for a refusal, and aren't effort, so a few blank cells need none.
- A puzzle that's set has its region in reading order, which doesn't give the answer away, and its
  links as I gave them.
- A finished puzzle has more clues than my count if each that I didn't insist on is needed, though
  another choice of clues might have met the count.
- A puzzle that's set with no effort shows every number that isn't blank.
