# Notes

## Open questions
- **What shape is a cell?** SPEC.md speaks of checkerboards and turns, so cells are squares, and two
  cells are neighbors when they share a side. There are no hexagons, and no walls between neighbors.
- **May a cut fall on a required link?** SPEC.md doesn't say. It may: links bind the route, and the
  caller's lengths alone say where it's cut.

## Rules that must always hold
1. A path never repeats a cell, never leaves my region and steps only between neighbors, whether or
   not it's complete.
2. A route that's called complete visits every cell, starts and ends where I asked, and uses every
   link that I required. Anything less is marked incomplete.
3. My region is refused only if it has no route, and the reason is true. One that's ruled out by
   checkerboard counts or dead ends is always refused.
4. The count of turns is the number of times that the path really changes direction.
5. Cutting gives me paths of exactly the lengths that I chose, and no cell is lost or shared.
6. The search stops when its effort is spent, and the same random numbers give me the same route.
