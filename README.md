# wander
Grows random paths that visit each cell of a region once, for number-trail puzzles, pair-joining
puzzles and walking labyrinths.
