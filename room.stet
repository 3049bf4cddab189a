// A part of the floor that a route has to cover in one go.

// The route comes in at `entry` and leaves at `exit`, which are among the room's cells. Where one
// is none, the route may start or end anywhere in the room.
pub data Room { cells: List<Int>, entry: Int?, exit: Int? }
