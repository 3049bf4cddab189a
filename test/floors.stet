// Grows routes over everyday floors with the default effort. Each has to be nearly always complete,
// and no call may take more than two seconds.
import random
import wander { Cell, Options, cells_in }
import ./shapes { disc, large_passages, octagon, ring_of_rooms, small_passages }

data Missed { names: List<Text> }
data TooSlow { cells: Size, seed: Int }

// For how many of the first seeds the route is complete.
fn count_complete(region: [Cell], options: Options, seeds: Size) -> Int {
  var complete = 0
  for seed in 0..seeds {
    var rng = random.new(seed)
    began = Clock.monotonic()
    complete += Int(wander.grow(region, edit rng, options) is :complete(_))
    if Clock.monotonic() - began > 2s { fail TooSlow { cells: region.size, seed } }
  }

  complete
}

type Report { missed: List<Text> = [] }

fn Report.add(edit self, name: Str, complete: Int, wanted: Int) {
  Console.print("{name}: {complete} complete")
  if complete < wanted { @missed.push(name) }
}

fn Report.try_floor(edit self, name: Str, region: [Cell], options: Options = Options {}) {
  @add("{name}, of {region.size} cells", count_complete(region, options, 100), 95)
}

fn main() {
  var report = Report {}
  for (side, cut) in [(30, 10), (40, 12), (60, 18)] {
    report.try_floor("octagon {side}", octagon(side, cut))
  }

  report.try_floor("disc", disc(100))

  var complete = 0
  for side in 10..=60 by 2 {
    complete += count_complete(octagon(side, side * 3 / 10), Options {}, 5)
  }

  report.add("26 octagons with five seeds each", complete, 124)

  report.try_floor("eight rooms of 7", ring_of_rooms(3, 7, [0]))
  report.try_floor("eight rooms of 9", ring_of_rooms(3, 9, [0]))
  report.try_floor("sixteen rooms", ring_of_rooms(5, 5, [2]))

  (passages, start, end) = (cells_in(large_passages), Cell(9, 14), Cell(17, 2))
  report.try_floor("large passages", passages)
  report.try_floor("large passages with a start", passages, Options { start })
  report.try_floor("large passages with both ends", passages, Options { start, end })
  report.try_floor("small passages", cells_in(small_passages))

  // This has no route, so all of the effort is spent.
  no_route = Options { start: Cell(1, 0), end: Cell(4, 0) }
  if count_complete(wander.rectangle(6, 3), no_route, 5) > 0 { report.missed.push("6 by 3") }

  if not report.missed.is_empty() { fail Missed { names: report.missed } }
}
