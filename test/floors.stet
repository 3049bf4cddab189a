// Grows routes over everyday floors with the default effort. Each has to be nearly always complete,
// and no call may take more than two seconds.
import random
import wander { Cell, Options, cells_in, rectangle }
import ../tests/helpers/routes { route_over, some_steps }
import ../tests/helpers/shapes {
  cloister, courtyards, disc, down_from, large_passages, octagon, right_from, ring_of_rooms,
  small_passages,
}

data Missed { names: List<Text> }
data TooSlow { cells: Size, seed: Int }

// For how many of the first seeds the route is complete.
fn count_complete(region: [Cell], options: Options, seeds: Size) -> Int {
  var complete = 0
  for seed in 0..seeds {
    var rng = random.new(seed)
    began = Clock.monotonic()
    complete += Int(wander.grow(region, edit rng, options) is :complete(_))
    if Clock.monotonic() - began > 2s { fail TooSlow { cells: region.size, seed } }
  }

  complete
}

type Report { missed: List<Text> = [] }

fn Report.add(edit self, name: Str, complete: Int, wanted: Int) {
  Console.print("{name}: {complete} complete")
  if complete < wanted { @missed.push(name) }
}

fn Report.try_floor(edit self, name: Str, region: [Cell], options: Options = Options {}) {
  @add("{name}, of {region.size} cells", count_complete(region, options, 100), 95)
}

fn Report.try_linked_passages(edit self) {
  passage = rectangle(100, 2)
  two = Options { links: [down_from(49, 0), right_from(86, 1)] }
  @try_floor("two links and a start", passage, Options { ..two, start: Cell(80, 1) })
  @try_floor("two links and an end", passage, Options { ..two, end: Cell(80, 1) })

  both_ends = Options { ..two, start: Cell(80, 1), end: Cell(24, 0) }
  @add("two links and both ends", count_complete(passage, both_ends, 100), 100)

  @try_floor("five links and a start", passage, Options {
    start: Cell(69, 1),
    links: [
      right_from(2, 0),
      down_from(18, 0),
      down_from(37, 0),
      right_from(71, 1),
      right_from(86, 0),
    ],
  })

  @try_floor("a cloister with six links and a start", cloister(40, 40), Options {
    start: Cell(33, 38),
    links: [
      right_from(31, 1),
      down_from(38, 5),
      right_from(0, 8),
      down_from(1, 24),
      right_from(0, 26),
      right_from(38, 27),
    ],
  })

  @try_floor("eight links and no ends", rectangle(400, 2), Options {
    links: [
      right_from(10, 1),
      right_from(43, 1),
      right_from(113, 0),
      down_from(142, 0),
      down_from(186, 0),
      right_from(223, 1),
      down_from(228, 0),
      right_from(382, 0),
    ],
  })

  @try_floor("four courtyards with seven links and both ends", courtyards(2, 19), Options {
    start: Cell(7, 0),
    end: Cell(1, 1),
    links: [
      down_from(21, 5),
      down_from(20, 21),
      right_from(21, 36),
      right_from(42, 32),
      right_from(42, 34),
      down_from(6, 21),
      right_from(24, 21),
    ],
  })

  var complete = 0
  for seed in 0..1000 {
    var rng = random.new(seed)
    route = route_over(passage, edit rng)
    again = Options { start: route.start(), links: some_steps(route.cells, 5, edit rng) }
    complete += count_complete(passage, again, 1)
  }

  @add("1,000 routes that are asked for again by a start and five steps", complete, 995)
}

fn main() {
  var report = Report {}
  for (side, cut) in [(30, 10), (40, 12), (60, 18)] {
    report.try_floor("octagon {side}", octagon(side, cut))
  }

  report.try_floor("disc", disc(100))

  var complete = 0
  for side in 10..=60 by 2 {
    complete += count_complete(octagon(side, side * 3 / 10), Options {}, 5)
  }

  report.add("26 octagons with five seeds each", complete, 124)

  report.try_floor("eight rooms of 7", ring_of_rooms(3, 7, [0]))
  report.try_floor("eight rooms of 9", ring_of_rooms(3, 9, [0]))
  report.try_floor("sixteen rooms", ring_of_rooms(5, 5, [2]))

  (passages, start, end) = (cells_in(large_passages), Cell(9, 14), Cell(17, 2))
  report.try_floor("large passages", passages)
  report.try_floor("large passages with a start", passages, Options { start })
  report.try_floor("large passages with both ends", passages, Options { start, end })
  report.try_floor("small passages", cells_in(small_passages))
  report.try_linked_passages()

  // This has no route, so all of the effort is spent.
  no_route = Options { start: Cell(1, 0), end: Cell(4, 0) }
  if count_complete(rectangle(6, 3), no_route, 5) > 0 { report.missed.push("6 by 3") }

  if not report.missed.is_empty() { fail Missed { names: report.missed } }
}
