// Reports how often, and how fast, a route is found for requests that are known to have one.
import random { Rng }
import wander { Cell, Options, Refusal }
import ../tests/helpers/routes { Request, route_over, some_steps, steps_of }
import ../tests/helpers/shapes { disc, octagon, ring_of_rooms }

const directions = [(1, 0), (0, 1), (-1, 0), (0, -1)]

// A random path over some of a square, whose cells make a region that's full of holes.
fn tangle(side: Size, percent: Int, edit rng: Rng) -> List<Cell> {
  var path: List<Cell> = [Cell(side / 2, side / 2)]
  while path.size < side * side * percent / 100 {
    if rng.below(50) == 0 { path.reverse() }
    (right, down) = directions[rng.below(4)]
    next = Cell(path[path.size - 1].x + right, path[path.size - 1].y + down)
    if not (0 <= next.x < side and 0 <= next.y < side) { continue }
    if path.find(next) is some(at) { path[at + 1..].reverse() } else { path.push(next) }
  }

  path
}

// Asks for a route with the same ends as a known one, and some of its steps.
fn like(path: [Cell], link_percent: Int, edit rng: Rng) -> Request {
  links = steps_of(path).filter(_ => rng.below(100) < link_percent)
  Request { region: copy path, options: Options { start: path.first(), end: path.last(), links } }
}

// Asks for some steps of a route along a passage two cells wide, and leaves both ends free.
fn linked_passage(length: Size, link_count: Size, edit rng: Rng) -> Request {
  region = wander.rectangle(length, 2)
  known = Options { start: rng.choice(region), reshaping_rounds: 40 }
  route = route_over(region, edit rng, known)
  Request { region, options: Options { links: some_steps(route.cells, link_count, edit rng) } }
}

// Doubles a region's width and height, after which a route can always go around its outline.
fn doubled(region: [Cell]) -> List<Cell> {
  region.flat_map(
    cell => wander.rectangle(2, 2).map(part => Cell(2 * cell.x + part.x, 2 * cell.y + part.y))
  )
}

fn report(name: Str, tries: Size, make: fn(edit Rng) -> Request fails Refusal) {
  var found = 0, total = 0s
  for seed in 0..tries {
    var rng = random.new(seed)
    request = make(edit rng)
    began = Clock.monotonic()
    if wander.grow(request.region, edit rng, request.options) is :complete(_) { found += 1 }
    total += Clock.monotonic() - began
  }

  Console.print("{name.pad_end(40)} {found} of {tries}, {(total / tries).ms()} ms each")
}

fn main() {
  for side in [10, 31, 100, 301] {
    square = wander.rectangle(side, side)
    report("{side} square", 10, (edit _) => Request { region: square })
    report("{side} square, both ends", 10, (edit _) => Request {
      region: square,
      options: Options { start: Cell(0, 0), end: Cell(side / 2, (side - 1) / 2) },
    })
  }

  for side in [100, 200, 300] {
    region = wander.rectangle(side, side).filter(cell => cell.x % 4 < 2 or cell.y % 4 < 2)
    report("{side} square with pillars", 10, (edit _) => Request { region })
  }

  for side in [60, 200, 400] {
    report("{side} octagon", 5, (edit _) => Request { region: octagon(side, side * 3 / 10) })
    report("{side} disc", 5, (edit _) => Request { region: disc(side) })
    report("ring of rooms, {side} along a side", 5, (edit _) => Request {
      region: ring_of_rooms(side, 7, [0, 2]),
    })
  }

  for (side, tries) in [(50, 100), (100, 100), (200, 20), (300, 6)] {
    report(
      "{side} with 40% links, both ends",
      tries,
      (edit rng) => like(route_over(wander.rectangle(side, side), edit rng).cells, 40, edit rng),
    )
  }

  for length in [100, 1000, 10_000] {
    for count in [12, 30, 100] {
      report(
        "{length} by 2 with {count} links, no ends",
        100,
        (edit rng) => linked_passage(length, count, edit rng),
      )
    }
  }

  for side in [10, 20, 40] {
    report("{side} doubled blob", 20, (edit rng) => Request {
      region: doubled(tangle(side, 60, edit rng)),
    })

    for percent in [70, 90] {
      report("{side} with {100 - percent}% holes", 20, (edit rng) => Request {
        region: tangle(side, percent, edit rng),
      })

      report(
        "{side} with {100 - percent}% holes, both ends",
        20,
        (edit rng) => like(tangle(side, percent, edit rng), 0, edit rng),
      )
    }

    for percent in [5, 15, 30, 50, 70] {
      report(
        "{side} with {percent}% links, both ends",
        20,
        (edit rng) => like(tangle(side, 100, edit rng), percent, edit rng),
      )
    }
  }
}
