// Draws floors of several kinds that have a route, and expects the default effort to find one on
// every floor.
import random { Rng }
import wander { Cell, Options, Refusal, rectangle }
import ../tests/helpers/routes { Request, route_over, some_steps }
import ../tests/helpers/shapes {
  cloister, comb, courtyards, disc, octagon, ring_of_rooms, switchback,
}

data Missed { count: Int }

fn any_octagon(edit rng: Rng) -> Request {
  half = rng.between(5, 50)
  Request { region: octagon(2 * half, rng.below(half)) }
}

fn any_disc(edit rng: Rng) -> Request { Request { region: disc(2 * rng.between(5, 70)) } }

// Each doorway opens on two cells with the color of the rooms' corners, and a square room with an
// odd side has a route between any two of those.
fn any_ring(edit rng: Rng) -> Request {
  half = rng.between(2, 6)
  offsets = List.filled_by(rng.between(1, 4), _ => 2 * rng.below(half))
  Request { region: ring_of_rooms(rng.between(2, 8), 2 * half + 1, offsets) }
}

// The cells of a piece of a route make passages and rooms. It may keep either of its ends.
fn any_passages(edit rng: Rng) -> Request {
  side = rng.between(15, 40)
  known = Options { twistiness: rng.between(0, 40) }
  route = route_over(rectangle(side, side), edit rng, known)
  length = rng.between(side * side / 4, side * side * 3 / 4)
  region = copy route.cells[rng.below(side * side - length)..][..length]
  options = Options {
    start: if rng.chance(0.3) { region.first() } else { none },
    end: if rng.chance(0.3) { region.last() } else { none },
  }

  Request { region, options }
}

// A passage two cells wide, which may be straight, a ring, bent or branched.
fn any_narrow_floor(edit rng: Rng) -> List<Cell> {
  match rng.below(4) {
    0 => rectangle(rng.between(20, 400), 2)
    1 => cloister(rng.between(10, 80), rng.between(10, 80))
    2 => switchback(rng.between(10, 40), rng.between(2, 8))
    else => comb(rng.between(3, 7), rng.between(3, 12), rng.between(6, 30))
  }
}

// Up to a dozen of a known route's steps are links, and each of its ends may be given. The route
// may start anywhere, since a loop can cover the floor.
fn with_few_links(take region: List<Cell>, edit rng: Rng) -> Request {
  known = Options { start: rng.choice(region), reshaping_rounds: 40 }
  route = route_over(region, edit rng, known)
  options = Options {
    start: if rng.chance(0.5) { route.start() } else { none },
    end: if rng.chance(0.5) { route.end() } else { none },
    links: some_steps(route.cells, rng.between(1, 12), edit rng),
  }

  Request { region, options }
}

fn any_linked_passage(edit rng: Rng) -> Request {
  with_few_links(any_narrow_floor(edit rng), edit rng)
}

fn any_linked_courtyards(edit rng: Rng) -> Request {
  with_few_links(courtyards(rng.between(2, 3), rng.between(4, 24)), edit rng)
}

fn count_missed(name: Str, tries: Size, draw: fn(edit Rng) -> Request fails Refusal) -> Int {
  var missed = List<Int>()
  for seed in 0..tries {
    var rng = random.new(seed)
    request = draw(edit rng)
    options = Options { ..request.options, reshaping_rounds: 0 }
    if wander.grow(request.region, edit rng, options) is :incomplete(_) { missed.push(seed) }
  }

  Console.print("{name}: missed {missed.size} of {tries}, with the seeds {missed}")
  missed.size
}

fn main() {
  count = count_missed("octagons", 200, any_octagon)
    + count_missed("discs", 100, any_disc)
    + count_missed("rings of rooms", 300, any_ring)
    + count_missed("passages", 1000, any_passages)
    + count_missed("passages with a few links", 3000, any_linked_passage)
    + count_missed("courtyards with a few links", 3000, any_linked_courtyards)

  if count > 0 { fail Missed { count } }
}
