// Compares `grow` with the slow models, on many small requests.
import random
import wander { Cell, Options, cells_in, rectangle }
import ./helpers/model
import ./helpers/outcomes { checked_route, outcome }
import ./helpers/reasons { Ground }
import ./helpers/routes { steps_of }

// Expects a refusal exactly if the model has grounds for one, and then a true reason on the first
// of those grounds. Returns the ground.
fn expect_right_reason(region: [Cell], options: Options, seed: Int) -> Ground? {
  request = reasons.Request { region, options }
  ground = request.first_ground()
  _ = outcome(region, Options { ..options, effort: 0 }, seed) catch refused {
    expect ground is some(first) and request.is_reason(refused, first)
    return ground
  }

  expect ground is none
  none
}

// Expects a route if there's one to find. Otherwise it expects a refusal, or an incomplete path if
// neither colors nor dead ends rule the request out.
fn expect_model_agrees(region: [Cell], options: Options, seed: Int) {
  _ = expect_right_reason(region, options, seed)
  if model.has_route(region, options) {
    _ = checked_route(region, options, seed)
  } else {
    found = outcome(region, Options { ..options, effort: 300 }, seed) catch _ { return }
    expect found is :incomplete(path) and model.is_path_in(path.cells, region)
    expect not model.is_plainly_impossible(region, options)
  }
}

// The cells of a rectangle that are picked by the bits of a number.
fn shape(width: Size, height: Size, bits: Int) -> List<Cell> {
  rectangle(width, height).filter(cell => ((bits >> (cell.y * width + cell.x)) & 1) == 1)
}

test "each shape within 4 by 3 gets a route exactly if it has one" {
  for bits in 0..1 << 12 { expect_model_agrees(shape(4, 3, bits), Options {}, bits) }
}

test "each shape within 3 by 3 gets a route between any ends exactly if it has one" {
  for bits in 0..1 << 9 {
    region = shape(3, 3, bits)
    ends = region.map(cell => some(cell)) + [none]
    for start in ends {
      for end in ends { expect_model_agrees(region, Options { start, end }, bits) }
    }
  }
}

test "random small requests get a route exactly if they have one" {
  var rng = random.new(each(0..8))
  for _ in 0..500 {
    region = rectangle(4, 4).filter(_ => rng.chance(0.85))
    var links = List<(Cell, Cell)>()
    for a in region {
      for b in [Cell(a.x + 1, a.y), Cell(a.x, a.y + 1)] {
        if region.has(b) and rng.chance(0.15) { links.push((a, b)) }
      }
    }

    start = if rng.chance(0.5) { rng.choice(region) } else { none }
    end = if rng.chance(0.5) { rng.choice(region) } else { none }
    expect_model_agrees(region, Options { start, end, links }, rng.below(1000))
  }
}

// Random links seldom run from one doorway of a part to the other.
test "each choice of links in a part between two doorways gets a route or the right reason" {
  (region, part) = (cells_in("####.\n.####"), cells_in(".###\n.###"))
  steps =
    part.flat_map(a => part.filter(b => a.is_beside(b) and a.x + a.y < b.x + b.y).map(b => (a, b)))
  ends = each(Options {}, Options { start: Cell(4, 1) }, Options { end: Cell(4, 1) })
  for bits in 0..1 << steps.size {
    links = steps.filter(step => steps.find(step) is some(at) and ((bits >> at) & 1) == 1)
    expect_model_agrees(region, Options { ..ends, links }, bits)
  }
}

// A region of overlapping blocks, which has more parts and doorways than scattered holes would
// make.
fn random_blocks(edit rng: random.Rng) -> List<Cell> {
  var region = Set<Cell>(), corner = Cell(0, 0)
  for _ in 0..rng.between(1, 6) {
    block = rectangle(rng.between(1, 3), rng.between(1, 3))
      .map(cell => Cell(corner.x + cell.x, corner.y + cell.y))

    region.extend(block)
    joint = block[rng.below(block.size)]
    corner = Cell(joint.x + rng.between(-1, 1), joint.y + rng.between(0, 1))
  }

  region.keys()
}

// Options that now and then name a cell outside the region, or link two that aren't neighbors.
fn careless_options(region: [Cell], edit rng: random.Rng) -> Options {
  cells = if rng.chance(0.1) { region + [Cell(-9, 0), Cell(0, -1)] } else { copy region }
  density = rng.float() * 0.3
  var links = List<(Cell, Cell)>()
  for a in cells {
    for b in cells {
      if rng.chance(if model.touch(a, b) { density / 2.0 } else { 0.0002 }) { links.push((a, b)) }
    }
  }

  rng.shuffle(edit links)
  Options {
    start: if rng.chance(0.3) { rng.choice(cells) } else { none },
    end: if rng.chance(0.3) { rng.choice(cells) } else { none },
    links,
  }
}

test "a careless request is refused for a true reason, and the first that applies" {
  var rng = random.new(0), seen = Set<Ground?>()
  for seed in 0..6000 {
    region = random_blocks(edit rng)
    seen.add(expect_right_reason(region, careless_options(region, edit rng), seed))
  }

  expect seen.has(none) and Ground.all.all(ground => seen.has(ground))
}

// Most careless requests are refused before it comes to what their ends leave.
test "every choice of ends on a drawn floor is refused just if the model says so" {
  var rng = random.new(each(0..4)), seen = Set<Ground?>()
  for _ in 0..10 {
    floor = rectangle(rng.between(3, 5), 4)
    region = checked_route(floor, seed: rng.below(1_000_000)).cells[rng.below(4)..]
    links = steps_of(region).filter(_ => rng.chance(0.15))
    ends = region.map(cell => some(cell)) + [none]
    for start in ends {
      for end in ends {
        seen.add(expect_right_reason(region, Options { start, end, links }, 0))
      }
    }
  }

  expect seen.has(none) and seen.has(:pieces_left) and seen.has(:dead_ends_left)
}
