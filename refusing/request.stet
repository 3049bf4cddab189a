// Looks for every reason to refuse a request. Growing and checking both come here, so this is where
// a new reason goes.
part of wander

// Fails with the first reason that applies. Otherwise it records the links on a new floor, and
// returns its parts in the order that a route has to take them.
fn refuse_or_plan(edit floor: Floor, options: Options, edit rng: random.Rng) -> List<Part>
    fails Refusal {
  claim floor.cells == old floor.cells
  claim every tour: Tour {
    if (old floor).allows(tour) and tour_obeys(tour, old floor, options) {
      succeeds and floor.allows(tour)
    }
  }

  claim if succeeds {
    every at in 1..result.size { result[at].entry is not none }
  }

  claim if succeeds and options.start is some(given) and result.first() is some(first) {
    first.entry is some(number) and floor.cells.get(number) == given
  }

  floor.check_connected()
  (start, end) = check_given_ends(floor, options)
  floor.require_links(options.links, start, end)
  check_colors(floor, options)
  parts = parts_in_order(floor, start, end, edit rng)
  ends.check(floor, start, end)
  parts
}

// Returns the numbers of the start and the end.
fn check_given_ends(floor: Floor, options: Options) -> (Int?, Int?) fails Refusal {
  claim if succeeds and options.start is some(given) {
    result.0 is some(number) and floor.cells.get(number) == given
  }

  claim every tour: Tour {
    if tour_obeys(tour, floor, options) { succeeds and tour.has_ends(result.0, result.1) }
  }

  start = options.start.map(cell => floor.number_of(cell))
  end = options.end.map(cell => floor.number_of(cell))
  if start is some(cell) and end == cell and floor.size() > 1 { fail :same_ends(floor.cells[cell]) }
  (start, end)
}

fn check_colors(floor: Floor, options: Options) fails Refusal {
  claim every tour: Tour {
    if tour.walks(floor.cells) and tour_obeys(tour, floor, options) { succeeds }
  }

  prove every tour: Tour {
    if tour.walks(floor.cells) and tour_obeys(tour, floor, options) {
      checkerboard.counts_fit(floor.cells, options.start, options.end)
    }
  } by {
    lists_each_once(tour, floor.cells)
    checkerboard.refuses_no_route(
      tour.cells_of(floor.cells),
      floor.cells,
      options.start,
      options.end,
    )
  }

  checkerboard.check(floor.cells, options.start, options.end)
}
