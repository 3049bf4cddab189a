// What `grow` makes of a request and a seed.
import random
import wander { Cell, Options, Outcome, Path, grow }
import ./model
import ./routes { seeded_route }

pub fn outcome(region: [Cell], options: Options = Options {}, seed: Int = 0) -> Outcome {
  var rng = random.new(seed)
  grow(region, edit rng, options)
}

// Grows a route, and expects the model to agree that it is one, with that many turns.
pub fn checked_route(region: [Cell], options: Options = Options {}, seed: Int = 0) -> Path {
  path = seeded_route(region, options, seed)
  expect model.is_route(path.cells, region, options) and path.turns == model.turns(path.cells)
  path
}

// The words of the refusal that a request gets.
pub fn reason(region: [Cell], options: Options = Options {}) -> Text {
  _ = outcome(region, options) catch refused { return "{refused}" }
  "not refused"
}
