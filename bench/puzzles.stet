// Reports how often puzzles of each size are finished and decided by default, and how fast.
import random
import wander { Cell, Options, Puzzle }
import ../tests/helpers/routes { clues_of, puzzle_of, route_over, square_route }

// Sets puzzles, and then checks them.
fn report_setting(name: Str, tries: Size, region: [Cell], options: Options = Options {}) {
  var finished = 0, confirmed = 0, clues = 0, setting_time = 0s, checking_time = 0s
  for seed in 0..tries {
    var rng = random.new(seed)
    route = route_over(region, edit rng, options)
    began = Clock.monotonic()
    setting = wander.set_puzzle(route, edit rng)
    set_at = Clock.monotonic()
    puzzle = puzzle_of(setting)
    confirmed += Int(wander.check_puzzle(puzzle) == :one_answer(route))
    checking_time += Clock.monotonic() - set_at
    setting_time += set_at - began
    finished += Int(setting is :finished(_))
    clues += puzzle.clues.size
  }

  setting =
    "{finished} of {tries} finished, {clues / tries} clues, {(setting_time / tries).ms()} ms"
  checking = "{confirmed} confirmed, {(checking_time / tries).ms()} ms"
  Console.print("{name.pad_end(30)} {setting}; {checking}")
}

// Checks puzzles that show the numbers of a route at even gaps.
fn report_checking(side: Size, gap: Size, tries: Size) {
  var decided = 0, total = 0s
  for seed in 0..tries {
    region = wander.rectangle(side, side)
    clues = clues_of(square_route(side, seed).cells).filter(clue => clue.number % gap == 1)

    began = Clock.monotonic()
    decided += Int(wander.check_puzzle(Puzzle { region, clues }) != :undecided)
    total += Clock.monotonic() - began
  }

  name = "{side} square, one number in {gap}"
  Console.print("{name.pad_end(30)} {decided} of {tries} decided, {(total / tries).ms()} ms")
}

fn main() {
  for (side, tries) in [(9, 500), (12, 40), (14, 20), (16, 20), (20, 20), (30, 20), (100, 3)] {
    report_setting("{side} square", tries, wander.rectangle(side, side))
  }

  for twistiness in [0, 25, 100] {
    options = Options { twistiness }
    report_setting("9 square, twistiness {twistiness}", 100, wander.rectangle(9, 9), options)
  }

  for (width, height) in [(100, 1), (300, 1), (1000, 1), (40, 2), (200, 2)] {
    report_setting("{width} by {height}", 5, wander.rectangle(width, height))
  }

  for (side, gap) in [(9, 8), (9, 20), (9, 81), (12, 20), (15, 225), (20, 8), (30, 8), (100, 4)] {
    report_checking(side, gap, if side == 9 { 200 } else { 10 })
  }
}
