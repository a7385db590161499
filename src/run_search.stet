// Finds short runs of pieces that lead from the end of a track back to its start.
//
// A run is up to four bends, with a *leg* of straights and ramps before and after each. The search
// tries each choice of bends, and solves for the legs' lengths. Four bends can face every way, so
// any gap can be closed unless it takes too many pieces.
import ./crossing { Square, Tile }
import ./piece { Curve, Piece, Side, level_meters, max_length }
import ./pose { Heading, Pose }
import ./speed

part proofs/run_search

const max_bends = 4
const max_pieces = 12
const max_offers = 5

// To get round something, two opposite legs can both be made this many squares longer.
const detours = [1, 2, 4]

// `has_clash` means that the run would add a crossing without enough headroom.
pub data Run { pieces: List<Piece>, meters: Int, has_clash: Bool }

pub fn closes(track: [Piece], run: [Piece]) -> Bool { pose.is_closed(track + run) }

spec fn bends_of(run: [Piece]) -> [Piece] { run.filter(piece => piece is :bend(_, _)) }

spec fn is_short(run: [Piece]) -> Bool { 1 <= run.size <= 12 and bends_of(run).size <= 4 }

spec fn centimeters(run: [Piece]) -> Int {
  run.sum(piece => speed.step_count(piece) * speed.step_length(piece))
}

// Run `a` has fewer pieces than `b`, or has as many and is no longer.
spec fn is_as_good(a: [Piece], b: [Piece]) -> Bool {
  a.size < b.size or (a.size == b.size and centimeters(a) <= centimeters(b))
}

spec fn are_best_first(runs: [List<Piece>]) -> Bool {
  every j in 0..runs.size {
    every i in 0..j { is_as_good(runs[i], runs[j]) }
  }
}

// There are at most 5, each with different bends, and the best comes first.
spec fn is_shortlist(found: [Run]) -> Bool {
  found.size <= 5 and every j in 0..found.size {
    every i in 0..j {
      is_as_good(found[i].pieces, found[j].pieces)
        and bends_of(found[i].pieces) != bends_of(found[j].pieces)
    }
  }
}

// A run is only passed over for one with the same bends that's as good, or for 5 that all are.
spec fn is_matched(run: [Piece], found: [Run]) -> Bool {
  (any offer in found {
    bends_of(offer.pieces) == bends_of(run) and is_as_good(offer.pieces, run)
  }) or (found.size == 5 and every offer in found { is_as_good(offer.pieces, run) })
}

// Returns the runs with the fewest pieces, and then the shortest. Runs with a clash are only
// offered if no other was found. No two offers have the same bends.
pub fn offers(track: [Piece]) -> List<Run> {
  claim every offer in result { closes(track, offer.pieces) }
  claim every offer in result {
    is_short(offer.pieces) and offer.meters == centimeters(offer.pieces) / 100
  }

  claim is_shortlist(result)

  // There's always a run if the road ends within 1 km of the start each way, and 100 m in height.
  spec place = pose.road_end(track)
  claim if place.east.abs() <= 1000 and place.north.abs() <= 1000 and place.up.abs() <= 100 {
    result.size > 0
  }

  // What's offered is all that `choose` picks from all that the search finds.
  claim any candidates(from) returned runs {
    from.place() == place
      and any choose(given, _) returned chosen { given == runs and chosen == result }
  }

  end = pose.start.after_all(track)
  occupied = crossing.tiles(pose.start, track).group_by(tile => tile.square)
  found = choose(candidates(end), run => is_clear(end, run, occupied))
  if not found.all(offer => closes(track, offer.pieces)) { panic("a run misses the start") }
  found
}

// Picks the offers from the search's runs. `has_room` says whether a run adds no clash.
fn choose(runs: [List<Piece>], has_room: fn([Piece]) -> Bool) -> List<Run> {
  proved require are_best_first(runs)
  claim result.is_empty() == runs.is_empty()
  claim every offer in result {
    runs.has(offer.pieces) and offer.has_clash == not has_room(offer.pieces)
  }

  // A run with a clash is a last resort, and no run is passed over for a worse one.
  claim if any run in runs { has_room(run) } {
    (every offer in result { not offer.has_clash }) and every run in runs {
      if has_room(run) { is_matched(run, result) }
    }
  } else {
    every run in runs { is_matched(run, result) }
  }

  found = best(runs, false, has_room)
  if found.is_empty() { best(runs, true, _ => true) } else { found }
}

fn best(runs: [List<Piece>], has_clash: Bool, is_wanted: fn([Piece]) -> Bool) -> List<Run> {
  proved require are_best_first(runs)
  claim is_shortlist(result)
  claim every offer in result {
    runs.has(offer.pieces)
      and is_wanted(offer.pieces)
      and offer.has_clash == has_clash
      and offer.meters == centimeters(offer.pieces) / 100
  }

  claim every run in runs {
    if is_wanted(run) { is_matched(run, result) }
  }

  var found = List<Run>()
  for at, run in runs {
    invariant is_shortlist(found)
    invariant every offer in found {
      every k in at..runs.size { is_as_good(offer.pieces, runs[k]) }
    }

    invariant every k in 0..at {
      if is_wanted(runs[k]) { is_matched(runs[k], found) }
    }

    if found.size == max_offers { break }
    if found.any(offer => bends_in(offer.pieces) == bends_in(run)) or not is_wanted(run) {
      continue
    }

    found.push(Run { pieces: run, meters: length_of(run) / 100, has_clash })
  }

  found
}

fn bends_in(run: [Piece]) -> List<Piece> { run.filter(piece => piece is :bend(_, _)) }

fn length_of(run: [Piece]) -> Int {
  require run.size <= max_pieces
  claim never panics
  claim terminates
  claim result == centimeters(run)

  run.sum(piece => speed.step_count(piece) * speed.step_length(piece))
}

fn is_clear(from: Pose, run: [Piece], occupied: Map<Square, List<Tile>>) -> Bool {
  tiles = crossing.tiles(from, run)
  for tile in tiles {
    others = occupied.get(tile.square) else continue
    if not others.all(other => crossing.has_headroom(tile, other)) { return false }
  }

  not crossing.find(tiles).has(:clash)
}

// Returns every run that the search finds, the best first.
fn candidates(from: Pose) -> List<List<Piece>> {
  claim every run in result { is_short(run) }
  claim are_best_first(result)
  claim if is_near(from) { result.size > 0 }

  var runs = Set<List<Piece>>()
  choices = bend_choices()
  for done, bends in choices {
    invariant every run in runs { is_short(run) }
    invariant if is_near(from) and choices[..done].has(all_round(from.heading)) { runs.size > 0 }

    add_runs(edit runs, from, bends)
  }

  best_first(runs.keys())
}

// Adds the runs that have these bends.
fn add_runs(edit runs: Set<List<Piece>>, from: Pose, bends: [Piece]) {
  proved require bends.size <= 4
  claim every run in runs { (old runs).has(run) or is_short(run) }
  claim runs.size >= old runs.size
  claim if is_near(from) and bends == all_round(from.heading) { runs.size > 0 }

  // Here and below, `is_sure` picks out the case that's bound to give a run (see
  // proofs/run_search).
  spec is_sure = is_near(from) and bends == all_round(from.heading)
  landing = from.after_all(bends)
  if landing.heading != pose.start.heading { return }
  headings = List.filled_by(bends.size + 1, at => from.after_all(bends[..at]).heading)
  prove if is_sure { faces_every_way(headings) }
  levels = cruise_levels(from.level)
  for cruise in levels {
    invariant if is_sure and not _rest.has(from.level) { runs.size > 0 }

    ramp_squares = (cruise - from.level).abs() + cruise.abs()
    choices = leg_choices(headings, -landing.x, -landing.y, ramp_squares)
    spec before = runs.size
    for done, legs in choices {
      invariant runs.size >= before
      invariant if is_sure
          and cruise == from.level
          and any k in 0..done { are_single(choices[k], headings.size) } {
        runs.size > 0
      }

      if assemble(bends, legs, cruise - from.level, -cruise) is some(run) { runs.add(run) }
    }
  }
}

fn best_first(take runs: List<List<Piece>>) -> List<List<Piece>> {
  proved require every run in runs { run.size <= 12 }
  claim is_permutation(result, old runs) and are_best_first(result)

  prove every run in runs { length_of(run) returns _ }
  runs.sort_by_int(run => length_of(run))
  prove every j in 0..runs.size {
    every i in 0..j { centimeters(runs[i]) <= centimeters(runs[j]) }
  }

  runs.sort_by_int(run => run.size)
  runs
}

fn bend_choices() -> List<List<Piece>> {
  claim every choice in result { choice.size <= 4 }
  claim every choice: List<Piece> {
    if choice.size <= 4 and are_bends(choice) { result.has(choice) }
  }

  bends = Side.all.flat_map(side => Curve.all.map(curve => Piece.bend(side, curve)))
  var longest: List<List<Piece>> = [[]], all: List<List<Piece>> = [[]]
  for count in 0..max_bends {
    invariant every choice in longest { choice.size == count }
    invariant every choice: List<Piece> {
      if choice.size == count and are_bends(choice) { longest.has(choice) }
    }

    invariant every choice: List<Piece> {
      if choice.size <= count and are_bends(choice) { all.has(choice) }
    }

    spec shorter = longest
    longest = longest.flat_map(run => bends.map(bend => run + [bend]))
    prove every choice: List<Piece> {
      if choice.size == count + 1 and are_bends(choice) { longest.has(choice) }
    } by {
      prove are_bends(choice[..count]) and shorter.has(choice[..count]) and bends.has(choice[count])
    }

    all.extend(longest)
  }

  all
}

// A run ramps to its *cruise level* at once, and from there to the start's level at the last
// moment. So it can put its ramps first or last, or go over or under the road at either end.
fn cruise_levels(level: Int) -> Set<Int> {
  clearance = crossing.headroom_meters.ceil_div(level_meters)
  Set.of([level, 0, clearance, -clearance, level + clearance, level - clearance])
}

// Returns ways to give each leg a length, so that together they go `east` and `north` squares, and
// are at least `min_total` long.
fn leg_choices(headings: [Heading], east: Int, north: Int, min_total: Int) -> List<List<Int>> {
  claim if faces_every_way(headings)
      and east.abs() <= 30
      and north.abs() <= 30
      and min_total <= 40 {
    any legs in result { are_single(legs, headings.size) }
  }

  var extras: List<Int> = [0] + detours
  shortfall = min_total - east.abs() - north.abs()
  if shortfall > 0 { extras.push_unique(shortfall.ceil_div(2)) }

  var choices = List<List<Int>>()
  (xs, ys) = (headings.map(heading => heading.x), headings.map(heading => heading.y))
  (east_west, north_south) = (axis_choices(xs, east, extras), axis_choices(ys, north, extras))
  spec extra = if shortfall > 0 { (shortfall + 1) / 2 } else { 0 }
  spec is_sure =
    faces_every_way(headings) and east.abs() <= 30 and north.abs() <= 30 and min_total <= 40

  prove if is_sure {
    any along in north_south { spans(along, ys, north, 0) }
  }

  for i, across in east_west {
    invariant if is_sure and any k in 0..i { spans(east_west[k], xs, east, extra) } {
      any legs in choices { are_single(legs, headings.size) }
    }

    for j, along in north_south {
      invariant if is_sure
          and spans(across, xs, east, extra)
          and any k in 0..j { spans(north_south[k], ys, north, 0) } {
        any legs in choices { are_single(legs, headings.size) }
      }

      legs = List.filled_by(headings.size, at => across[at] + along[at])
      prove if is_sure and spans(across, xs, east, extra) and spans(along, ys, north, 0) {
        legs.sum() >= min_total and are_single(legs, headings.size)
      } by {
        sums_add(legs, across, along)
      }

      if legs.sum() >= min_total { choices.push(legs) }
    }
  }

  choices
}

// The same for one axis, along which each leg points forward (1), back (-1) or not at all (0).
fn axis_choices(signs: [Int], distance: Int, extras: [Int]) -> List<List<Int>> {
  claim every extra in extras {
    if extra >= 0 and signs.has(1) and signs.has(-1) {
      any legs in result { spans(legs, signs, distance, extra) }
    }
  }

  var choices = List<List<Int>>()
  for extra in extras {
    spec before = choices
    spec is_sure = extra >= 0 and signs.has(1) and signs.has(-1)
    for i, forward in on_one_leg(signs, 1, max(distance, 0) + extra) {
      invariant before.is_prefix_of(choices)
      invariant if is_sure and i > 0 {
        choices.size > before.size and spans(choices[before.size], signs, distance, extra)
      }

      for back in on_one_leg(signs, -1, max(-distance, 0) + extra) {
        invariant if is_sure and choices.size > before.size {
          spans(choices[before.size], signs, distance, extra)
        }

        choices.push(List.filled_by(signs.size, at => forward[at] + back[at]))
      }
    }
  }

  choices
}

// Returns each way to give the whole length to one leg that has this sign.
fn on_one_leg(signs: [Int], sign: Int, length: Int) -> List<List<Int>> {
  claim if signs.has(sign) { result.size > 0 }
  claim every legs in result {
    legs.size == signs.size
      and legs.sum() == length
      and every at in 0..signs.size { legs[at] == 0 or (legs[at] == length and signs[at] == sign) }
  }

  if length == 0 { return [List.filled(signs.size, 0)] }
  var choices = List<List<Int>>()
  for leg, own in signs {
    if own == sign {
      choices.push(List.filled_by(signs.size, at => if at == leg { length } else { 0 }))
    }
  }

  choices
}

// The legs' first squares rise by `first_rise` levels, and their last by `last_rise`. Returns none
// if that doesn't make a short run.
fn assemble(bends: [Piece], legs: [Int], first_rise: Int, last_rise: Int) -> List<Piece>? {
  claim if result is some(run) { 1 <= run.size <= 12 and bends_of(run).size <= bends.size }
  claim if 1 <= bends.size <= 4 and are_single(legs, bends.size + 1) and first_rise == 0 {
    result is not none
  }

  total = legs.sum()
  if total > max_pieces * max_length { return none }

  var run = List<Piece>(), done = 0
  for at, length in legs {
    invariant bends_of(run).size <= min(at, bends.size)
    invariant run.size >= min(at, bends.size)
    invariant if are_single(legs, bends.size + 1) and first_rise == 0 {
      0 <= done
        and run.size
          <= min(at, bends.size) + at + if done > total - last_rise.abs() { 1 } else { 0 }
    }

    first = (first_rise.abs() - done).clamp(0, length)
    last = (done + length - (total - last_rise.abs())).clamp(0, length)
    add_stretch(edit run, first, first_rise.sign())
    add_stretch(edit run, length - first - last, 0)
    add_stretch(edit run, last, last_rise.sign())
    if at < bends.size { run.push(bends[at]) }
    done += length
  }

  if 1 <= run.size <= max_pieces { run } else { none }
}

fn add_stretch(edit run: List<Piece>, squares: Int, rise: Int) {
  claim bends_of(run) == bends_of(old run)
  claim run.size >= old run.size
  claim if squares <= 50 {
    run.size == old run.size + if squares > 0 { 1 } else { 0 }
  }

  for done in 0..squares by max_length {
    length = min(squares - done, max_length)
    run.push(
      if rise == 0 {
        :straight(length)
      } else {
        :ramp(if rise > 0 { :up } else { :down }, length)
      }
    )
  }
}
