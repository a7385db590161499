import ./physics
import ./samples { Sketch, Track, built, left }

fn clash_count(pieces: [Piece]) -> Int {
  crossing.find(crossing.tiles(pose.start, pieces)).count(found => found == :clash)
}

test "the first offer is the piece that's missing" {
  missing = each(left, Piece.straight(3), Piece.ramp(:down, 3))
  track: List<Piece> = match missing {
    :bend(_, _) => [left, left, left]
    :straight(_) => [left, left, :straight(3), left, left]
    :ramp(_, _) => [left, left, :ramp(:up, 3), left, left]
  }

  expect offers(track)[0].pieces == [missing]
}

test "a run makes room for a long descent" {
  offer = offers([left, :ramp(:up, 30), left, left, :ramp(:up, 30)])[0]
  expect offer.pieces.sum(piece => if piece is :ramp(:down, length) { length } else { 0 }) == 60
}

test "an end that's walled in gets out over or under the wall" {
  wall: List<Piece> = [:straight(12), left, :straight(10), left, :straight(8), left, :straight(9)]
  track = wall + [left, :straight(3), left]
  offer = offers(track)[0]
  expect not offer.has_clash and clash_count(track + offer.pieces) == 0
  expect offer.pieces.any(piece => piece is :ramp(_, _))
}

test "an end that faces a wall is still offered a run, with a warning" {
  found = offers([:straight(3), left, left, :straight(1), left])
  expect found.size == 5 and found.all(offer => offer.has_clash)
}

test "a gap that takes many pieces has no offer" {
  expect offers(List.filled(4, Piece.straight(50))).size > 0
  expect offers(List.filled(9, Piece.straight(50))).is_empty()
}

test "a small track can always be closed, and a clash is never hidden" (sketch: Sketch) {
  set_time_limit(120s)
  track = built(sketch)
  found = offers(track)
  expect found.size > 0
  for offer in found {
    expect pose.start.after_all(track + offer.pieces) == pose.start
    laid = crossing.tiles(pose.start, track + offer.pieces)
    crossings = crossing.find(laid)
    added = laid.partition_point(tile => tile.piece < track.size)
    expect offer.has_clash == crossings[added..].has(:clash)
  }
}

fn bends(run: [Piece]) -> List<Piece> { run.filter(piece => piece is :bend(_, _)) }

fn meters(run: [Piece]) -> F64 {
  var total = 0.0
  for stretch in physics.stretches(run) { total += stretch.meters }
  total
}

test "offers keep their rules, on a track of any size" (track: Track) {
  set_time_limit(120s)
  found = offers(track)
  for at, offer in found {
    expect pose.is_closed(track + offer.pieces)
    expect offer.pieces.size <= 12 and bends(offer.pieces).size <= 4 and at < 5
    expect 0.999 * meters(offer.pieces) - 1.0 < F64(offer.meters) <= meters(offer.pieces)
    laid = crossing.tiles(pose.start, track + offer.pieces)
    added = laid.partition_point(tile => tile.piece < track.size)
    expect offer.has_clash == crossing.find(laid)[added..].has(:clash)
    for better in found[..at] {
      expect bends(better.pieces) != bends(offer.pieces) and better.has_clash == offer.has_clash
      expect (better.pieces.size, better.meters) <= (offer.pieces.size, offer.meters)
    }
  }
}

// Cuts pieces down to a short run, and works backward to the place from which that leads home.
fn planted(pieces: [Piece]) -> (Pose, List<Piece>) {
  var run = copy pieces.first_items(12)
  while bends(run).size > 4 { _ = run.pop() }
  for heading in Heading.all {
    end = Pose { ..pose.start, heading }.after_all(run)
    if end.heading == :east {
      return (Pose { x: -end.x, y: -end.y, level: -end.level, heading }, run)
    }
  }

  panic("one of the headings ends up east")
}

fn best_like(run: [Piece], from: Pose) -> List<Piece> {
  runs = candidates(from)
  expect runs.all(each => from.after_all(each) == pose.start)
  runs.first_where(each => bends(each) == bends(run)) else panic("none has the bends of {run}")
}

test "no level run is better than the one that the search finds with its bends" (track: Track) {
  set_time_limit(120s)
  (from, run) = planted(track.map(piece => if piece is :ramp(_, n) { :straight(n) } else { piece }))
  if run.is_empty() { return }
  found = best_like(run, from)
  expect found.size < run.size or (found.size == run.size and meters(found) <= meters(run) + 0.001)
}

// The search only ramps first or last, which can cut in two a straight that needn't have been.
test "with ramps, it needs at most one piece more than a run of small ones" (sketch: Sketch) {
  set_time_limit(120s)
  (from, run) = planted(built(sketch.first_items(11)))
  if run.is_empty() { return }
  expect best_like(run, from).size <= run.size + 1
}

test "if up to 9 pieces of any size lead home, it finds a run with their bends" (track: Track) {
  set_time_limit(120s)
  (from, run) = planted(track.first_items(9))
  if run.is_empty() { return }
  expect best_like(run, from).size <= 12
}

test "a run can have 12 pieces, but not 13" {
  from = Pose { ..pose.start, x: -600 }
  expect candidates(from).first() == List.filled(12, Piece.straight(50))
  expect candidates(Pose { ..from, x: -601 }).is_empty()
}
