import ./samples { Sketch, built, left }

fn clash_count(pieces: [Piece]) -> Int {
  crossing.find(crossing.tiles(pose.start, pieces)).count(found => found == :clash)
}

test "the first offer is the piece that's missing" {
  missing = each(left, Piece.straight(3), Piece.ramp(:down, 3))
  track: List<Piece> = match missing {
    :bend(_, _) => [left, left, left]
    :straight(_) => [left, left, :straight(3), left, left]
    :ramp(_, _) => [left, left, :ramp(:up, 3), left, left]
  }

  expect offers(track)[0].pieces == [missing]
}

test "a run makes room for a long descent" {
  offer = offers([left, :ramp(:up, 30), left, left, :ramp(:up, 30)])[0]
  expect offer.pieces.sum(piece => if piece is :ramp(:down, length) { length } else { 0 }) == 60
}

test "an end that's walled in gets out over or under the wall" {
  wall: List<Piece> = [:straight(12), left, :straight(10), left, :straight(8), left, :straight(9)]
  track = wall + [left, :straight(3), left]
  offer = offers(track)[0]
  expect not offer.has_clash and clash_count(track + offer.pieces) == 0
  expect offer.pieces.any(piece => piece is :ramp(_, _))
}

test "an end that faces a wall is still offered a run, with a warning" {
  found = offers([:straight(3), left, left, :straight(1), left])
  expect found.size == 5 and found.all(offer => offer.has_clash)
}

test "a gap that takes many pieces has no offer" {
  expect offers(List.filled(4, Piece.straight(50))).size > 0
  expect offers(List.filled(9, Piece.straight(50))).is_empty()
}

test "a small track can always be closed, and a clash is never hidden" (sketch: Sketch) {
  set_time_limit(120s)
  track = built(sketch)
  found = offers(track)
  expect found.size > 0
  for offer in found {
    expect pose.start.after_all(track + offer.pieces) == pose.start
    laid = crossing.tiles(pose.start, track + offer.pieces)
    crossings = crossing.find(laid)
    added = laid.partition_point(tile => tile.piece < track.size)
    expect offer.has_clash == crossings[added..].has(:clash)
  }
}
