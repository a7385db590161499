import random
import ./samples { left, medium_left, right }
import ./survey { Survey }

fn locked(pieces: [Piece], rows: [Size] = []) -> Outline {
  var outline = Outline.of(pieces)
  for row in rows { outline.toggle_lock(row) }
  outline
}

// Gives each offer as "row:length" for each of its changes, and then an X if it has a clash.
fn offered(pieces: [Piece], locks: [Size] = []) -> List<Text> {
  offers(locked(pieces, locks)).map(fit => {
    changes = fit.new_lengths.map(new_length => "{new_length.row}:{new_length.length}").join(" ")
    if fit.has_clash { "{changes} X" } else { changes }
  })
}

fn straights(count: Size, length: Length) -> List<Piece> { List.filled(count, :straight(length)) }

fn out_and_back(out: [Piece], back: [Piece]) -> List<Piece> {
  out + [medium_left, medium_left] + back + [medium_left, medium_left]
}

test "a ramp is fitted alone, or with the straights that make up for it" {
  track: List<Piece> = [
    :ramp(:up, 3),
    medium_left,
    :straight(2),
    medium_left,
    :straight(2),
    medium_left,
    :ramp(:down, 2),
    medium_left,
  ]
  expect offered(track) == ["0:2"]
  expect offered(track, locks: [0]) == ["2:3 4:3 6:3"]
}

test "fits without headroom go after the clear ones" {
  (short, long) = (Piece.straight(1), Piece.straight(2))
  track = [long, left, long, left, left, short, right, right, long, left, left, long, left]
  expect offered(track) == ["8:1", "11:3", "2:1 X", "5:2 X"]
}

test "a clash that was there already counts too" {
  expect offered([left, left, left, left] + out_and_back([:straight(2)], [:straight(3)]))
    == ["4:3 X", "7:2 X"]
}

test "of the same pieces, the first is left shorter" {
  expect offered(out_and_back(straights(2, 3), [:straight(3)]), locks: [4]) == ["0:1 1:2"]
}

test "no fit changes four pieces" {
  expect offered(out_and_back(straights(4, 2), [:straight(4)]), locks: [6]) == []
}

test "a piece can become 50 squares long, and no longer" {
  expect offered(out_and_back([:straight(49), :straight(1)], [:straight(2)]), locks: [0, 1])
    == ["4:50"]
  expect offered(out_and_back([:straight(50), :straight(1)], [:straight(2)]), locks: [0, 1]) == []
}

test "the fifth offer can need the seventh piece that makes a shift" {
  expect offered(out_and_back(straights(9, 2), [:straight(15)]), locks: [11])
    == List.filled_by(5, at => "0:1 1:1 {at + 2}:1")
}

test "a fit is found after any number of pieces that can't help" {
  expect offered(out_and_back(straights(20, 1) + [:straight(3)], [:straight(21)]), locks: [23])
    == ["20:1"]
}

test "a thousand pieces" {
  (out, back) = (straights(498, 2), straights(497, 2))
  expect offered(out_and_back(out, back + [:straight(5)])) == ["0:5", "1:5", "2:5", "3:5", "4:5"]
  expect offered(out_and_back(out, back + [:ramp(:up, 2)])) == []
}

// A slow model, which tries every set of pieces and drives each track that they could make.
fn model_offers(outline: Outline, longest: Int = 50) -> List<Fit> {
  rows = outline.rows
  piece_rows = List.filled_by(rows.size, at => at).filter(at => rows[at].entry is :piece(_))
  track = pieces_in(rows)
  free = List
    .filled_by(track.size, at => at)
    .filter(at => track[at] is not :bend(_, _) and not is_held(outline, piece_rows[at]))

  var sets: List<List<Size>> = [[]], found = List<(Int, List<Size>, List<Piece>)>()
  while found.is_empty() and sets.first() is some(first) and first.size < 3 {
    sets =
      sets.flat_map(set => free.filter(at => set.all(other => other < at)).map(at => set + [at]))
    for set in sets {
      circuit = closed_versions(track, set, longest)
          .min_by(each => (change(track, each), each.map(squares)))
        else continue
      found.push((change(track, circuit), set, circuit))
    }
  }

  fits = found.sorted_by(each => (each.0, each.1)).first_items(5).map(((_, set, circuit)) => Fit {
    new_lengths: set.map(at => NewLength { row: piece_rows[at], length: squares(circuit[at]) }),
    has_clash: Survey.of(circuit, :touring, :standing).clash_text() is not none,
  })

  fits.filter(fit => not fit.has_clash) + fits.filter(fit => fit.has_clash)
}

fn is_held(outline: Outline, row: Size) -> Bool {
  outline.rows[row].is_locked or (outline.parent(row) is some(outer) and is_held(outline, outer))
}

fn squares(piece: Piece) -> Int {
  if piece is :straight(length) | :ramp(_, length) { length } else { 0 }
}

fn change(track: [Piece], circuit: [Piece]) -> Int {
  List.filled_by(track.size, at => (squares(track[at]) - squares(circuit[at])).abs()).sum()
}

// Returns each circuit that differs from the track in the lengths of just these pieces.
fn closed_versions(track: [Piece], set: [Size], longest: Int) -> List<List<Piece>> {
  at = set.first() else return if pose.is_closed(track) { [copy track] } else { [] }

  // The last piece has to cover the whole distance that's left, one way or the other.
  end = pose.start.after_all(track)
  distance = end.x.abs() + end.y.abs()
  steps: List<Int> = if set.size == 1 {
    [-distance, distance]
  } else {
    List.filled_by(longest, n => n + 1 - squares(track[at]))
  }

  var circuits = List<List<Piece>>(), tried = copy track
  for step in steps {
    tried[at] = track[at].resized(step) else continue
    if step != 0 { circuits.append(closed_versions(tried, set[1..], longest)) }
  }

  circuits
}

// Bends the pieces round to face west, and repeats them with their ramps the other way.
fn circuit_of(take half: List<Piece>) -> List<Piece> {
  while pose.start.after_all(half).heading != :west { half.push(medium_left) }
  half + half.map(piece => match piece {
    :ramp(slope, length) => Piece.ramp(if slope == :up { :down } else { :up }, length)
    else => piece
  })
}

fn random_stretch(edit rng: random.Rng) -> Piece {
  length: Length = [1, 1, 2, 2, 3, 5, 49, 50][rng.below(8)]
  [Piece.straight(length), :straight(length), :ramp(:up, length), :ramp(:down, length)][rng.below(
    4
  )]
}

test "a circuit that's been resized and locked gets the model's offers" (seed: u64) {
  var rng = random.new(seed), half = List<Piece>()
  for _ in 0..3 {
    half.push(random_stretch(edit rng))
    if rng.below(3) > 0 { half.push([left, right, medium_left][rng.below(3)]) }
  }

  var track = circuit_of(half)
  while pose.is_closed(track) or rng.below(2) == 0 {
    at = rng.below(track.size)
    track[at] = track[at].resized(rng.below(7) - 3) else continue
  }

  var outline = Outline.of(track)
  for _ in 0..8 {
    at = rng.below(outline.rows.size)
    match rng.below(5) {
      0 => outline.toggle_lock(at)
      1 | 2 => outline.group(at, "A")
      else => _ = outline.move_in(at)
    }
  }

  expect offers(outline) == model_offers(outline)
}

// The way back is locked and too short, so a fit has no use for a longer straight.
test "so does an oval with more like pieces than the search tries" (seed: u64) {
  var rng = random.new(seed)
  out = List.filled_by(
    12,
    _ => Piece.straight(if rng.below(8) == 0 { 1 + rng.below(3) } else { 2 }),
  )
  outline = locked(out_and_back(out, [:straight(out.sum(squares) - 1 - rng.below(5))]), [14])
  expect offers(outline) == model_offers(outline, longest: 3)
}
