// Finds where the road passes over itself, and whether there's room for a car underneath.
import ./ground
import ./ground { Heights, heights_from, heights_in }
import ./piece { Curve, Piece, level_meters }
import ./pose { Pose, road_end }

part proofs/crossing

pub const headroom_meters = 6

pub data Square { x: Int, y: Int }

// One passage of the road through a square. It fills the levels from `low` to `high`, and belongs
// to the piece at position `piece`.
pub data Tile { square: Square, low: Int, high: Int, piece: Size }

// What else is in a tile's square: nothing, only road with enough headroom, or road without it.
pub type Crossing = alone | bridge | clash

// Each tile is a square that its piece passes through, at just the heights that the road has there.
spec fn are_on_road(tiles: [Tile], pieces: [Piece]) -> Bool {
  every own in tiles {
    heights_in(pieces, own.piece, own.square) == Heights { low: 3 * own.low, high: 3 * own.high }
  }
}

// No square that one of the first `count` pieces passes through is left out.
spec fn cover_road(tiles: [Tile], pieces: [Piece], count: Int) -> Bool {
  every at in 0..count {
    every square: Square {
      if heights_in(pieces, at, square) is not none { has_tile(tiles, at, square) }
    }
  }
}

spec fn has_tile(tiles: [Tile], at: Int, square: Square) -> Bool {
  any own in tiles { own.piece == at and own.square == square }
}

// The tiles are in the order of their pieces, and no piece has a square twice.
spec fn are_in_order(tiles: [Tile]) -> Bool {
  every j in 0..tiles.size {
    every i in 0..j {
      tiles[i].piece < tiles[j].piece
        or (tiles[i].piece == tiles[j].piece and tiles[i].square != tiles[j].square)
    }
  }
}

pub spec fn follow_road(tiles: [Tile], pieces: [Piece]) -> Bool {
  are_on_road(tiles, pieces) and cover_road(tiles, pieces, pieces.size) and are_in_order(tiles)
}

// Returns a tile for each square that the center line passes through, in driving order.
pub fn tiles(from: Pose, pieces: [Piece]) -> List<Tile> {
  claim if from == pose.start { follow_road(result, pieces) }

  var laid = List<Tile>(), joint = from
  for index, piece in pieces {
    invariant if from == pose.start { joint.place() == road_end(pieces[..index]) }
    invariant every own in laid { own.piece < index }
    invariant if from == pose.start { are_on_road(laid, pieces) }
    invariant if from == pose.start { cover_road(laid, pieces, index) }
    invariant if from == pose.start { are_in_order(laid) }

    for nth in 0..square_count(piece) {
      invariant if from == pose.start {
        every square: Square {
          if heights_in(pieces, index, square) is not none
              and squares_between(joint, square) < nth {
            has_tile(laid, index, square)
          }
        }
      }

      laid.push(nth_tile(joint, piece, nth, index))
    }

    joint = joint.after(piece)
  }

  laid
}

fn square_count(piece: Piece) -> Int {
  match piece {
    :straight(length) | :ramp(_, length) => length
    :bend(_, curve) => 2 * curve.span - 1
  }
}

fn nth_tile(joint: Pose, piece: Piece, nth: Int, index: Size) -> Tile {
  proved require 0 <= nth < square_count(piece)
  claim result.piece == index and squares_between(joint, result.square) == nth
  claim heights_from(joint.place(), piece, result.square)
    == Heights { low: 3 * result.low, high: 3 * result.high }
  claim every square: Square {
    if heights_from(joint.place(), piece, square) is not none {
      squares_between(joint, square) < square_count(piece)
        and if squares_between(joint, square) == nth { square == result.square }
    }
  } by {
    shape_of(joint, piece, square)
  }

  match piece {
    :straight(_) => tile(joint.shifted(nth), 0, index)
    :ramp(slope, _) => tile(joint.shifted(nth, rise: nth * slope.sign), slope.sign, index)
    // With spans of up to 4, an arc's squares make a staircase: ahead, across, ahead and so on.
    :bend(side, _) => tile(joint.shifted((nth + 1) / 2, nth / 2 * side.sign), 0, index)
  }
}

fn tile(entry: Pose, rise: Int, piece: Size) -> Tile {
  Tile {
    square: Square { x: entry.x, y: entry.y },
    low: min(entry.level, entry.level + rise),
    high: max(entry.level, entry.level + rise),
    piece,
  }
}

pub fn has_headroom(a: Tile, b: Tile) -> Bool {
  max(a.low - b.high, b.low - a.high) * level_meters >= headroom_meters
}

// Two different tiles are in one square, and neither is 6 m above the other. A level is 3 m.
pub spec fn collide(tiles: [Tile], i: Int, j: Int) -> Bool {
  0 <= i < tiles.size
    and 0 <= j < tiles.size
    and i != j
    and tiles[i].square == tiles[j].square
    and 3 * tiles[i].low < 3 * tiles[j].high + 6
    and 3 * tiles[j].low < 3 * tiles[i].high + 6
}

// Returns the crossing at each tile.
pub fn find(tiles: [Tile]) -> List<Crossing> {
  claim result.size == tiles.size
  claim every i in 0..tiles.size {
    (result[i] == :clash) == any j in 0..tiles.size { collide(tiles, i, j) }
  }

  visits = visits_by_square(tiles)
  var crossings = List<Crossing>()
  for index, own in tiles {
    invariant crossings.size == index

    here = visits.get(own.square) else panic("every tile's square is listed")
    crossings.push(crossing_at(tiles, index, here))
  }

  crossings
}

spec fn lists_visits(visits: [Size], tiles: [Tile], square: Square) -> Bool {
  (every j in visits { j < tiles.size and tiles[j].square == square })
    and every j in 0..tiles.size {
      if tiles[j].square == square { visits.has(j) }
    }
}

fn visits_by_square(tiles: [Tile]) -> Map<Square, List<Size>> {
  claim every square, visits in result { lists_visits(visits, tiles, square) }

  var by_square = Map<Square, List<Size>>()
  for index, own in tiles {
    invariant every i in 0..index { by_square.has(tiles[i].square) }
    invariant every square, visits in by_square { lists_visits(visits, tiles[..index], square) }

    by_square.get_or_insert(own.square, []).push(index)
  }

  by_square
}

fn crossing_at(tiles: [Tile], index: Size, visits: [Size]) -> Crossing {
  proved require index < tiles.size and lists_visits(visits, tiles, tiles[index].square)
  claim (result == :clash) == any j in 0..tiles.size { collide(tiles, index, j) }

  if visits.any(other => other != index and not has_headroom(tiles[index], tiles[other])) {
    return :clash
  }

  if visits.size > 1 { :bridge } else { :alone }
}
