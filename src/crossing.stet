// Finds where the road passes over itself, and whether there's room for a car underneath.
import ./piece { Piece, level_meters }
import ./pose { Pose }

pub const headroom_meters = 6

pub data Square { x: Int, y: Int }

// One passage of the road through a square. It fills the levels from `low` to `high`, and belongs
// to the piece at position `piece`.
pub data Tile { square: Square, low: Int, high: Int, piece: Size }

// What else is in a tile's square: nothing, only road with enough headroom, or road without it.
pub type Crossing = alone | bridge | clash

// Returns a tile for each square that the center line passes through, in driving order.
pub fn tiles(from: Pose, pieces: [Piece]) -> List<Tile> {
  var laid = List<Tile>(), joint = from
  for index, piece in pieces {
    match piece {
      :straight(length) => for ahead in 0..length {
        laid.push(tile(joint.shifted(ahead), 0, index))
      }
      :ramp(slope, length) => for ahead in 0..length {
        laid.push(tile(joint.shifted(ahead, rise: ahead * slope.sign), slope.sign, index))
      }
      // With spans of up to 4, an arc's squares make a staircase: ahead, across, ahead and so on.
      :bend(side, curve) => for stair in 0..2 * curve.span - 1 {
        laid.push(tile(joint.shifted((stair + 1) / 2, stair / 2 * side.sign), 0, index))
      }
    }

    joint = joint.after(piece)
  }

  laid
}

fn tile(entry: Pose, rise: Int, piece: Size) -> Tile {
  Tile {
    square: Square { x: entry.x, y: entry.y },
    low: min(entry.level, entry.level + rise),
    high: max(entry.level, entry.level + rise),
    piece,
  }
}

pub fn has_headroom(a: Tile, b: Tile) -> Bool {
  max(a.low - b.high, b.low - a.high) * level_meters >= headroom_meters
}

// Two different tiles are in one square, and neither is 6 m above the other. A level is 3 m.
pub spec fn collide(tiles: [Tile], i: Int, j: Int) -> Bool {
  0 <= i < tiles.size
    and 0 <= j < tiles.size
    and i != j
    and tiles[i].square == tiles[j].square
    and 3 * tiles[i].low < 3 * tiles[j].high + 6
    and 3 * tiles[j].low < 3 * tiles[i].high + 6
}

// Returns the crossing at each tile.
pub fn find(tiles: [Tile]) -> List<Crossing> {
  claim result.size == tiles.size
  claim every i in 0..tiles.size {
    (result[i] == :clash) == any j in 0..tiles.size { collide(tiles, i, j) }
  }

  visits = visits_by_square(tiles)
  var crossings = List<Crossing>()
  for index, own in tiles {
    invariant crossings.size == index

    here = visits.get(own.square) else panic("every tile's square is listed")
    crossings.push(crossing_at(tiles, index, here))
  }

  crossings
}

spec fn lists_visits(visits: [Size], tiles: [Tile], square: Square) -> Bool {
  (every j in visits { j < tiles.size and tiles[j].square == square })
    and every j in 0..tiles.size {
      if tiles[j].square == square { visits.has(j) }
    }
}

fn visits_by_square(tiles: [Tile]) -> Map<Square, List<Size>> {
  claim every square, visits in result { lists_visits(visits, tiles, square) }

  var by_square = Map<Square, List<Size>>()
  for index, own in tiles {
    invariant every i in 0..index { by_square.has(tiles[i].square) }
    invariant every square, visits in by_square { lists_visits(visits, tiles[..index], square) }

    by_square.get_or_insert(own.square, []).push(index)
  }

  by_square
}

fn crossing_at(tiles: [Tile], index: Size, visits: [Size]) -> Crossing {
  proved require index < tiles.size and lists_visits(visits, tiles, tiles[index].square)
  claim (result == :clash) == any j in 0..tiles.size { collide(tiles, index, j) }

  if visits.any(other => other != index and not has_headroom(tiles[index], tiles[other])) {
    return :clash
  }

  if visits.size > 1 { :bridge } else { :alone }
}
