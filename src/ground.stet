// Where the road is on the ground, for claims to compare the tiles with. None of this is built.
import ./crossing { Square }
import ./piece { Piece }
import ./pose { Place, road_end }

// The road's lowest and highest points in a square, in meters.
pub spec data Heights { low: Int, high: Int }

// Says how high a piece that begins at `from` is in a square, or none if its center line misses
// that square. This is plain geometry in meters, and knows nothing of tiles or staircases.
pub spec fn heights_from(from: Place, piece: Piece, square: Square) -> Heights? {
  // The square's middle is so far ahead of `from`, and so far to its left. Its edges are 20 m away.
  (east, north) = (40 * square.x + 20 - from.east, 40 * square.y - from.north)
  (ahead, left) = match from.heading {
    :east => (east, north)
    :north => (north, -east)
    :west => (-east, -north)
    :south => (-north, east)
  }

  is_crossed = match piece {
    :straight(length) | :ramp(_, length) => -20 < left < 20 and 0 < ahead < 40 * length
    :bend(:left, curve) => is_on_arc(ahead, curve.radius_meters() - left, curve.radius_meters())
    :bend(:right, curve) => is_on_arc(ahead, curve.radius_meters() + left, curve.radius_meters())
  }

  if not is_crossed { return none }
  (near, far) = (3 * (ahead - 20) / 40, 3 * (ahead + 20) / 40)
  match piece {
    :ramp(:up, _) => Heights { low: from.up + near, high: from.up + far }
    :ramp(:down, _) => Heights { low: from.up - far, high: from.up - near }
    else => Heights { low: from.up, high: from.up }
  }
}

// A square's middle is (x, y) from the center of a quarter circle. The arc passes through the
// square if that's in the arc's quarter, with its nearest corner inside the circle and its farthest
// outside.
pub spec fn is_on_arc(x: Int, y: Int, radius: Int) -> Bool {
  x > 0
    and y > 0
    and (x - 20) * (x - 20) + (y - 20) * (y - 20) < radius * radius
    and (x + 20) * (x + 20) + (y + 20) * (y + 20) > radius * radius
}

// The same for the piece at position `at` of a track.
pub spec fn heights_in(pieces: [Piece], at: Int, square: Square) -> Heights? {
  if 0 <= at < pieces.size {
    heights_from(road_end(pieces[..at]), pieces[at], square)
  } else {
    none
  }
}

// Two pieces pass through this square, and neither is 6 m above the other there.
pub spec fn is_too_low(pieces: [Piece], square: Square) -> Bool {
  any i in 0..pieces.size {
    any j in 0..pieces.size { lack_headroom(pieces, i, j, square) }
  }
}

pub spec fn lack_headroom(pieces: [Piece], i: Int, j: Int, square: Square) -> Bool {
  i != j
    and heights_in(pieces, i, square) is some(a)
    and heights_in(pieces, j, square) is some(b)
    and a.low < b.high + 6
    and b.low < a.high + 6
}
