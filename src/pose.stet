// Where a run of pieces leads, and whether that's back to the start.
import ./piece { Piece, Side, level_meters, square_meters }

pub table Heading | x: Int | y: Int | left: Heading | right: Heading {
  east            | 1      | 0      | :north        | :south
  north           | 0      | 1      | :west         | :east
  west            | -1     | 0      | :south        | :north
  south           | 0      | -1     | :east         | :west
}

pub fn Heading.turned(self, side: Side) -> Heading {
  match side {
    :left => @left
    :right => @right
  }
}

// A joint between two pieces. (x, y) is the square that the car is about to enter, so the joint
// itself is half a square behind that square's middle.
pub data Pose { x: Int, y: Int, level: Int, heading: Heading }

pub const start = Pose { x: 0, y: 0, level: 0, heading: :east }

// Moves without turning. `across` counts squares to the left.
pub fn Pose.shifted(self, ahead: Int, across: Int = 0, rise: Int = 0) -> Pose {
  Pose {
    x: @x + ahead * @heading.x + across * @heading.left.x,
    y: @y + ahead * @heading.y + across * @heading.left.y,
    level: @level + rise,
    heading: @heading,
  }
}

// Returns the far end of a piece that's laid here.
pub fn Pose.after(self, piece: Piece) -> Pose {
  match piece {
    :straight(length) => @shifted(length)
    :ramp(slope, length) => @shifted(length, rise: length * slope.sign)
    :bend(side, curve) => Pose {
      ..@shifted(curve.span - 1, curve.span * side.sign),
      heading: @heading.turned(side),
    }
  }
}

pub fn Pose.after_all(self, pieces: [Piece]) -> Pose {
  claim result.level == @level + pieces.sum(levels_gained)
  claim (Int(result.heading) - Int(@heading) - pieces.sum(left_turns)) % 4 == 0
  claim if self == start { result.place() == road_end(pieces) }

  var end = self
  for at, piece in pieces {
    invariant if self == start { end.place() == road_end(pieces[..at]) }

    end = end.after(piece)
  }

  end
}

pub fn is_closed(pieces: [Piece]) -> Bool {
  spec end = start.after_all(pieces)
  claim result
    == (pieces.size > 0 and end.x == 0 and end.y == 0 and end.level == 0 and end.heading == :east)

  // That's when the road really ends on the start line.
  claim result == (pieces.size > 0 and road_end(pieces) == road_end([]))

  // The car never meets a step or a kink at the start line.
  claim if result {
    pieces.sum(levels_gained) == 0 and pieces.sum(left_turns) % 4 == 0
  }

  not pieces.is_empty() and start.after_all(pieces) == start
}

spec fn levels_gained(piece: Piece) -> Int {
  match piece {
    :ramp(:up, length) => length
    :ramp(:down, length) => -length
    else => 0
  }
}

spec fn left_turns(piece: Piece) -> Int {
  match piece {
    :bend(:left, _) => 1
    :bend(:right, _) => -1
    else => 0
  }
}

// A place on the center line, in meters from the middle of the start line.
pub spec data Place { east: Int, north: Int, up: Int, heading: Heading }

// Where a car ends up if it drives along the pieces, by their sizes in meters and with no grid.
pub spec fn road_end(pieces: [Piece]) -> Place {
  last = pieces.last() else return Place { east: 0, north: 0, up: 0, heading: :east }
  from = road_end(pieces[..pieces.size - 1])
  match last {
    :straight(length) | :ramp(_, length) => Place {
      east: from.east + 40 * length * from.heading.x,
      north: from.north + 40 * length * from.heading.y,
      up: from.up + 3 * levels_gained(last),
      heading: from.heading,
    }
    // A quarter circle goes one radius along the old heading, and one along the new.
    :bend(side, curve) => {
      heading = from.heading.turned(side)
      Place {
        east: from.east + curve.radius_meters() * (from.heading.x + heading.x),
        north: from.north + curve.radius_meters() * (from.heading.y + heading.y),
        up: from.up,
        heading,
      }
    }
  }
}

// Mirrored pieces end at the mirror image of where they did, and at the same height.
pub proof fn mirroring_reflects(pieces: [Piece]) {
  spec (end, image) = (road_end(pieces), road_end(pieces.map(piece => piece.mirrored())))
  claim image.east == end.east and image.north == -end.north and image.up == end.up
  claim image.heading.x == end.heading.x and image.heading.y == -end.heading.y

  if pieces.size > 0 { mirroring_reflects(pieces[..pieces.size - 1]) }
}

// The start line is 20 m west of the first square's middle, and a joint is 20 m behind its own.
pub spec fn Pose.place(self) -> Place {
  Place {
    east: 40 * @x + 20 - 20 * @heading.x,
    north: 40 * @y - 20 * @heading.y,
    up: 3 * @level,
    heading: @heading,
  }
}

// How far the road's end is from the start line, in meters, and which way it faces.
pub data Gap { east: Int, north: Int, up: Int, heading: Heading }

pub fn gap(pieces: [Piece]) -> Gap {
  spec place = road_end(pieces)
  claim result.east == place.east and result.north == place.north
  claim result.up == place.up and result.heading == place.heading

  end = start.after_all(pieces)
  half_square = square_meters / 2
  Gap {
    east: end.x * square_meters - (end.heading.x - start.heading.x) * half_square,
    north: end.y * square_meters - (end.heading.y - start.heading.y) * half_square,
    up: end.level * level_meters,
    heading: end.heading,
  }
}

table turn_to_start(heading: Heading) -> Str? {
  :east  => none
  :north => "90° right"
  :west  => "180° round"
  :south => "90° left"
}

// Says how to get from the road's end to the start, as in "80 m west, 3 m down, 90° left".
pub fn Gap.text(self) -> Text {
  claim result.is_empty() == (@east == 0 and @north == 0 and @up == 0 and @heading == :east)

  var parts = List<Text>()
  for (meters, if_over, if_under) in [
    (@east, "west", "east"),
    (@north, "south", "north"),
    (@up, "down", "up"),
  ] {
    if meters != 0 {
      parts.push("{meters.abs()} m {if meters > 0 { if_over } else { if_under }}")
    }
  }

  if turn_to_start(@heading) is some(turn) { parts.push(turn) }
  parts.join(", ")
}
