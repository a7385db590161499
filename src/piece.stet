// The pieces that a track is built from.

// The grid has squares on the ground, and levels above and below it.
pub const square_meters = 40
pub const level_meters = 3

// The length of a straight or a ramp, in squares. A longer one is made of several pieces.
pub const max_length = 50
pub type Length = Int where 1 <= it <= max_length

pub table Side | sign: Int | opposite: Side {
  left         | 1         | :right
  right        | -1        | :left
}

pub table Slope | sign: Int {
  up            | 1
  down          | -1
}

// A bend is a quarter circle in a block of the grid that has `span` squares on each side.
pub table Curve | span: Int {
  tight         | 1
  medium        | 2
  fast          | 3
  sweeping      | 4
}

// A ramp rises or falls one level in each square.
pub type Piece = straight(Length) | bend(Side, Curve) | ramp(Slope, Length)

// A bend starts and ends in the middle of a square's edge, which takes half a square off its span.
pub fn Curve.radius_meters(self) -> Int { @span * square_meters - square_meters / 2 }

pub fn Piece.label(self) -> Text {
  match self {
    :straight(length) => "straight {length * square_meters} m"
    :bend(side, curve) => "{curve.name} {side.name}"
    :ramp(slope, length) => "ramp {slope.name} {length * level_meters} m"
  }
}

// The label of a straight or a ramp with its new length too, as in "ramp up 12→15 m".
pub fn Piece.new_length_label(self, to: Length) -> Text {
  match self {
    :straight(from) => "straight {from * square_meters}→{to * square_meters} m"
    :ramp(slope, from) => "ramp {slope.name} {from * level_meters}→{to * level_meters} m"
    :bend(_, _) => panic("a bend has no length")
  }
}

// A bend has none.
pub fn Piece.length(self) -> Length? {
  match self {
    :straight(length) | :ramp(_, length) => length
    :bend(_, _) => none
  }
}

// A ramp keeps its slope, and a bend stays as it is.
pub fn Piece.with_length(self, length: Length) -> Piece {
  match self {
    :straight(_) => :straight(length)
    :ramp(slope, _) => :ramp(slope, length)
    :bend(_, _) => self
  }
}

pub fn Piece.mirrored(self) -> Piece {
  claim result == match self {
    :bend(:left, curve) => Piece.bend(:right, curve)
    :bend(:right, curve) => Piece.bend(:left, curve)
    else => self
  }

  if self is :bend(side, curve) { :bend(side.opposite, curve) } else { self }
}

// Makes it longer or wider by so many sizes. Returns none if there's no such piece.
pub fn Piece.resized(self, change: Int) -> Piece? {
  match self {
    :straight(length) => Piece.straight(try Length.of(length + change))
    :bend(side, curve) => Piece.bend(side, try Curve.all.get(Int(curve) + change))
    :ramp(slope, length) => Piece.ramp(slope, try Length.of(length + change))
  }
}
