// Tracks and designs for tests.
import json
import ./design { Design }
import ./outline { Outline }
import ./piece { Curve, Length, Piece, Side, Slope }

pub const left = Piece.bend(:left, :tight)
pub const right = Piece.bend(:right, :tight)
pub const medium_left = Piece.bend(:left, :medium)

pub fn design_of(pieces: [Piece]) -> Design { Design { outline: Outline.of(pieces) } }

const ridge: [u8] = embed "../samples/ridge.json"

pub fn sample() -> Design { json.decode_saved<Design>(ridge) }

// Two equal straights, with two bends at each end.
pub fn oval(length: Length, curve: Curve) -> List<Piece> {
  half: List<Piece> = [:straight(length), :bend(:left, curve), :bend(:left, curve)]
  half + half
}

// Generated pieces are kept short, so that the road often comes back to where it has been.
pub type ShortLength = Int where 1 <= it <= 4
pub type ShortPiece = straight(ShortLength) | bend(Side, Curve) | ramp(Slope, ShortLength)
pub type Sketch = List<ShortPiece> where it.size <= 24

pub fn built(sketch: [ShortPiece]) -> List<Piece> {
  sketch.map(short => match short {
    :straight(length) => Piece.straight(length)
    :bend(side, curve) => Piece.bend(side, curve)
    :ramp(slope, length) => Piece.ramp(slope, length)
  })
}

// Pieces of any size, so that a straight can be long enough for top speed.
pub type Track = List<Piece> where it.size <= 10

// A circuit whose first passing place is on the start line.
pub const pass_at_start: List<Piece> = [
  :straight(4),
  left,
  left,
  :straight(17),
  left,
  left,
  :straight(13),
]

// Its first two passing places are where the road crosses itself.
pub fn crossover(has_bridge: Bool) -> List<Piece> {
  up: Piece = if has_bridge { :ramp(:up, 5) } else { :straight(5) }
  down: Piece = if has_bridge { :ramp(:down, 5) } else { :straight(5) }
  [
    :bend(:left, :fast),
    medium_left,
    :straight(12),
    left,
    up,
    :bend(:left, :sweeping),
    left,
    :straight(11),
    medium_left,
    :straight(11),
    medium_left,
    down,
    medium_left,
    :straight(20),
  ]
}

// Long runs into tight bends make passing places. Going round again crowds the marks together.
pub data Corner { run: Length, side: Side, slope: Slope? }
pub type Corners = List<Corner> where 1 <= it.size <= 8
pub type Repeats = Int where 1 <= it <= 16
pub data Tangle { corners: Corners, repeats: Repeats }

pub fn Tangle.pieces(self) -> List<Piece> {
  once = @corners.flat_map(corner => [
    if corner.slope is some(slope) {
      Piece.ramp(slope, corner.run)
    } else {
      Piece.straight(corner.run)
    },
    Piece.bend(corner.side, :tight),
  ])
  List.filled(@repeats, once).flatten()
}

// Laps of one circuit, with an X on the start and on every passing place.
pub fn laps(count: Size) -> List<Piece> { List.filled(count, pass_at_start).flatten() }
