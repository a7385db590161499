// Tracks for tests.
import ./piece { Curve, Piece, Side, Slope }

pub const left = Piece.bend(:left, :tight)
pub const right = Piece.bend(:right, :tight)

// Generated pieces are kept short, so that the road often comes back to where it has been.
pub type ShortLength = Int where 1 <= it <= 4
pub type ShortPiece = straight(ShortLength) | bend(Side, Curve) | ramp(Slope, ShortLength)
pub type Sketch = List<ShortPiece> where it.size <= 24

pub fn built(sketch: [ShortPiece]) -> List<Piece> {
  sketch.map(short => match short {
    :straight(length) => Piece.straight(length)
    :bend(side, curve) => Piece.bend(side, curve)
    :ramp(slope, length) => Piece.ramp(slope, length)
  })
}

// Pieces of any size, so that a straight can be long enough for top speed.
pub type Track = List<Piece> where it.size <= 10
