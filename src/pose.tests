import ./piece
import ./samples { left, right }

test "four like bends make a circle" {
  bend = Piece.bend(each(Side.all), each(piece.Curve.all))
  expect is_closed([bend, bend, bend, bend])
  expect not is_closed([bend, bend, bend])
}

test "no pieces make no circuit" { expect not is_closed([]) }

test "a gap in position alone keeps it open" {
  pieces: List<Piece> = [:straight(2), left, left, :straight(1), left, left]
  expect not is_closed(pieces) and gap(pieces).text() == "40 m west"
}

test "a gap in height alone keeps it open" {
  pieces: List<Piece> = [:ramp(:up, 2), left, left, :straight(2), left, left]
  expect not is_closed(pieces) and gap(pieces).text() == "6 m down"
}

test "a gap in heading alone keeps it open" {
  pieces: List<Piece> = [:straight(1), left, right, right, right, :straight(2)]
  expect not is_closed(pieces) and gap(pieces).text() == "180° round"
}

test "reaching the first square from the side keeps it open" {
  pieces: List<Piece> = [:straight(1), right, right, right]
  expect not is_closed(pieces)
  expect gap(pieces).text() == "20 m west, 20 m north, 90° right"
}

test "the gap names each thing that's off" {
  pieces: List<Piece> = [:ramp(:down, 1), :bend(:right, :fast)]
  expect gap(pieces).text() == "140 m west, 100 m north, 3 m up, 90° left"
}
