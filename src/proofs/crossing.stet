part of crossing

// A piece's tiles are numbered by how many squares they are from its first.
spec fn squares_between(joint: Pose, square: Square) -> Int {
  (square.x - joint.x).abs() + (square.y - joint.y).abs()
}

proof fn arc_is_staircase(ahead: Int, across: Int, curve: Curve) {
  claim ground.is_on_arc(
    40 * ahead + 20,
    curve.radius_meters() - 40 * across,
    curve.radius_meters(),
  ) == (0 <= across <= ahead <= across + 1 and ahead < curve.span)
}

proof fn shape_of(joint: Pose, part: Piece, square: Square) {
  spec (x, y) = (square.x - joint.x, square.y - joint.y)
  spec (ahead, left) =
    (x * joint.heading.x + y * joint.heading.y, y * joint.heading.x - x * joint.heading.y)
  claim (heights_from(joint.place(), part, square) is not none) == match part {
    :straight(length) | :ramp(_, length) => left == 0 and 0 <= ahead < length
    :bend(side, curve) =>
      0 <= left * side.sign <= ahead <= left * side.sign + 1 and ahead < curve.span
  }

  if part is :bend(side, curve) { arc_is_staircase(ahead, left * side.sign, curve) }
}

// Tiles collide in just the squares where the road on the ground has too little headroom.
pub proof fn collisions_are_real(laid: [Tile], pieces: [Piece], square: Square) {
  require follow_road(laid, pieces)
  claim ground.is_too_low(pieces, square) == any i in 0..laid.size {
    laid[i].square == square and any j in 0..laid.size { collide(laid, i, j) }
  }
}
