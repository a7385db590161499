part of run_search

// To show that the search finds a run, the proof follows one: it has the bends that `all_round`
// gives, ramps only at the last moment, and has no leg that's longer than a piece can be.

spec fn is_near(from: Pose) -> Bool {
  from.x.abs() <= 26 and from.y.abs() <= 26 and from.level.abs() <= 33
}

// Bends that face each of the four ways in turn, and end up heading east.
spec fn all_round(heading: Heading) -> [Piece] {
  (left, right) = (Piece.bend(:left, :tight), Piece.bend(:right, :tight))
  match heading {
    :east => [left, left, left, left]
    :north => [left, left, left]
    :west => [right, left, left, left]
    :south => [right, right, right]
  }
}

spec fn are_bends(run: [Piece]) -> Bool {
  every piece in run { piece is :bend(_, _) }
}

spec fn faces_every_way(headings: [Heading]) -> Bool {
  headings.has(:east) and headings.has(:north) and headings.has(:west) and headings.has(:south)
}

// There are `count` legs, and one piece would do for each.
spec fn are_single(legs: [Int], count: Int) -> Bool {
  legs.size == count and every length in legs { 0 <= length <= 50 }
}

// The legs on one axis are long enough to go `distance`, and `extra` further and back.
spec fn spans(legs: [Int], signs: [Int], distance: Int, extra: Int) -> Bool {
  legs.size == signs.size
    and legs.sum() == distance.abs() + 2 * extra
    and every at in 0..legs.size {
      0 <= legs[at] <= distance.abs() + extra and (signs[at] != 0 or legs[at] == 0)
    }
}

proof fn sums_add(both: [Int], a: [Int], b: [Int]) {
  require both.size == a.size == b.size and every at in 0..both.size { both[at] == a[at] + b[at] }
  claim both.sum() == a.sum() + b.sum()
}
