import math { pi }
import ./piece
import ./pose { start }
import ./samples { Sketch, built, left, medium_left, right }

fn squares_with(pieces: [Piece], wanted: Crossing) -> List<(Int, Int)> {
  laid = tiles(start, pieces)
  var squares = List<(Int, Int)>()
  for index, found in find(laid) {
    if found == wanted {
      squares.push_unique((laid[index].square.x, laid[index].square.y))
    }
  }

  squares
}

// Crosses its first straight at (2, 0), after `middle`, which is two squares long.
fn loop_over(middle: [Piece]) -> List<Piece> {
  [[:straight(5), left, :straight(1), left], copy middle, [left, :straight(3)]].flat_map(run => run)
}

test "a crossing needs 6 m" {
  slope = each(piece.Slope.all)
  expect squares_with(loop_over([:straight(2)]), :clash) == [(2, 0)]
  expect squares_with(loop_over([:ramp(slope, 1), :straight(1)]), :clash) == [(2, 0)]
  expect squares_with(loop_over([:ramp(slope, 2)]), :clash).is_empty()
  expect squares_with(loop_over([:ramp(slope, 2)]), :bridge) == [(2, 0)]
}

test "a ramp that comes down over the road is too low" {
  pieces: List<Piece> = [:straight(3), left, left, :ramp(:up, 2), left, :ramp(:down, 1)]
  expect squares_with(pieces, :clash) == [(0, 0)]
}

test "a circuit doesn't cross itself at the start line, but a second lap does" {
  expect squares_with([left, left, left, left], :clash).is_empty()
  expect squares_with([left, left, left, left, left], :clash) == [(0, 0)]
}

// A point on the center line, in meters.
data Spot { x: F64, y: F64, height: F64, along: F64, piece: Size }

// Drives along the pieces like a turtle, with no grid.
fn drive(pieces: [Piece]) -> List<Spot> {
  var spots = List<Spot>(), x = -20.0, y = 0.0, height = 0.0, along = 0.0, angle = 0.0
  for index, part in pieces {
    (meters, turn, rise) = match part {
      :straight(length) => (F64(length * 40), 0.0, 0.0)
      :ramp(slope, length) => (F64(length * 40), 0.0, F64(3 * length * slope.sign))
      :bend(side, curve) => (F64(curve.span * 40 - 20) * pi / 2.0, F64(side.sign) * pi / 2.0, 0.0)
    }

    count = (meters / 4.0).ceil().to_int() else panic("it's finite")
    share = 0.5 / F64(count)
    for half in 0..2 * count {
      x += meters * share * (angle + turn * share / 2.0).cos()
      y += meters * share * (angle + turn * share / 2.0).sin()
      angle += turn * share
      height += rise * share
      along += meters * share
      if half % 2 == 0 { spots.push(Spot { x, y, height, along, piece: index }) }
    }
  }

  spots
}

fn square_of(spot: Spot) -> Square {
  Square {
    x: (spot.x / 40.0).round().to_int() else panic("it's finite"),
    y: (spot.y / 40.0).round().to_int() else panic("it's finite"),
  }
}

test "the tiles are the squares that a car drives through, at its height" (sketch: Sketch) {
  pieces = built(sketch)
  laid = tiles(start, pieces)
  spots = drive(pieces)
  var driven = spots.map(spot => (spot.piece, square_of(spot)))
  driven.dedup()
  expect laid.map(own => (own.piece, own.square)) == driven
  for spot in spots {
    own = laid.first_where(it => it.piece == spot.piece and it.square == square_of(spot))
      else panic("it's in the list")
    expect F64(own.low * 3) - 0.01 < spot.height < F64(own.high * 3) + 0.01
  }
}

fn expect_overlaps_marked(pieces: [Piece]) {
  spots = drive(pieces)
  clashes = squares_with(pieces, :clash)
  end = start.after_all(pieces)
  for index, a in spots {
    is_near_end = spots[spots.size - 1].along - a.along < 12.0
    for b in spots[..index] {
      // Points that face each other across the start line are neighbors on the road.
      if a.along - b.along < 20.0 or b.along < 12.0 { continue }

      // The road is cut off square, so its last few meters don't reach into the square ahead.
      if is_near_end and square_of(b) == (Square { x: end.x, y: end.y }) { continue }
      if (a.x - b.x).hypot(a.y - b.y) < 12.0 and (a.height - b.height).abs() < 5.99 {
        here = square_of(a)
        expect clashes.any(((x, y)) => (x - here.x).abs() <= 1 and (y - here.y).abs() <= 1)
      }
    }
  }
}

test "wherever a road 12 m wide overlaps itself too low, there's a clash" (sketch: Sketch) {
  expect_overlaps_marked(built(sketch))
}

test "a road that ends 6 m above a rising ramp is only too low once it goes on" {
  out: List<Piece> = [
    :ramp(:up, 3),
    :ramp(:down, 1),
    medium_left,
    :straight(3),
    left,
    :ramp(:up, 1),
  ]
  pieces = out + [left, right, :straight(3), medium_left, :bend(:left, :fast)]
  expect_overlaps_marked(pieces)
  expect squares_with(pieces, :bridge) == [(0, 0)] and squares_with(pieces, :clash).is_empty()
  expect squares_with(pieces + [each(left, :straight(1), :ramp(:up, 1))], :clash) == [(1, 0)]
}

test "any other square that's driven through twice is a bridge" (sketch: Sketch) {
  pieces = built(sketch)
  var passages = drive(pieces).map(spot => (spot.piece, square_of(spot)))
  passages.dedup()
  crossings = find(tiles(start, pieces))
  for at, (_, square) in passages {
    expect (crossings[at] == :alone) == (passages.count(other => other.1 == square) == 1)
  }
}
