import math { pi }
import ./piece
import ./physics
import ./samples { Sketch, Track, built, left }

fn shown_speeds(pieces: [Piece], is_closed: Bool = true) -> List<Int> {
  estimate(:touring, steps(pieces), is_closed).map(km_per_hour)
}

test "a circle is driven at its limit" {
  // √(13 m/s² × 20 m) is 16.1 m/s, and the lap is 125.7 m.
  road = steps([left, left, left, left])
  expect shown_speeds([left, left, left, left]) == List.filled(12, 58)
  expect lap_seconds(road, estimate(:touring, road, true)).to_fixed(1) == "7.8"
}

test "the car brakes before the start line for a bend just after it" {
  speeds = shown_speeds([left, left, :straight(10), left, left, :straight(10)])
  expect speeds[0] == 58
  expect speeds.last_items(3) == [109, 95, 78]
}

test "on an open track the car starts from rest and stops at the end" {
  expect shown_speeds([:straight(1)], is_closed: false) == [0, 39, 55, 53, 0]
}

test "the car brakes from a lower speed downhill than uphill" {
  downhill = shown_speeds([:straight(20), :ramp(:down, 2), left])
  uphill = shown_speeds([:straight(20), :ramp(:up, 2), left])
  expect downhill[80] < uphill[80]
}

test "a piece's steps add up to its length" (part: Piece) {
  road = steps([part])
  (length, rise) = match part {
    :straight(squares) => (F64(squares * 4000), 0)
    :ramp(slope, squares) => (F64(squares) * F64(4000).hypot(300.0), squares * 300 * slope.sign)
    :bend(_, curve) => (F64(curve.span * 4000 - 2000) * pi / 2.0, 0)
  }

  expect length * 0.999 <= F64(road.sum(step => step.length())) <= length
  expect road.sum(step => step.rise()) == rise
}

// Starts at top speed everywhere, and keeps lowering any speed that breaks a rule.
fn fastest_lap(car: Car, road: [Step], is_closed: Bool) -> List<Int> {
  var squared = List.filled(road.size, car.top_speed * car.top_speed)
  if not is_closed and road.size > 0 {
    squared[0] = 0
    squared.push(0)
  }

  loop {
    before = copy squared
    for i, step in road {
      j = (i + 1) % squared.size
      squared[i] = min(min(squared[i], car.limit(step)), squared[j] + car.braking(step))
      squared[j] = min(min(squared[j], car.limit(step)), car.accelerated(step, squared[i]))
    }

    if squared == before { return squared }
  }
}

test "the estimate is the fastest lap there is" (sketch: Sketch, car: Car, is_closed: Bool) {
  road = steps(built(sketch))
  expect estimate(car, road, is_closed) == fastest_lap(car, road, is_closed)
}

test "moving the start line changes no speed" (before: Sketch, after: Sketch, car: Car) {
  (first, second) = (steps(built(before)), steps(built(after)))
  lap = estimate(car, first + second, true)
  expect estimate(car, second + first, true) == lap[first.size..] + lap[..first.size]
}

// The estimate rounds lengths down by under 0.1%, which takes half as much off a speed.
test "the speeds and the time are the model's" (track: Track, car: Car, is_closed: Bool) {
  road = physics.stretches(track)
  expected = physics.lap(car, road, is_closed)
  squared = estimate(car, steps(track), is_closed)
  expect squared.size == expected.size

  for at, speed in expected {
    expect 0.9995 * speed <= F64(squared[at]).sqrt() / 100.0 <= speed + 1e-9
  }

  var seconds = 0.0
  for at, stretch in road {
    seconds += 2.0 * stretch.meters / (expected[at] + expected[(at + 1) % expected.size])
  }

  expect (lap_seconds(steps(track), squared) - seconds).abs() <= 0.001 * seconds
}

test "each car takes each bend at its limit, which for the kart may be its top speed" {
  (car, limits) = each(
    (Car.touring, [58, 100, 129, 153]),
    (Car.formula, [82, 142, 183, 217]),
    (Car.kart, [60, 104, 126, 126]),
  )
  for curve in piece.Curve.all {
    circle = steps(List.filled(4, Piece.bend(each(piece.Side.all), curve)))
    expect estimate(car, circle, true).all(squared => km_per_hour(squared) == limits[Int(curve)])
  }
}

test "a long run, even downhill, comes up to top speed and goes no faster" {
  (car, top) = each((Car.touring, 252), (Car.formula, 324), (Car.kart, 126))
  run = List.filled(4, each(Piece.straight(50), Piece.ramp(:down, 50), Piece.ramp(:up, 50)))
  fastest = estimate(car, steps(run), false).map(km_per_hour).max() else 0

  // The pull fades, so the last of the speed never comes.
  expect fastest == top - 1
}
