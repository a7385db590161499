import math { pi }
import ./physics
import ./piece
import ./samples { Sketch, Track, built, left }

fn shown_speeds(pieces: [Piece], is_closed: Bool = true) -> List<Int> {
  estimate(:touring, steps(pieces), is_closed, :standing).map(km_per_hour)
}

test "a circle is driven at its limit" {
  // √(13 m/s² × 20 m) is 16.1 m/s, and the lap is 125.7 m.
  road = steps([left, left, left, left])
  expect shown_speeds([left, left, left, left]) == List.filled(12, 58)
  expect lap_seconds(road, estimate(:touring, road, true, :standing)).to_fixed(1) == "7.8"
}

test "the car brakes before the start line for a bend just after it" {
  speeds = shown_speeds([left, left, :straight(10), left, left, :straight(10)])
  expect speeds[0] == 58
  expect speeds.last_items(3) == [109, 95, 78]
}

test "on an open track the car starts from rest and stops at the end" {
  expect shown_speeds([:straight(1)], is_closed: false) == [0, 39, 55, 53, 0]
}

fn rolling_speeds(car: Car, pieces: [Piece]) -> List<Int> {
  estimate(car, steps(pieces), false, :rolling).map(km_per_hour)
}

test "a rolling start is at racing pace, whatever the road ends with" {
  (car, pace) = each((Car.touring, 180), (Car.formula, 234), (Car.kart, 117))
  speeds = rolling_speeds(car, [:straight(10), each(left, Piece.straight(1))])
  expect speeds[0] == pace and speeds.last() == 0
}

test "a rolling start is slower if the car couldn't otherwise take a bend, or stop" {
  // Braking at 11 m/s² for 40 m gets from 33.8 m/s to 16.1, and for 80 m from 42.0 m/s to rest.
  expect rolling_speeds(:touring, [left, :straight(10)])[0] == 58
  expect rolling_speeds(:touring, [:straight(1), left, :straight(10)])[0] == 121
  expect rolling_speeds(:touring, [:straight(2)])[0] == 151
}

test "the car brakes from a lower speed downhill than uphill" {
  downhill = shown_speeds([:straight(20), :ramp(:down, 2), left])
  uphill = shown_speeds([:straight(20), :ramp(:up, 2), left])
  expect downhill[80] < uphill[80]
}

test "a piece's steps add up to its length" (part: Piece) {
  road = steps([part])
  (length, rise) = match part {
    :straight(squares) => (F64(squares * 4000), 0)
    :ramp(slope, squares) => (F64(squares) * F64(4000).hypot(300.0), squares * 300 * slope.sign)
    :bend(_, curve) => (F64(curve.span * 4000 - 2000) * pi / 2.0, 0)
  }

  expect length * 0.999 <= F64(road.sum(step => step.length())) <= length
  expect road.sum(step => step.rise()) == rise
}

// Starts at top speed everywhere, and keeps lowering any speed that breaks a rule.
fn fastest_lap(car: Car, road: [Step], is_closed: Bool, start: Start) -> List<Int> {
  var squared = List.filled(road.size, car.top_speed * car.top_speed)
  if not is_closed and road.size > 0 {
    squared[0] = if start == :standing { 0 } else { car.racing_pace.pow(2) }
    squared.push(0)
  }

  loop {
    before = copy squared
    for i, step in road {
      j = (i + 1) % squared.size
      squared[i] = min(min(squared[i], car.limit(step)), squared[j] + car.braking(step))
      squared[j] = min(min(squared[j], car.limit(step)), car.accelerated(step, squared[i]))
    }

    if squared == before { return squared }
  }
}

test "the estimate is the fastest lap there is" (
  sketch: Sketch,
  car: Car,
  is_closed: Bool,
  start: Start,
) {
  road = steps(built(sketch))
  expect estimate(car, road, is_closed, start) == fastest_lap(car, road, is_closed, start)
}

test "moving the start line changes no speed" (before: Sketch, after: Sketch, car: Car) {
  (first, second) = (steps(built(before)), steps(built(after)))
  lap = estimate(car, first + second, true, :standing)
  expect estimate(car, second + first, true, :standing) == lap[first.size..] + lap[..first.size]
}

// The estimate rounds lengths down by under 0.1%, which takes half as much off a speed.
test "the speeds and the time are the model's" (
  track: Track,
  car: Car,
  is_closed: Bool,
  start: Start,
) {
  road = physics.stretches(track)
  expected = physics.lap(car, road, is_closed, start)
  squared = estimate(car, steps(track), is_closed, start)
  expect squared.size == expected.size

  for at, speed in expected {
    expect 0.9995 * speed <= F64(squared[at]).sqrt() / 100.0 <= speed + 1e-9
  }

  var seconds = 0.0
  for at, stretch in road {
    seconds += 2.0 * stretch.meters / (expected[at] + expected[(at + 1) % expected.size])
  }

  expect (lap_seconds(steps(track), squared) - seconds).abs() <= 0.001 * seconds
}

test "each car takes each bend at its limit, which for the kart may be its top speed" {
  (car, limits) = each(
    (Car.touring, [58, 100, 129, 153]),
    (Car.formula, [82, 142, 183, 217]),
    (Car.kart, [60, 104, 126, 126]),
  )
  for curve in piece.Curve.all {
    circle = steps(List.filled(4, Piece.bend(each(piece.Side.all), curve)))
    expect estimate(car, circle, true, :standing)
      .all(squared => km_per_hour(squared) == limits[Int(curve)])
  }
}

test "a long run, even downhill, comes up to top speed and goes no faster" {
  (car, top) = each((Car.touring, 252), (Car.formula, 324), (Car.kart, 126))
  run = List.filled(4, each(Piece.straight(50), Piece.ramp(:down, 50), Piece.ramp(:up, 50)))
  fastest = estimate(car, steps(run), false, each(Start.all)).map(km_per_hour).max() else 0

  // The pull fades, so the last of the speed never comes.
  expect fastest == top - 1
}
