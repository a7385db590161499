// Estimates a car's speed along the road.
//
// Lengths are in centimeters. Speeds are squared, in (cm/s)², because steady braking takes the same
// amount off that in each centimeter. So the rules are exact in whole numbers, and what holds at
// both ends of a step holds all along it.
//
// There's a speed for each joint, and a step leads from the joint with its number to the next one.
// A circuit's last step leads back to the first joint. An open road has one more, where it ends.
import ./piece { Curve, Piece }

part proofs/speed

// `top_speed` and `racing_pace` are in cm/s. The others are in cm/s²: sideways, slowing, and
// pulling away from rest.
pub table Car | top_speed: Int | racing_pace: Int | grip: Int | brakes: Int | traction: Int {
  touring     | 7000           | 5000             | 1300      | 1100        | 600
  formula     | 9000           | 6500             | 2600      | 3000        | 1200
  kart        | 3500           | 3250             | 1400      | 800         | 500
}

// How the car comes to an open track's start line: at rest, or at its racing pace.
pub type Start = standing | rolling

const gravity = 981

// About 10 m of road. It's number `part` of those in `piece`, which is at `position` in the track.
pub data Step { piece: Piece, position: Size, part: Size }

pub fn step_count(piece: Piece) -> Int {
  match piece {
    :straight(length) | :ramp(_, length) => 4 * length
    :bend(_, curve) => 3 * (2 * curve.span - 1)
  }
}

// Each piece in turn has all of its steps, and there are no others.
pub spec fn cover(steps: [Step], pieces: [Piece]) -> Bool {
  steps.size == pieces.sum(step_count) and every position, piece in pieces {
    every part in 0..step_count(piece) {
      steps.get(pieces[..position].sum(step_count) + part) is some(step)
        and step.piece == piece
        and step.position == position
        and step.part == part
    }
  }
}

pub fn steps(pieces: [Piece]) -> List<Step> {
  claim cover(result, pieces)

  var all = List<Step>()
  for position, piece in pieces {
    spec before = all
    for part in 0..step_count(piece) {
      invariant all.size == before.size + part and before.is_prefix_of(all)

      all.push(Step { piece, position, part })
    }
  }

  all
}

// This is rounded down, so that the car never counts on road that isn't there.
pub fn step_length(piece: Piece) -> Int {
  match piece {
    :straight(_) => 1000
    :ramp(_, _) => 1002
    :bend(_, _) => 1047
  }
}

pub fn Step.length(self) -> Int { step_length(@piece) }

fn Step.rise(self) -> Int {
  if @piece is :ramp(slope, _) { 75 * slope.sign } else { 0 }
}

// A piece's steps climb as far as it does. They're never longer than it, nor 0.1% shorter.
pub proof fn steps_measure_the_piece(step: Step) {
  spec length = step_count(step.piece) * step.length()
  spec rise = step_count(step.piece) * step.rise()
  claim match step.piece {
    :straight(squares) => length == 4000 * squares and rise == 0
    // A square of ramp is √(4000² + 300²) cm long, which is between 4011 and 4012.
    :ramp(slope, squares) => 4012 * squares * 999 <= length * 1000
      and length <= 4011 * squares
      and rise == 300 * squares * slope.sign
    // A quarter circle is π/2 times its radius, which is between 1.5707 and 1.5708.
    :bend(_, curve) => 15_708 * curve.radius_meters() * 999 <= length * 100_000
      and length * 100 <= 15_707 * curve.radius_meters()
      and rise == 0
  }
}

fn Car.grip_limit(self, curve: Curve) -> Int { @grip * curve.radius_meters() * 100 }

fn Car.limit(self, step: Step) -> Int {
  top = @top_speed * @top_speed
  if step.piece is :bend(_, curve) { min(top, @grip_limit(curve)) } else { top }
}

pub fn Car.is_at_grip_limit(self, step: Step, squared: Int) -> Bool {
  step.piece is :bend(_, curve) and squared >= @grip_limit(curve)
}

// The most that the car can take off its squared speed in a step. That's less downhill.
fn Car.braking(self, step: Step) -> Int { 2 * (@brakes * step.length() + gravity * step.rise()) }

// The squared speed after a step at full throttle. The pull fades to nothing at top speed.
fn Car.accelerated(self, step: Step, squared: Int) -> Int {
  require 0 <= squared <= @top_speed * @top_speed
  claim squared <= result <= @top_speed * @top_speed
  claim every exit: Int {
    can_accelerate(self, step, squared, exit) == (exit <= result)
  }

  top = @top_speed * @top_speed
  pull = 2 * (@traction * step.length() - gravity * step.rise())
  squared + pull * (top - squared) / top
}

// The joint after `at`, on a road that has `count` of them.
pub fn next(at: Int, count: Int) -> Int {
  if at + 1 == count { 0 } else { at + 1 }
}

pub fn previous(at: Int, count: Int) -> Int {
  if at == 0 { count - 1 } else { at - 1 }
}

// The tires hold in a bend while v² ≤ a·r. The radii are 20, 60, 100 and 140 m.
pub spec fn holds_the_road(car: Car, step: Step, squared: Int) -> Bool {
  match step.piece {
    :bend(_, :tight) => squared <= car.grip * 2000
    :bend(_, :medium) => squared <= car.grip * 6000
    :bend(_, :fast) => squared <= car.grip * 10_000
    :bend(_, :sweeping) => squared <= car.grip * 14_000
    else => true
  }
}

// The brakes can absorb the energy that the car has to lose, with what it gains from a descent.
pub spec fn can_brake(car: Car, step: Step, entry: Int, exit: Int) -> Bool {
  match step.piece {
    :straight(_) => entry - exit <= 2 * car.brakes * 1000
    :bend(_, _) => entry - exit <= 2 * car.brakes * 1047
    :ramp(:up, _) => entry - exit - 2 * 981 * 75 <= 2 * car.brakes * 1002
    :ramp(:down, _) => entry - exit + 2 * 981 * 75 <= 2 * car.brakes * 1002
  }
}

spec fn joint_count(steps: [Step], is_closed: Bool) -> Int {
  if is_closed or steps.is_empty() { steps.size } else { steps.size + 1 }
}

// Each step is driven safely, and on a circuit the last one leads into the first.
pub spec fn is_drivable(car: Car, steps: [Step], is_closed: Bool, squared: [Int]) -> Bool {
  squared.size == joint_count(steps, is_closed) and every i in 0..steps.size {
    exit = if is_closed and i == steps.size - 1 { squared[0] } else { squared[i + 1] }
    holds_the_road(car, steps[i], squared[i])
      and holds_the_road(car, steps[i], exit)
      and can_brake(car, steps[i], squared[i], exit)
  }
}

// The engine can supply what the car gains. Its pull, less the climb, fades to nothing at top
// speed.
spec fn can_accelerate(car: Car, step: Step, entry: Int, exit: Int) -> Bool {
  top = car.top_speed * car.top_speed
  pull = match step.piece {
    :straight(_) => 2 * car.traction * 1000
    :bend(_, _) => 2 * car.traction * 1047
    :ramp(:up, _) => 2 * car.traction * 1002 - 2 * 981 * 75
    :ramp(:down, _) => 2 * car.traction * 1002 + 2 * 981 * 75
  }

  (exit - entry) * top <= pull * (top - entry)
}

// Racing pace is 180, 234 or 117 km/h, and 1 km/h is 1000/36 cm/s.
spec fn can_start_at(car: Car, start: Start, squared: Int) -> Bool {
  match (start, car) {
    (:standing, _) => squared == 0
    (:rolling, :touring) => 36 * 36 * squared <= 180_000 * 180_000
    (:rolling, :formula) => 36 * 36 * squared <= 234_000 * 234_000
    (:rolling, :kart) => 36 * 36 * squared <= 117_000 * 117_000
  }
}

// The car could really drive these speeds: they ask too much of neither tires, brakes nor engine.
pub spec fn is_possible(
  car: Car,
  steps: [Step],
  is_closed: Bool,
  start: Start,
  squared: [Int],
) -> Bool {
  is_drivable(car, steps, is_closed, squared)
    and (is_closed
      or steps.is_empty()
      or (can_start_at(car, start, squared[0]) and squared[steps.size] == 0))
    and every i in 0..steps.size {
      exit = if is_closed and i == steps.size - 1 { squared[0] } else { squared[i + 1] }
      0 <= squared[i] <= car.top_speed * car.top_speed
        and can_accelerate(car, steps[i], squared[i], exit)
    }
}

// No possible lap is faster than these speeds at any point.
pub spec fn is_unbeaten(
  car: Car,
  steps: [Step],
  is_closed: Bool,
  start: Start,
  squared: [Int],
) -> Bool {
  squared.size == joint_count(steps, is_closed) and every rival: List<Int> {
    if is_possible(car, steps, is_closed, start, rival) {
      every i in 0..squared.size { rival[i] <= squared[i] }
    }
  }
}

// Returns the squared speed at each joint. On an open track, the car stops where the road ends.
// If it couldn't slow in time for that or for a bend from a rolling start, it has already braked
// before the line.
pub fn estimate(car: Car, steps: [Step], is_closed: Bool, start: Start) -> List<Int> {
  // It's the fastest lap that the car could drive.
  claim is_possible(car, steps, is_closed, start, result)
  claim is_unbeaten(car, steps, is_closed, start, result)

  // On a circuit, the car is never slower than in the tightest kind of bend.
  claim if is_closed {
    every squared in result { squared >= car.grip * 2000 }
  }

  var squared = joint_limits(car, steps)
  if steps.is_empty() { return squared }
  if not is_closed {
    approach = if start == :rolling { car.racing_pace } else { 0 }
    squared[0] = min(approach * approach, car.limit(steps[0]))
    squared.push(0)
  }

  prove is_unbeaten(car, steps, is_closed, start, squared)

  // Nothing can lower the speed at a circuit's slowest joint, so one lap each way from there
  // settles all the others, wherever the start line is. An open road is settled from end to end.
  first = if is_closed {
    squared.find_min_by(limit => limit) else panic("there's a step")
  } else {
    0
  }

  limit_by_throttle(car, steps, first, edit squared)
  limit_by_brakes(car, steps, first, edit squared)
  prove is_unbeaten(car, steps, is_closed, start, squared)
  squared
}

// The limits as they'd be on a circuit.
fn joint_limits(car: Car, steps: [Step]) -> List<Int> {
  claim every start: Start { is_unbeaten(car, steps, true, start, result) }
  claim every limit in result { limit >= car.grip * 2000 }

  List.filled_by(steps.size, at => {
    min(car.limit(steps[previous(at, steps.size)]), car.limit(steps[at]))
  })
}

// A pass over the steps counts from a circuit's slowest joint, or from an open road's start line.
spec fn can_settle_from(steps: [Step], first: Size, squared: [Int]) -> Bool {
  first < steps.size
    and if squared.size == steps.size {
      every each in squared { squared[first] <= each }
    } else {
      squared.size == steps.size + 1 and first == 0
    }
}

fn limit_by_throttle(car: Car, steps: [Step], first: Size, edit squared: List<Int>) {
  proved require can_settle_from(steps, first, squared)
  proved require every each in squared { 0 <= each <= car.top_speed * car.top_speed }

  spec floor = if (old squared).size == steps.size { (old squared)[first] } else { 0 }
  claim squared.size == (old squared).size
  claim every i in 0..squared.size { floor <= squared[i] <= (old squared)[i] }
  claim every i in 0..steps.size {
    can_accelerate(car, steps[i], squared[i], squared[next(i, squared.size)])
  }

  claim every is_closed: Bool, start: Start {
    if is_unbeaten(car, steps, is_closed, start, old squared) {
      is_unbeaten(car, steps, is_closed, start, squared)
    }
  }

  count = steps.size
  for offset in 0..count {
    invariant every i in 0..squared.size { floor <= squared[i] <= (old squared)[i] }
    invariant every i in 0..count {
      if (if i < first { i + count } else { i }) < first + offset {
        can_accelerate(car, steps[i], squared[i], squared[next(i, squared.size)])
      }
    }

    at = if first + offset < count { first + offset } else { first + offset - count }
    ahead = next(at, squared.size)
    squared[ahead] = min(squared[ahead], car.accelerated(steps[at], squared[at]))
  }
}

fn limit_by_brakes(car: Car, steps: [Step], first: Size, edit squared: List<Int>) {
  proved require can_settle_from(steps, first, squared)
  proved require every each in squared { 0 <= each <= car.top_speed * car.top_speed }

  spec floor = if (old squared).size == steps.size { (old squared)[first] } else { 0 }
  claim squared.size == (old squared).size
  claim every i in 0..squared.size { floor <= squared[i] <= (old squared)[i] }
  claim every i in 0..steps.size {
    can_brake(car, steps[i], squared[i], squared[next(i, squared.size)])
  }

  claim every i in 0..steps.size {
    if can_accelerate(car, steps[i], (old squared)[i], (old squared)[next(i, squared.size)]) {
      can_accelerate(car, steps[i], squared[i], squared[next(i, squared.size)])
    }
  }

  claim every is_closed: Bool, start: Start {
    if is_unbeaten(car, steps, is_closed, start, old squared) {
      is_unbeaten(car, steps, is_closed, start, squared)
    }
  }

  count = steps.size
  for offset in reverse 0..count {
    invariant every i in 0..squared.size { floor <= squared[i] <= (old squared)[i] }

    // Counting round the lap from `first`, the steps from `offset` on are settled.
    invariant every i in 0..count {
      if (if i < first { i + count } else { i }) >= first + offset {
        can_brake(car, steps[i], squared[i], squared[next(i, squared.size)])
      }
    }

    invariant every is_closed: Bool, start: Start {
      if is_unbeaten(car, steps, is_closed, start, old squared) {
        is_unbeaten(car, steps, is_closed, start, squared)
      }
    }

    at = if first + offset < count { first + offset } else { first + offset - count }
    squared[at] = min(squared[at], squared[next(at, squared.size)] + car.braking(steps[at]))
  }
}

// This rounds down, so that a speed that's shown is never above a limit either.
pub fn km_per_hour(squared: Int) -> Int {
  // 1 km/h is 1000/36 cm/s. It's never too high, nor too low by more than 1.04 km/h.
  claim (1000 * result) * (1000 * result) <= 36 * 36 * squared
  claim 36 * 36 * squared < (1000 * result + 1040) * (1000 * result + 1040)

  squared.isqrt() * 36 / 1000
}

pub fn lap_seconds(steps: [Step], squared: [Int]) -> F64 {
  var seconds = 0.0
  for at, step in steps {
    mean_speed = (F64(squared[at]).sqrt() + F64(squared[next(at, squared.size)]).sqrt()) / 2.0
    seconds += F64(step.length()) / mean_speed
  }

  seconds
}
