// A slow model of a lap, in meters and seconds. It has its own figures, and calls none of the code.
import math { pi }
import ./piece { Piece }
import ./speed { Car, Start }

// Speed is in m/s, and the rest are in m/s².
pub data Figures { top_speed: F64, grip: F64, brakes: F64, traction: F64 }

pub table figures(car: Car) -> Figures {
  :touring => Figures { top_speed: 70.0, grip: 13.0, brakes: 11.0, traction: 6.0 }
  :formula => Figures { top_speed: 90.0, grip: 26.0, brakes: 30.0, traction: 12.0 }
  :kart    => Figures { top_speed: 35.0, grip: 14.0, brakes: 8.0, traction: 5.0 }
}

table approach_km_per_hour(start: Start, car: Car) -> F64 {
  :standing | _        => 0.0
  :rolling  | :touring => 180.0
  :rolling  | :formula => 234.0
  :rolling  | :kart    => 117.0
}

// About 10 m of road. A straight has an infinite radius.
pub data Stretch { meters: F64, rise: F64 = 0.0, radius: F64 = F64.infinity() }

pub fn stretches(pieces: [Piece]) -> List<Stretch> {
  pieces.flat_map(part => match part {
    :straight(squares) => List.filled(4 * squares, Stretch { meters: 10.0 })
    :ramp(slope, squares) => List.filled(4 * squares, Stretch {
      meters: F64(10).hypot(0.75),
      rise: if slope == :up { 0.75 } else { -0.75 },
    })
    :bend(_, :tight) => arc(20.0, 3)
    :bend(_, :medium) => arc(60.0, 9)
    :bend(_, :fast) => arc(100.0, 15)
    :bend(_, :sweeping) => arc(140.0, 21)
  })
}

fn arc(radius: F64, count: Size) -> List<Stretch> {
  List.filled(count, Stretch { meters: radius * pi / 2.0 / F64(count), radius })
}

// Returns the m/s at the start of each stretch, and at the end of an open road. It begins with top
// speed everywhere, and keeps lowering any speed that breaks a rule.
pub fn lap(car: Car, road: [Stretch], is_closed: Bool, start: Start) -> List<F64> {
  Figures { top_speed, grip, brakes, traction } = figures(car)
  var speeds = List.filled(road.size, top_speed)
  if not is_closed and road.size > 0 {
    speeds[0] = approach_km_per_hour(start, car) / 3.6
    speeds.push(0.0)
  }

  loop {
    before = copy speeds
    for i, stretch in road {
      j = (i + 1) % speeds.size
      pull =
        (traction * stretch.meters - 9.81 * stretch.rise) * (1.0 - (speeds[i] / top_speed).powi(2))
      flat_out = (speeds[i].powi(2) + 2.0 * pull).sqrt()
      speeds[j] = min(min(speeds[j], flat_out), (grip * stretch.radius).sqrt())
    }

    for i, stretch in reverse road {
      work = brakes * stretch.meters + 9.81 * stretch.rise
      stoppable = (speeds[(i + 1) % speeds.size].powi(2) + 2.0 * work).sqrt()
      speeds[i] = min(min(speeds[i], stoppable), (grip * stretch.radius).sqrt())
    }

    if speeds == before { return speeds }
  }
}
