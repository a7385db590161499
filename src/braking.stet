// Reads a lap's speeds for where the car brakes, and where one car might pass another.
import ./speed
import ./speed { Car, Step, km_per_hour, next, previous }

// `hold` is a bend that's taken steadily at the tires' limit. One that a car can take flat out is
// `throttle`, even once it's at top speed.
pub type Effort = throttle | hold | brake

// An unbroken run of braking steps, which may cross a circuit's start line. It begins at step
// `first`. `run_up_meters` is how far the car was at full throttle just before.
pub data Zone {
  first: Size,
  meters: Int,
  run_up_meters: Int,
  entry_km_per_hour: Int,
  exit_km_per_hour: Int,
}

// Passing takes a long run to draw alongside, and a heavy stop in which to outbrake the other car.
const passing_run_up_meters = 200
const passing_percent_shed = 30

// The stop at the end of an open track leads to no bend, so it isn't a place to pass.
pub fn Zone.is_passing_place(self) -> Bool {
  shed = @entry_km_per_hour - @exit_km_per_hour
  @run_up_meters >= passing_run_up_meters
    and shed * 100 >= @entry_km_per_hour * passing_percent_shed
    and @exit_km_per_hour > 0
}

pub fn Zone.label(self) -> Text {
  "{@entry_km_per_hour} to {@exit_km_per_hour} km/h in {@meters} m"
}

// Returns what the car does in each step.
pub fn efforts(car: Car, steps: [Step], squared: [Int]) -> List<Effort> {
  claim result.size == steps.size
  claim every i in 0..steps.size {
    (result[i] == :brake) == (squared[if i == squared.size - 1 { 0 } else { i + 1 }] < squared[i])
  }

  // The driver only eases off where the tires couldn't hold any more speed.
  claim every i in 0..steps.size {
    (result[i] == :hold)
      == (squared[next(i, squared.size)] == squared[i]
        and not speed.holds_the_road(car, steps[i], squared[i] + 1))
  }

  List.filled_by(steps.size, at => {
    change = squared[next(at, squared.size)] - squared[at]
    if change < 0 { return Effort.brake }
    if change == 0 and car.is_at_grip_limit(steps[at], squared[at]) { :hold } else { :throttle }
  })
}

// Returns the zones in the order that they begin. An open road's last joint has no step, and so no
// effort, which keeps a zone or its run from joining the road's two ends.
pub fn zones(car: Car, steps: [Step], squared: [Int]) -> List<Zone> {
  effort = efforts(car, steps, squared)
  var found = List<Zone>()
  for at in 0..steps.size {
    if effort[at] == :brake and effort.get(previous(at, squared.size)) != :brake {
      found.push(zone_from(at, steps, squared, effort))
    }
  }

  found
}

// Both loops end, since the step at `first` is a braking step and doesn't follow another.
fn zone_from(first: Size, steps: [Step], squared: [Int], effort: [Effort]) -> Zone {
  var end: Int = first, length = 0
  while effort.get(end) == :brake {
    length += steps[end].length()
    end = next(end, squared.size)
  }

  var before = previous(first, squared.size), run_up = 0
  while effort.get(before) == :throttle {
    run_up += steps[before].length()
    before = previous(before, squared.size)
  }

  Zone {
    first,
    meters: length / 100,
    run_up_meters: run_up / 100,
    entry_km_per_hour: km_per_hour(squared[first]),
    exit_km_per_hour: km_per_hour(squared[end]),
  }
}
