import ./physics
import ./piece
import ./piece { Piece }
import ./samples { Sketch, Track, built, left, oval }
import ./speed
import ./speed { Car, Start }
import ./survey { Survey }

fn zones_of(pieces: [Piece], is_closed: Bool = true, start: Start = :standing) -> List<Zone> {
  road = speed.steps(pieces)
  zones(:touring, road, speed.estimate(:touring, road, is_closed, start))
}

fn passing_on_oval(length: Int, curve: piece.Curve) -> List<Bool> {
  zones_of(oval(length, curve)).map(zone => zone.is_passing_place())
}

test "a circle needs no braking" { expect zones_of([left, left, left, left]).is_empty() }

test "a zone that crosses the start line is one zone" {
  // From 58 km/h, 290 m of throttle reach 184 km/h, and losing that at 11 m/s² takes 108 m.
  found = zones_of([:straight(1), left, left, :straight(10), left, left, :straight(9)])
  expect found.map(zone => zone.label()) == ["184 to 58 km/h in 110 m", "184 to 58 km/h in 110 m"]
  expect found.map(zone => (zone.first, zone.run_up_meters)) == [(39, 290), (85, 290)]
}

test "passing takes both a long run and a heavy stop" {
  expect passing_on_oval(10, :tight) == [true, true]
  expect passing_on_oval(4, :tight) == [false, false]
  expect passing_on_oval(10, :sweeping) == [false, false]
}

test "the end of an open road is a stop, and no place to pass" {
  [stop] = zones_of([:straight(20)], is_closed: false) else panic("there's one zone")
  expect stop.exit_km_per_hour == 0 and not stop.is_passing_place()
}

test "braking at a rolling start is a zone of its own, and no place to pass" {
  found = zones_of([:straight(2), left, :straight(2)], is_closed: false, start: :rolling)
  expect found.map(zone => zone.label()) == ["161 to 58 km/h in 80 m", "95 to 0 km/h in 40 m"]
  expect found[0].first == 0 and found[0].run_up_meters == 0 and not found[0].is_passing_place()
}

test "a road that's all braking is one zone" {
  found = zones_of([:straight(2)], is_closed: false, start: :rolling)
  expect found.map(zone => zone.label()) == ["151 to 0 km/h in 80 m"]
}

test "each braking step is in one zone" (sketch: Sketch, car: Car, is_closed: Bool, start: Start) {
  road = speed.steps(built(sketch))
  squared = speed.estimate(car, road, is_closed, start)
  var covered = List.filled(road.size, 0)
  for zone in zones(car, road, squared) {
    var at: Int = zone.first, length = 0
    while length / 100 < zone.meters {
      covered[at] += 1
      length += road[at].length()
      at = (at + 1) % road.size
    }
  }

  expect covered == efforts(car, road, squared).map(effort => if effort == :brake { 1 } else { 0 })
}

test "a bend that the kart takes flat out at top speed is part of its run" {
  fast = Piece.bend(:left, each(piece.Curve.fast, :sweeping))
  survey = Survey.of([:straight(50), fast, :straight(3), left, :straight(1)], :kart, :standing)
  expect survey.passing_places().map(zone => zone.label()) == ["125 to 60 km/h in 60 m"]
  expect not survey.efforts[..survey.zones[0].first].has(:hold)
}

fn passes(run_up_meters: Int, entry_km_per_hour: Int, exit_km_per_hour: Int) -> Bool {
  Zone {
    first: 0,
    meters: 50,
    run_up_meters,
    entry_km_per_hour,
    exit_km_per_hour,
  }.is_passing_place()
}

test passes {
  200, 100, 70  => true
  199, 100, 70  => false
  200, 100, 71  => false
  200, 310, 217 => true
  200, 309, 217 => false
  2000, 100, 1  => true
  2000, 100, 0  => false
}

test "for each car and bend, passing begins at one length of straight" {
  // These are in squares. The kart can't shed 30% for anything wider than a tight bend.
  (car, shortest) =
    each((Car.touring, [7, 7, 7, 12]), (Car.formula, [7, 7, 7, 18]), (Car.kart, [7, 51, 51, 51]))
  for curve in piece.Curve.all {
    for length in 1..=50 {
      count = Survey.of(oval(length, curve), car, :standing).passing_places().size
      expect count == if length >= shortest[Int(curve)] { 2 } else { 0 }
    }
  }
}

test "a run of just 200 m is enough, and one step less isn't" {
  [enough, _] = Survey.of(oval(7, :tight), :touring, :standing).zones else panic("there are two")
  expect enough.run_up_meters == 200 and enough.is_passing_place()
  [short, _] = Survey.of(oval(6, :tight), :kart, :standing).zones else panic("there are two")
  expect short.run_up_meters == 190 and not short.is_passing_place()
}

// A braking zone, as the model finds it.
data Stop { first: Int, meters: F64, run_up: F64, entry: Int, exit: Int }

// Drives the lap three times, and notes the stops that begin in the second. On an open road, each
// time begins afresh.
fn stops(car: Car, pieces: [Piece], is_closed: Bool, squared: [Int]) -> List<Stop> {
  road = physics.stretches(pieces)
  var found = List<Stop>(), stop: Stop? = none, run_up = 0.0
  for driven in 0..3 * road.size {
    at = driven % road.size
    (entry, exit) = (squared[at], squared[if is_closed { (at + 1) % road.size } else { at + 1 }])
    is_afresh = at == 0 and not is_closed
    if is_afresh { run_up = 0.0 }
    if (is_afresh or exit >= entry)
        and stop.take() is some(ended)
        and ended.first / road.size == 1 {
      found.push(Stop { ..ended, first: ended.first - road.size })
    }

    if exit < entry {
      begun = stop else Stop { first: driven, meters: 0.0, run_up, entry, exit }
      stop = Stop { ..begun, meters: begun.meters + road[at].meters, exit }
      run_up = 0.0
      continue
    }

    is_held = F64(entry) >= physics.figures(car).grip * road[at].radius * 10_000.0
    run_up = if is_held { 0.0 } else { run_up + road[at].meters }
  }

  found
}

// A zone's lengths are whole meters, from steps that are up to 0.1% short.
fn is_rounded_down(shown: Int, meters: F64) -> Bool { 0.999 * meters - 1.0 < F64(shown) <= meters }

fn expect_model_zones(car: Car, pieces: [Piece], is_closed: Bool, start: Start) {
  road = speed.steps(pieces)
  squared = speed.estimate(car, road, is_closed, start)
  (found, expected) = (zones(car, road, squared), stops(car, pieces, is_closed, squared))
  expect found.map(zone => Int(zone.first)) == expected.map(stop => stop.first)
  for at, stop in expected {
    zone = found[at]
    (entry, exit) = (km_per_hour(stop.entry), km_per_hour(stop.exit))
    expect (zone.entry_km_per_hour, zone.exit_km_per_hour) == (entry, exit)
    expect is_rounded_down(zone.meters, stop.meters)
    expect is_rounded_down(zone.run_up_meters, stop.run_up)
    is_end_of_road = not is_closed and stop.exit == 0
    expect zone.is_passing_place()
      == (stop.run_up >= 200.0 and 10 * exit <= 7 * entry and not is_end_of_road)
  }
}

test "zones and passing places are the model's, on a twisty track" (sketch: Sketch, car: Car) {
  for is_closed in [true, false] {
    for start in Start.all { expect_model_zones(car, built(sketch), is_closed, start) }
  }
}

test "zones and passing places are the model's, on a long track" (track: Track, car: Car) {
  for is_closed in [true, false] {
    for start in Start.all { expect_model_zones(car, track, is_closed, start) }
  }
}

test "zones and passing places are the model's, for any two bends after top speed" {
  (car, first, second) = (each(Car.all), each(piece.Curve.all), each(piece.Curve.all))
  between = each(Piece.straight(1), Piece.ramp(:down, 4), Piece.straight(7))
  expect_model_zones(
    car,
    [:straight(50), :bend(:left, first), between, :bend(:right, second)],
    true,
    :standing,
  )
}
