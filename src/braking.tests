import ./piece
import ./piece { Piece }
import ./samples { Sketch, built, left }
import ./speed
import ./survey { Survey }

fn zones_of(pieces: [Piece], is_closed: Bool = true) -> List<Zone> {
  road = speed.steps(pieces)
  zones(:touring, road, speed.estimate(:touring, road, is_closed))
}

fn passing_on_oval(length: Int, curve: piece.Curve) -> List<Bool> {
  half: List<Piece> = [:straight(length), :bend(:left, curve), :bend(:left, curve)]
  zones_of(half + half).map(zone => zone.is_passing_place())
}

test "a circle needs no braking" { expect zones_of([left, left, left, left]).is_empty() }

test "a zone that crosses the start line is one zone" {
  // From 58 km/h, 290 m of throttle reach 184 km/h, and losing that at 11 m/s² takes 108 m.
  found = zones_of([:straight(1), left, left, :straight(10), left, left, :straight(9)])
  expect found.map(zone => zone.label()) == ["184 to 58 km/h in 110 m", "184 to 58 km/h in 110 m"]
  expect found.map(zone => (zone.first, zone.run_up_meters)) == [(39, 290), (85, 290)]
}

test "passing takes both a long run and a heavy stop" {
  expect passing_on_oval(10, :tight) == [true, true]
  expect passing_on_oval(4, :tight) == [false, false]
  expect passing_on_oval(10, :sweeping) == [false, false]
}

test "the end of an open road is a stop, and no place to pass" {
  [stop] = zones_of([:straight(20)], is_closed: false) else panic("there's one zone")
  expect stop.exit_km_per_hour == 0 and not stop.is_passing_place()
}

test "each braking step is in one zone" (sketch: Sketch, car: speed.Car, is_closed: Bool) {
  road = speed.steps(built(sketch))
  squared = speed.estimate(car, road, is_closed)
  var covered = List.filled(road.size, 0)
  for zone in zones(car, road, squared) {
    var at: Int = zone.first, length = 0
    while length / 100 < zone.meters {
      covered[at] += 1
      length += road[at].length()
      at = (at + 1) % road.size
    }
  }

  expect covered == efforts(car, road, squared).map(effort => if effort == :brake { 1 } else { 0 })
}

test "a bend that the kart takes flat out at top speed is part of its run" {
  fast = Piece.bend(:left, each(piece.Curve.fast, :sweeping))
  survey = Survey.of([:straight(50), fast, :straight(3), left, :straight(1)], :kart)
  expect survey.passing_places().map(zone => zone.label()) == ["125 to 60 km/h in 60 m"]
  expect not survey.efforts[..survey.zones[0].first].has(:hold)
}
