// All that's worked out from a list of pieces. The screen and the export both draw from this.
import math { pi }
import ./braking { Effort, Zone }
import ./crossing { Crossing, Square, Tile }
import ./ground
import ./piece { Piece, square_meters }
import ./pose { Pose }
import ./ranges { PieceRange, StepRange }
import ./speed { Car, Start, Step }

// A place on the ground, in meters east and north of the middle of the first square.
pub data Point { x: F64, y: F64 }

pub type Survey {
  pub readonly pieces: List<Piece>,
  pub readonly car: Car,
  pub readonly start: Start,
  pub readonly end: Pose,
  pub readonly is_closed: Bool,
  pub readonly tiles: List<Tile>,
  pub readonly crossings: List<Crossing>,  // One for each tile.
  pub readonly steps: List<Step>,
  pub readonly squared_speeds: List<Int>,  // One for each step, and one for an open road's end.
  pub readonly efforts: List<Effort>,      // One for each step.
  pub readonly zones: List<Zone>,
  pub readonly line: List<Point>,  // Where each step begins, and then where the last one ends.
  // The corners of a box around the road, with a margin.
  pub readonly southwest: Point,
  pub readonly northeast: Point,
}
  claim @end.place() == pose.road_end(@pieces)
  claim @is_closed == pose.is_closed(@pieces)
  claim @tiles == crossing.tiles(pose.start, @pieces)
  claim crossing.follow_road(@tiles, @pieces)
  claim @crossings.size == @tiles.size
  claim every i in 0..@tiles.size {
    (@crossings[i] == :clash) == any j in 0..@tiles.size { crossing.collide(@tiles, i, j) }
  }
  claim @steps == speed.steps(@pieces)
  claim speed.cover(@steps, @pieces)
  claim speed.is_possible(@car, @steps, @is_closed, @start, @squared_speeds)
  claim speed.is_unbeaten(@car, @steps, @is_closed, @start, @squared_speeds)
  claim @efforts == braking.efforts(@car, @steps, @squared_speeds)

pub fn Survey.of(pieces: [Piece], car: Car, start: Start) -> Survey {
  claim result.pieces == pieces and result.car == car and result.start == start

  is_closed = pose.is_closed(pieces)
  tiles = crossing.tiles(pose.start, pieces)
  steps = speed.steps(pieces)
  squared_speeds = speed.estimate(car, steps, is_closed, start)
  line = center_line(pieces)
  (southwest, northeast) = bounds(line)
  Survey {
    pieces,
    car,
    start,
    end: pose.start.after_all(pieces),
    is_closed,
    tiles,
    crossings: crossing.find(tiles),
    steps,
    squared_speeds,
    efforts: braking.efforts(car, steps, squared_speeds),
    zones: braking.zones(car, steps, squared_speeds),
    line,
    southwest,
    northeast,
  }
}

// A closed circuit's lap is the same whichever start is chosen.
pub proof fn circuit_ignores_start(one: Survey, other: Survey) {
  require one.is_closed and one.pieces == other.pieces and one.car == other.car
  claim one.squared_speeds == other.squared_speeds and one.efforts == other.efforts
}

fn center_line(pieces: [Piece]) -> List<Point> {
  var line = List<Point>(), joint = pose.start
  for piece in pieces {
    count = speed.step_count(piece)
    for part in 0..count { line.push(point_along(joint, piece, F64(part) / F64(count))) }
    joint = joint.after(piece)
  }

  line.push(point_from(joint, 0.0, 0.0))
  line
}

// Half a square's margin takes in the middle of every square that the road passes through.
fn bounds(line: [Point]) -> (Point, Point) {
  var low = line[0], high = line[0]
  for point in line {
    low = Point { x: min(low.x, point.x), y: min(low.y, point.y) }
    high = Point { x: max(high.x, point.x), y: max(high.y, point.y) }
  }

  margin = F64(square_meters) / 2.0
  (Point { x: low.x - margin, y: low.y - margin }, Point { x: high.x + margin, y: high.y + margin })
}

fn point_along(joint: Pose, piece: Piece, share: F64) -> Point {
  match piece {
    :straight(length) | :ramp(_, length) =>
      point_from(joint, F64(length * square_meters) * share, 0.0)
    :bend(side, curve) => {
      (radius, angle) = (F64(curve.radius_meters()), share * pi / 2.0)
      point_from(joint, radius * angle.sin(), F64(side.sign) * radius * (1.0 - angle.cos()))
    }
  }
}

// Goes so many meters ahead and to the left from a joint, which is on the near edge of its square.
fn point_from(joint: Pose, ahead: F64, across: F64) -> Point {
  middle = center_of(Square { x: joint.x, y: joint.y })
  forward = ahead - F64(square_meters) / 2.0
  Point {
    x: middle.x + forward * F64(joint.heading.x) + across * F64(joint.heading.left.x),
    y: middle.y + forward * F64(joint.heading.y) + across * F64(joint.heading.left.y),
  }
}

pub fn center_of(square: Square) -> Point {
  Point { x: F64(square.x * square_meters), y: F64(square.y * square_meters) }
}

// Returns each square that has a crossing of this kind, once.
pub fn Survey.squares_with(self, kind: Crossing) -> Set<Square> {
  claim every i in 0..@tiles.size {
    if @crossings[i] == kind { result.has(@tiles[i].square) }
  }

  // The clashes are just the squares where the road on the ground has too little headroom.
  claim every square: Square {
    if kind == :clash { result.has(square) == ground.is_too_low(@pieces, square) }
  } by {
    crossing.collisions_are_real(@tiles, @pieces, square)
  }

  var squares = Set<Square>()
  for at, tile in @tiles {
    invariant every square in squares {
      any i in 0..at { @crossings[i] == kind and @tiles[i].square == square }
    }

    if @crossings[at] == kind { squares.add(tile.square) }
  }

  squares
}

pub fn Survey.steps_of(self, pieces: PieceRange) -> StepRange {
  StepRange {
    first: @steps.partition_point(step => step.position < pieces.first),
    end: @steps.partition_point(step => step.position < pieces.end),
  }
}

pub fn Survey.has_clash_in(self, pieces: PieceRange) -> Bool {
  from = @tiles.partition_point(tile => tile.piece < pieces.first)
  @crossings[from..@tiles.partition_point(tile => tile.piece < pieces.end)].has(:clash)
}

pub fn Survey.has_braking_in(self, steps: StepRange) -> Bool {
  @efforts[steps.first..steps.end].has(:brake)
}

// The distance from the start line to a step.
pub fn Survey.meters_to(self, step: Size) -> Int { @steps[..step].sum(each => each.length()) / 100 }

pub fn Survey.passing_places(self) -> List<Zone> { @zones.filter(zone => zone.is_passing_place()) }

pub fn Survey.closure_text(self) -> Text {
  claim (result == "Closed") == @is_closed

  if @pieces.is_empty() { return "No track yet" }
  if @is_closed { "Closed" } else { "Open: the start is {pose.gap(@pieces).text()}" }
}

// This is none if every crossing has enough headroom.
pub fn Survey.clash_text(self) -> Text? {
  claim (result is none) == every square: Square { not ground.is_too_low(@pieces, square) }

  count = @squares_with(:clash).size
  if count == 0 { none } else { "no headroom in {count.with_noun("square", "squares")}" }
}

// What the chart's title and the picture's line about the car end with.
pub fn Survey.start_suffix(self) -> Str {
  is_open = not @is_closed and not @pieces.is_empty()
  if is_open and @start == :rolling { ", rolling start" } else { "" }
}

pub fn Survey.lap_text(self) -> Text {
  seconds = speed.lap_seconds(@steps, @squared_speeds).to_fixed(1)
  passing = @passing_places().size.with_noun("passing place", "passing places")
  "{@meters_to(@steps.size).with_commas()} m in {seconds} s, {passing}"
}
