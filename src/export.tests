import ./crossing
import ./outline { Outline }
import ./piece
import ./piece { Piece }
import ./samples {
  Sketch, Tangle, built, crossover, design_of, laps, left, oval, pass_at_start, sample,
}
import ./screen { after }

fn picture_of(pieces: [Piece], name: Str = "Lap") -> Text {
  svg(Design { outline: Outline.section(name, pieces) })
}

test "each passing place is marked where its braking begins, and listed" {
  picture = picture_of(oval(10, :tight))
  expect picture.contains(`<circle cx='270.0' cy='0.0'`) and picture.contains(">P2</text>")
  expect picture.contains("P1: pass at 290 m, braking from 184 to 58 km/h in 110 m")
  expect picture.contains(">Closed<") and not picture.contains("P3")
}

test "a section's name can't break the picture" {
  picture = picture_of([left], "<b> & \x01co")
  expect picture.contains("&lt;b&gt; &amp; ") and not picture.contains("\x01")
}

test "only the outermost sections that have pieces are named" {
  var outline = Outline.section("Inner", [:straight(10)])
  outline.group(0, "Outer")
  outline.unfold_around(2)
  _ = outline.append(Outline.section("Empty", []))
  _ = outline.append(Outline.section("Folded", [left]))
  picture = svg(Design { outline })
  expect ["Outer", "Inner", "Empty", "Folded"].map(name => picture.count(name)) == [1, 0, 0, 1]
}

test "a bridge is drawn after the road under it, whichever is driven first" {
  slope = each(piece.Slope.all)
  pieces: List<Piece> = [
    :straight(5),
    left,
    :straight(1),
    left,
    :ramp(slope, 2),
    left,
    :straight(3),
  ]
  picture = picture_of(pieces)
  first = picture.bytes.find_bytes("80.0,0.0 90.0,0.0") else panic("the first straight is drawn")
  second = picture.bytes.find_bytes("80.0,0.0 80.0,10.0") else panic("the last straight is drawn")
  expect (first < second) == (slope == :up)
}

test "every clash and passing place has its mark" (sketch: Sketch) {
  survey = Survey.of(built(sketch), :touring, :standing)
  picture = picture_of(survey.pieces)
  expect picture.count(">X</text>") == survey.squares_with(:clash).size
  expect picture.count("<circle")
    == 1 + survey.squares_with(:clash).size + survey.passing_places().size
  for square in survey.squares_with(:clash) { expect picture.contains(badge_at(square)) }
}

fn badge_at(square: crossing.Square) -> Text {
  "<circle cx='{40 * square.x}.0' cy='{-40 * square.y}.0'"
}

// Returns the number at this position in an attribute, such as the first `viewBox="`.
fn figure(text: Str, attribute: Str, position: Int) -> F64 {
  (_, some(rest)) = text.cut_text(attribute) else panic("it has no {attribute}")
  rest.split_in(ascii_set(` "'`)).get(position)?.to_float() else panic("it isn't a number")
}

fn picture_width(name: Str) -> F64 {
  figure(picture_of([:straight(15), left, :straight(15)], name), `viewBox="`, 2)
}

test "a long name widens the picture" {
  expect picture_width("Long ".repeat(8)) > picture_width("A") + 400.0
}

test "the picture marks the passing places of the design's own car" {
  (car, curve, count) = each(
    (speed.Car.touring, piece.Curve.sweeping, 2),
    (speed.Car.formula, piece.Curve.sweeping, 0),
    (speed.Car.formula, piece.Curve.medium, 2),
    (speed.Car.kart, piece.Curve.medium, 0),
    (speed.Car.kart, piece.Curve.tight, 2),
  )
  picture = svg(Design { ..design_of(oval(12, curve)), car })
  expect picture.count(": pass at ") == count and picture.count("<circle") == 1 + count
}

test "a name in a wide script isn't cut off" {
  // Each of these is at least one letter height wide, in any font.
  count = each(5, 15, 40)
  name = each("デ", "桥", "한", "🏁").repeat(count)
  picture = picture_of([:straight(25), left, :straight(30)], name)
  line = picture.lines().first_where(text => text.contains(name)) else panic("it's named")
  expect line.contains("text-anchor='start'")
  right_edge = figure(picture, `viewBox="`, 0) + figure(picture, `viewBox="`, 2)
  expect figure(line, "x='", 0) + F64(count) * figure(picture, `font-size="`, 0) <= right_edge
}

// A badge as the picture has it. `line_to` is the far end of its line, if it has one.
data Seen { text: Text, center: Point, radius: F64, line_to: Point? }

fn point_in(tag: Str, x: Str, y: Str) -> Point {
  Point { x: figure(tag, " {x}='", 0), y: figure(tag, " {y}='", 0) }
}

// Returns them in the order that they're drawn.
fn badges_in(picture: Str) -> List<Seen> {
  lines = picture.split_text("<line").list()
  picture.split_text("<circle").list()[1..].map(tag => {
    center = point_in(tag, "cx", "cy")
    (_, some(text)) = tag.cut_text("</text>").0.cut_last('>') else panic("it has a label")
    line = lines[1..].first_where(each => point_in(each, "x1", "y1") == center)
    Seen {
      text,
      center,
      radius: figure(tag, " r='", 0),
      line_to: line.map(own => point_in(own, "x2", "y2")),
    }
  })
}

fn named(badges: [Seen], text: Str) -> Seen {
  badges.first_where(seen => seen.text == text) else panic("there's no {text}")
}

fn distance(one: Point, other: Point) -> F64 { (one.x - other.x).hypot(one.y - other.y) }

// The figures have one decimal, so this is far less than any real overlap.
const float_error = 0.000001

fn Seen.overlaps(self, center: Point) -> Bool {
  distance(@center, center) < 2.0 * @radius - float_error
}

fn are_apart(badges: [Seen]) -> Bool {
  badges.all(one => badges.count(other => other.overlaps(one.center)) == 1)
}

test "a passing place on the start line has a line to it" {
  picture = picture_of(pass_at_start)
  (badges, start) = (badges_in(picture), Point { x: -20.0, y: 0.0 })
  expect named(badges, "S›").center == start
  expect named(badges, "P2").center == Point { x: -380.0, y: -40.0 }
  expect named(badges, "P1").line_to == start and are_apart(badges)
  expect picture.contains("1,485 m in 40.4 s, 2 passing places")
  expect picture.contains("P1: pass at 0 m")
}

test "of two passing places on a bridge, the second moves" {
  (badges, bridge) = (badges_in(picture_of(crossover(true))), Point { x: -320.0, y: -160.0 })
  expect named(badges, "P1").center == bridge and named(badges, "P2").line_to == bridge
  expect are_apart(badges)
}

test "two passing places on an X both move" {
  badges = badges_in(picture_of(crossover(false)))
  clashes = badges.filter(seen => seen.text == "X").map(seen => seen.center)
  expect clashes.map(at => "{at.x} {at.y}").sorted() == ["-320 -160", "-320 0", "-480 0"]
  expect named(badges, each("P1", "P2")).line_to == Point { x: -320.0, y: -160.0 }
  expect are_apart(badges)
}

const sample_screen: [u8] = embed "expected/ridge.txt"
const sample_picture: [u8] = embed "expected/ridge.svg"

// Compares a part at a time, so that a failure shows the first one that differs.
fn expect_same(found: Str, file: [u8], separator: Str) {
  expected = file.utf8() else panic("the file is text")
  (found_parts, expected_parts) =
    (found.split_text(separator).list(), expected.split_text(separator).list())
  for at in 0..max(found_parts.size, expected_parts.size) {
    expect found_parts.get(at) == expected_parts.get(at)
  }
}

test "the sample's screen and picture, where no mark gives way, keep every byte" {
  expect_same(after(sample(), "").text() + "\n", sample_screen, "\n")
  expect_same(svg(sample()), sample_picture, "<")
}

// Returns the name and the true place of each badge that may move. Later ones give way.
fn true_places(survey: Survey) -> List<(Text, Point)> {
  var places: List<(Text, Point)> = [("S›", as_written(survey.line[0]))]
  for index, zone in survey.passing_places() {
    places.push(("P{index + 1}", as_written(survey.line[zone.first])))
  }

  places
}

fn as_written(point: Point) -> Point {
  point_in(" x='{point.x.to_fixed(1)}' y='{(0.0 - point.y).to_fixed(1)}'", "x", "y")
}

fn Seen.is_inside(self, picture: Str) -> Bool {
  box = List.filled_by(4, at => figure(picture, `viewBox="`, at))
  box[0] + @radius <= @center.x <= box[0] + box[2] - @radius
    and box[1] + @radius <= @center.y <= box[1] + box[3] - @radius
}

// Looks for a plainly empty spot, one and a half badges to either side, above or below.
fn Seen.has_room(self, others: [Point]) -> Bool {
  [(3.0, 0.0), (-3.0, 0.0), (0.0, 3.0), (0.0, -3.0)].any(((x, y)) => {
    spot = Point { x: @center.x + x * @radius, y: @center.y + y * @radius }
    others.all(other => distance(other, spot) > 2.1 * @radius)
  })
}

fn check_badges(pieces: [Piece]) {
  (survey, picture) = (Survey.of(pieces, :touring, :standing), picture_of(pieces))
  (badges, places) = (badges_in(picture), true_places(survey))
  var ahead = badges.filter(seen => seen.text == "X")
  expect ahead.map(seen => seen.center)
    == survey.squares_with(:clash).map(square => as_written(center_of(square)))
  for (text, home) in places {
    seen = named(badges, text)
    must_give_way = ahead.any(other => other.overlaps(home))
    if seen.center != home {
      expect must_give_way and seen.line_to == home and seen.is_inside(picture)
      expect distance(seen.center, home) < 5.1 * seen.radius
      expect badges.count(other => other.overlaps(seen.center)) == 1
    } else if must_give_way {
      expect not seen.has_room(badges.map(other => other.center) + places.map(other => other.1))
      beneath = badges[..badges.find(seen) else panic("it came from there")]
      expect not beneath.any(other => other.overlaps(home) and ahead.has(other))
    }

    ahead.push(seen)
  }

  expect picture.count("<line")
    == places.count(((text, home)) => named(badges, text).center != home)
}

test "a badge moves clear exactly when it must give way and has room" (tangle: Tangle) {
  check_badges(tangle.pieces())
}

test "badges give way on the start line and at crossings, until they run out of room" {
  check_badges(each(pass_at_start, crossover(true), crossover(false), laps(3), laps(30)))
}
