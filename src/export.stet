// Draws the track as an SVG picture, with its likely passing places numbered. One unit is a meter.
import markup
import unicode
import ./badges
import ./design { Design }
import ./outline { pieces_in }
import ./pose
import ./ranges { PieceRange, StepRange }
import ./speed
import ./survey { Point, Survey, center_of }

const road_meters = 12.0
const paper = "#f1f5ec"
const ink = "#222222"
const road_color = "#555c66"
const brake_color = "#e5484d"
const pass_color = "#0b7dda"
const clash_color = "#b3009e"

// These are in letter heights. Letters grow with the track, so that they look the same whenever
// it's fitted to a page.
const margin = 5.0
const line_height = 1.5
const caption_width = 40.0
const column_width = 0.65  // A wide character takes two columns.
const name_offset = 1.8

pub fn svg(design: Design) -> Text {
  survey = design.survey()
  (low, high) = (survey.southwest, survey.northeast)
  letter = max(max(high.x - low.x, high.y - low.y), 400.0) / 60.0
  lines = caption(survey)
  width = max(high.x - low.x, caption_width * letter) + 2.0 * side_margin(design) * letter
  height = high.y - low.y + (2.0 * margin + line_height * F64(lines.size)) * letter
  corner = Point { x: (low.x + high.x - width) / 2.0, y: high.y + margin * letter }

  var captions = List<Html>()
  for index, (color, line) in lines {
    y = low.y - (margin + line_height * F64(index)) * letter
    captions.push(label(Point { x: corner.x + 2.0 * letter, y }, line, color))
  }

  (x, y) = coordinates(corner)
  picture: Html = """
    <svg xmlns="http://www.w3.org/2000/svg" viewBox="{x} {y} {number(width)} {number(height)}"
      font-family="sans-serif" font-size="{number(letter)}">
    <rect x="{x}" y="{y}" width="{number(width)}" height="{number(height)}" fill="{paper}"/>
    <g fill="none" stroke-linejoin="round">{road(survey, max(road_meters, letter / 2.0))}</g>
    {section_names(design, survey, letter)}
    {marks(survey, letter)}
    {captions}
    </svg>
    """
  picture.xml() + "\n"
}

// Leaves room for the longest name to stick out on either side.
fn side_margin(design: Design) -> F64 {
  names = design.outline.rows.filter_map(
    row => if row.depth == 0 and row.entry is :section(section) {
      unicode.display_width(section.name)
    } else {
      none
    }
  )
  max(margin, name_offset + column_width * F64(names.max() else 0))
}

fn number(value: F64) -> Text { value.to_fixed(1) }

// In SVG, y grows downward.
fn coordinates(point: Point) -> (Text, Text) { (number(point.x), number(0.0 - point.y)) }

fn label(point: Point, text: Str, color: Str, anchor: Str = "start") -> Html {
  (x, y) = coordinates(point)
  "<text x='{x}' y='{y}' dy='0.35em' text-anchor='{anchor}' fill='{color}'>{text}</text>"
}

// Returns each line with its color.
fn caption(survey: Survey) -> List<(Str, Text)> {
  var lines: List<(Str, Text)> = [
    (ink, survey.closure_text()),
    (ink, "{survey.car.name} car: {survey.lap_text()}{survey.start_suffix()}"),
    (brake_color, "The car brakes where the road is red."),
  ]

  for index, zone in survey.passing_places() {
    lines.push(
      (
        pass_color,
        "P{index + 1}: pass at {survey.meters_to(zone.first)} m, braking from {zone.label()}",
      )
    )
  }

  if survey.clash_text() is some(clashes) { lines.push((clash_color, "X: {clashes}")) }
  lines
}

// Steps that are all drawn alike.
data Stretch { steps: StepRange, level: Int, is_braking: Bool }

fn stretches(survey: Survey) -> List<Stretch> {
  var found = List<Stretch>(), joint = pose.start
  for at, step in survey.steps {
    if step.part == 0 and at > 0 { joint = joint.after(survey.steps[at - 1].piece) }
    level = joint.level
      + step.part * (joint.after(step.piece).level - joint.level) / speed.step_count(step.piece)
    is_braking = survey.efforts[at] == :brake
    if found.last() is some(last) and last.level == level and last.is_braking == is_braking {
      found[found.size - 1].steps.end = at + 1
    } else {
      found.push(Stretch { steps: StepRange { first: at, end: at + 1 }, level, is_braking })
    }
  }

  found
}

// Draws the levels from the lowest up, each with an edge, so that a bridge covers the road below.
fn road(survey: Survey, width: F64) -> List<Html> {
  var shapes = List<Html>()
  sorted = stretches(survey).sorted_by(stretch => (stretch.level, stretch.is_braking))
  for level in sorted.chunks_by(stretch => stretch.level) {
    for stretch in level {
      shapes.push(stroke(survey, stretch, paper, 1.8 * width, "butt"))
    }

    for stretch in level {
      color = if stretch.is_braking { brake_color } else { road_color }
      shapes.push(stroke(survey, stretch, color, width, "round"))
    }
  }

  shapes
}

fn stroke(survey: Survey, stretch: Stretch, color: Str, width: F64, cap: Str) -> Html {
  points = survey.line[stretch.steps.first..stretch.steps.end + 1].map(point => {
    (x, y) = coordinates(point)
    "{x},{y}"
  })

  "<polyline points='{points.join(" ")}' stroke='{color}' stroke-width='{number(width)}' stroke-linecap='{cap}'/>"
}

// Names each outermost section, beside its middle and on the side away from the picture's.
fn section_names(design: Design, survey: Survey, letter: F64) -> List<Html> {
  var names = List<Html>(), pieces_before = 0
  for at, row in design.outline.rows {
    if row.depth > 0 { continue }
    count = pieces_in(design.outline.rows[at..design.outline.block_end(at)]).size
    steps = survey.steps_of(PieceRange { first: pieces_before, end: pieces_before + count })
    pieces_before += count
    :section(section) = row.entry else continue
    if not steps.is_empty() {
      names.push(name_beside(survey, (steps.first + steps.end) / 2, section.name, letter))
    }
  }

  names
}

fn name_beside(survey: Survey, step: Size, name: Str, letter: F64) -> Html {
  (from, to) = (survey.line[step], survey.line[step + 1])
  length = (to.x - from.x).hypot(to.y - from.y)
  (left_x, left_y) = ((from.y - to.y) / length, (to.x - from.x) / length)
  outward = left_x * (2.0 * from.x - survey.southwest.x - survey.northeast.x)
    + left_y * (2.0 * from.y - survey.southwest.y - survey.northeast.y)
  reach = if outward >= 0.0 { name_offset * letter } else { -name_offset * letter }
  anchor = if left_x.abs() < 0.5 {
    "middle"
  } else if left_x * reach > 0.0 {
    "start"
  } else {
    "end"
  }

  label(Point { x: from.x + left_x * reach, y: from.y + left_y * reach }, name, ink, anchor)
}

// `home` is the true place of what the badge marks.
data Badge { text: Text, color: Str, home: Point }

fn clash_badges(survey: Survey) -> List<Badge> {
  survey.squares_with(:clash)
    .map(square => Badge { text: "X", color: clash_color, home: center_of(square) })
}

// Each of these gives way to the clashes, and to those before it.
fn movable_badges(survey: Survey) -> List<Badge> {
  var movable: List<Badge> = [Badge { text: "S›", color: ink, home: survey.line[0] }]
  for index, zone in survey.passing_places() {
    movable.push(Badge { text: "P{index + 1}", color: pass_color, home: survey.line[zone.first] })
  }

  movable
}

// Later shapes cover earlier ones. Lines go under every badge, and a stuck badge goes under those
// that it should have given way to.
fn marks(survey: Survey, letter: F64) -> List<Html> {
  (clashes, movable) = (clash_badges(survey), movable_badges(survey))
  placements = badges.place(
    clashes.map(badge => badge.home),
    movable.map(badge => badge.home),
    letter,
    spot => is_inside(survey, spot, letter),
  )

  var lines = List<Html>(), stuck = List<Html>(), clear = List<Html>()
  for index, badge in movable {
    match placements[index] {
      :in_place => clear.push(badge.drawn_at(badge.home, letter))
      :stuck => stuck.push(badge.drawn_at(badge.home, letter))
      :moved(spot) => {
        lines.push(thin_line(spot, badge.home, badge.color, letter))
        clear.push(badge.drawn_at(spot, letter))
      }
    }
  }

  lines + stuck.reversed() + clear + clashes.map(badge => badge.drawn_at(badge.home, letter))
}

// A badge may go into the margin, but not as far as the picture's edge or its caption.
fn is_inside(survey: Survey, center: Point, letter: F64) -> Bool {
  (low, high, room) = (survey.southwest, survey.northeast, (margin - line_height) * letter)
  low.x - room <= center.x <= high.x + room and low.y - room <= center.y <= high.y + room
}

fn thin_line(from: Point, to: Point, color: Str, letter: F64) -> Html {
  ((x1, y1), (x2, y2)) = (coordinates(from), coordinates(to))
  "<line x1='{x1}' y1='{y1}' x2='{x2}' y2='{y2}' stroke='{color}' stroke-width='{number(letter / 6.0)}'/>"
}

fn Badge.drawn_at(self, center: Point, letter: F64) -> Html {
  (x, y) = coordinates(center)
  "<circle cx='{x}' cy='{y}' r='{number(letter)}' fill='{@color}'/>{label(center, @text, "white", "middle")}"
}
