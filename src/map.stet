// Draws the track from above in Braille dots, with north at the top. All of it always fits.
import extra/tui { Frame, Style }
import ./braking { Effort }
import ./pose { Heading }
import ./ranges { StepRange }
import ./survey { Point, Survey, center_of }

pub table effort_color(effort: Effort) -> tui.Color {
  :throttle => :green
  :hold     => :yellow
  :brake    => :red
}

pub const selection_background = tui.Color.numbered(238)

pub table Mark | symbol: Str | title: Str | style: Style {
  start        | "S"         | "start"    | Style { color: :black, background: :white }
  brake        | "B"         | "brake"    | Style { color: :red, bold: true }
  pass         | "P"         | "pass"     | Style { color: :black, background: :cyan }
  bridge       | "="         | "bridge"   | Style { color: :blue, bold: true }
  clash        | "X"         | "too low"  | Style { color: :white, background: :red, bold: true }
}

table arrow(heading: Heading) -> Str {
  :east  => "→"
  :north => "↑"
  :west  => "←"
  :south => "↓"
}

// This stops a short track from being blown up to fill the map.
const max_dots_per_meter = 0.2

// A character has 2 by 4 dots, which are about as far apart across as down.
type Projection { middle: Point, dots_per_meter: F64, width: Int, height: Int }

fn Projection.new(survey: Survey, columns: Int, rows: Int) -> Projection {
  (low, high) = (survey.southwest, survey.northeast)
  (width, height) = (2 * columns, 4 * rows)
  fitting = min(F64(width) / (high.x - low.x), F64(height) / (high.y - low.y))
  Projection {
    middle: Point { x: (low.x + high.x) / 2.0, y: (low.y + high.y) / 2.0 },
    dots_per_meter: min(fitting, max_dots_per_meter),
    width,
    height,
  }
}

fn Projection.dot(self, point: Point) -> (Int, Int) {
  x = F64(@width) / 2.0 + (point.x - @middle.x) * @dots_per_meter
  y = F64(@height) / 2.0 - (point.y - @middle.y) * @dots_per_meter
  (x.to_int_clamped(0, @width - 1), y.to_int_clamped(0, @height - 1))
}

// Visits every `spacing`th dot of a line.
fn Projection.each_dot(self, from: Point, to: Point, spacing: Int, visit: fn(Int, Int)) {
  ((x0, y0), (x1, y1)) = (@dot(from), @dot(to))
  count = max(max((x1 - x0).abs(), (y1 - y0).abs()), 1)
  for at in 0..=count by spacing {
    visit(x0 + (x1 - x0) * at / count, y0 + (y1 - y0) * at / count)
  }
}

// A cell with no effort has only the dotted line of the gap.
type Cell { dots: u8 = 0, effort: Effort? = none, is_selected: Bool = false }

const dot_bits: [[u8; 4]; 2] = [[0x01, 0x02, 0x04, 0x40], [0x08, 0x10, 0x20, 0x80]]

pub fn draw(edit frame: Frame, survey: Survey, selected: [StepRange]) {
  if frame.columns == 0 or frame.rows == 0 { return }
  projection = Projection.new(survey, frame.columns, frame.rows)
  for at, cell in road_cells(survey, selected, projection) {
    if cell.dots == 0 { continue }
    braille = Char.of(0x2800 + u32(cell.dots)) else panic("it's in the Braille block")
    style = Style {
      color: if cell.effort is some(effort) { effort_color(effort) } else { :usual },
      background: if cell.is_selected { selection_background } else { :usual },
      bold: cell.is_selected,
      dim: cell.effort is none,
    }

    frame.put(at % frame.columns, at / frame.columns, "{braille}", style)
  }

  draw_marks(edit frame, survey, projection)
}

fn road_cells(survey: Survey, selected: [StepRange], projection: Projection) -> List<Cell> {
  columns = projection.width / 2
  var cells = List.filled(columns * (projection.height / 4), Cell {})
  if not survey.is_closed {
    projection.each_dot(survey.line[survey.steps.size], survey.line[0], 4, (x, y) => {
      cells[y / 4 * columns + x / 2].dots |= dot_bits[x % 2][y % 4]
    })
  }

  for at, effort in survey.efforts {
    projection.each_dot(survey.line[at], survey.line[at + 1], 1, (x, y) => {
      edit cell = cells[y / 4 * columns + x / 2]
      cell.dots |= dot_bits[x % 2][y % 4]
      if cell.effort != :brake { cell.effort = effort }
      if selected.any(range => range.has(at)) { cell.is_selected = true }
    })
  }

  cells
}

// A cell's column and row.
type Position = (Int, Int)

fn Projection.position(self, point: Point) -> Position {
  (x, y) = @dot(point)
  (x / 2, y / 4)
}

// Returns the cells around one that are on the map, nearest first.
fn Projection.around(self, home: Position) -> List<Position> {
  [(-1, 0), (1, 0), (0, -1), (0, 1), (-1, -1), (1, -1), (-1, 1), (1, 1)]
    .map(((across, down)) => (home.0 + across, home.1 + down))
    .filter(((column, row)) => 0 <= column < @width / 2 and 0 <= row < @height / 4)
}

fn draw_marks(edit frame: Frame, survey: Survey, projection: Projection) {
  end: Position? = if survey.is_closed {
    none
  } else {
    projection.position(survey.line[survey.steps.size])
  }

  marks = place_marks(survey, projection, end)
  for (column, row), mark in marks { frame.put(column, row, mark.symbol, mark.style) }
  if end is some(at) and may_cover(marks.get(at)) {
    frame.put(at.0, at.1, arrow(survey.end.heading), Style { bold: true })
  }
}

fn may_cover(mark: Mark?) -> Bool { mark is none | some(:brake) | some(:bridge) }

// `end` is where an open road has its arrow.
fn place_marks(survey: Survey, projection: Projection, end: Position?) -> Map<Position, Mark> {
  var marks = Map<Position, Mark>()
  for zone in survey.zones { marks[projection.position(survey.line[zone.first])] = :brake }
  for square in survey.squares_with(:bridge) {
    marks[projection.position(center_of(square))] = :bridge
  }

  for square in survey.squares_with(:clash) {
    marks[projection.position(center_of(square))] = :clash
  }

  var giving_way = List<(Position, Mark)>()
  start = projection.position(survey.line[0])
  if may_cover(marks.get(start)) { marks[start] = :start } else { giving_way.push((start, :start)) }
  for zone in survey.passing_places() {
    home = projection.position(survey.line[zone.first])
    if home != end and may_cover(marks.get(home)) {
      marks[home] = :pass
    } else {
      giving_way.push((home, :pass))
    }
  }

  // These move last, so that none takes the cell of a mark that needn't move. An empty cell is
  // better than a B's or an ='s.
  for (home, mark) in giving_way {
    room = projection.around(home).filter(at => at != end and may_cover(marks.get(at)))
    if room.min_by(at => marks.has(at)) is some(best) { marks[best] = mark }
  }

  marks
}

pub fn legend() -> List<tui.Run> {
  Mark.all.flat_map(mark => [
    tui.Run { text: mark.symbol, style: mark.style },
    tui.Run { text: " {mark.title} ", style: Style { dim: true } },
  ])
}
