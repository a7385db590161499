// Draws the track from above in Braille dots, with north at the top. All of it always fits.
import extra/tui { Frame, Style }
import ./braking { Effort }
import ./map_marks { Mark, Position }
import ./ranges { StepRange }
import ./survey { Point, Survey, center_of }

pub table effort_color(effort: Effort) -> tui.Color {
  :throttle => :green
  :hold     => :yellow
  :brake    => :red
}

pub const selection_background = tui.Color.numbered(238)

table symbol_of(mark: Mark) -> Str {
  :start         => "S"
  :brake         => "B"
  :pass          => "P"
  :bridge        => "="
  :clash         => "X"
  :arrow(:east)  => "→"
  :arrow(:north) => "↑"
  :arrow(:west)  => "←"
  :arrow(:south) => "↓"
}

table style_of(mark: Mark) -> Style {
  :start    => Style { color: :black, background: :white }
  :brake    => Style { color: :red, bold: true }
  :pass     => Style { color: :black, background: :cyan }
  :bridge   => Style { color: :blue, bold: true }
  :clash    => Style { color: :white, background: :red, bold: true }
  :arrow(_) => Style { bold: true }
}

// This stops a short track from being blown up to fill the map.
const max_dots_per_meter = 0.2

// A character has 2 by 4 dots, which are about as far apart across as down.
type Projection { middle: Point, dots_per_meter: F64, width: Int, height: Int }

fn Projection.new(survey: Survey, columns: Int, rows: Int) -> Projection {
  (low, high) = (survey.southwest, survey.northeast)
  (width, height) = (2 * columns, 4 * rows)
  fitting = min(F64(width) / (high.x - low.x), F64(height) / (high.y - low.y))
  Projection {
    middle: Point { x: (low.x + high.x) / 2.0, y: (low.y + high.y) / 2.0 },
    dots_per_meter: min(fitting, max_dots_per_meter),
    width,
    height,
  }
}

fn Projection.dot(self, point: Point) -> (Int, Int) {
  x = F64(@width) / 2.0 + (point.x - @middle.x) * @dots_per_meter
  y = F64(@height) / 2.0 - (point.y - @middle.y) * @dots_per_meter
  (x.to_int_clamped(0, @width - 1), y.to_int_clamped(0, @height - 1))
}

fn Projection.position(self, point: Point) -> Position {
  (x, y) = @dot(point)
  Position { column: x / 2, row: y / 4 }
}

// Visits every `spacing`th dot of a line.
fn Projection.each_dot(self, from: Point, to: Point, spacing: Int, visit: fn(Int, Int)) {
  ((x0, y0), (x1, y1)) = (@dot(from), @dot(to))
  count = max(max((x1 - x0).abs(), (y1 - y0).abs()), 1)
  for at in 0..=count by spacing {
    visit(x0 + (x1 - x0) * at / count, y0 + (y1 - y0) * at / count)
  }
}

// A cell with no effort has only the dotted line of the gap.
type Cell { dots: u8 = 0, effort: Effort? = none, is_selected: Bool = false }

const dot_bits: [[u8; 4]; 2] = [[0x01, 0x02, 0x04, 0x40], [0x08, 0x10, 0x20, 0x80]]

pub fn draw(edit frame: Frame, survey: Survey, selected: [StepRange]) {
  if frame.columns == 0 or frame.rows == 0 { return }
  projection = Projection.new(survey, frame.columns, frame.rows)
  for at, cell in road_cells(survey, selected, projection) {
    if cell.dots == 0 { continue }
    braille = Char.of(0x2800 + u32(cell.dots)) else panic("it's in the Braille block")
    style = Style {
      color: if cell.effort is some(effort) { effort_color(effort) } else { :usual },
      background: if cell.is_selected { selection_background } else { :usual },
      bold: cell.is_selected,
      dim: cell.effort is none,
    }

    frame.put(at % frame.columns, at / frame.columns, "{braille}", style)
  }

  marks = map_marks.place(survey, frame.columns, frame.rows, point => projection.position(point))
  for at, mark in marks {
    frame.put(at.column, at.row, symbol_of(mark), style_of(mark))
  }
}

fn road_cells(survey: Survey, selected: [StepRange], projection: Projection) -> List<Cell> {
  columns = projection.width / 2
  var cells = List.filled(columns * (projection.height / 4), Cell {})
  if not survey.is_closed {
    projection.each_dot(survey.line[survey.steps.size], survey.line[0], 4, (x, y) => {
      cells[y / 4 * columns + x / 2].dots |= dot_bits[x % 2][y % 4]
    })
  }

  for at, effort in survey.efforts {
    projection.each_dot(survey.line[at], survey.line[at + 1], 1, (x, y) => {
      edit cell = cells[y / 4 * columns + x / 2]
      cell.dots |= dot_bits[x % 2][y % 4]
      if cell.effort != :brake { cell.effort = effort }
      if selected.any(range => range.has(at)) { cell.is_selected = true }
    })
  }

  cells
}

pub fn legend() -> List<tui.Run> {
  titles: List<(Mark, Str)> = [
    (:start, "start"),
    (:brake, "brake"),
    (:pass, "pass"),
    (:bridge, "bridge"),
    (:clash, "too low"),
  ]
  titles.flat_map(((mark, title)) => [
    tui.Run { text: symbol_of(mark), style: style_of(mark) },
    tui.Run { text: " {title} ", style: Style { dim: true } },
  ])
}
