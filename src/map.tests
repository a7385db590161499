import ./piece { Piece }
import ./samples { Sketch, Tangle, built, crossover, laps, left, pass_at_start }

fn drawn(pieces: [Piece], selected: [StepRange] = []) -> Frame {
  var frame = Frame.new((36, 8))
  draw(edit frame, Survey.of(pieces, :touring, :standing), selected)
  frame
}

const fast_left = Piece.bend(:left, :fast)

test "an oval is drawn with its start, a braking point and a passing place" {
  frame = drawn([:straight(8), left, :straight(4), left, :straight(8), fast_left, fast_left])
  expect frame.text().lines() == [
    "       ⣀⠤⠤⠤⠤⠤⠤B⠤⠤⠤⠤⠤⠤⠤⠤⠤⠤⠤⠤⠤⠤⠤⠤⢄⡀",
    "     ⡠⠊                         ⢱",
    "   ⢠⠊                           ⢸",
    "   ⡎                            B",
    "   ⡇                            ⢸",
    "   ⠘⢄                           ⢸",
    "     ⠑⢄                         ⡸",
    "       ⠉⠑⠒S⠒⠒⠒⠒⠒⠒⠒⠒⠒⠒⠒⠒P⠒⠒⠒⠒⠒⠒⠒⠒⠁",
  ]
}

test "an open end points the way that it faces" {
  expect drawn([:straight(2), fast_left]).text().contains("↑")
}

test "only the selected steps are highlighted" {
  frame = drawn([:straight(4), left, :straight(2)], selected: [StepRange { first: 19, end: 23 }])
  lit = frame.runs()
    .flat_map(row => row.filter(run => run.style.background == selection_background))
  expect 2 <= lit.size <= 3 and lit.all(run => run.text.char_count() == 1)
}

test "the road between two selected ranges isn't highlighted" {
  selected = [StepRange { first: 4, end: 8 }, StepRange { first: 20, end: 24 }]
  lit = drawn([:straight(10)], selected)
    .runs()
    .flat_map(row => row.filter(run => run.style.background == selection_background))
  expect lit.size == 2
}

test "a bridge isn't drawn as a clash" {
  text = drawn([:straight(5), left, :straight(1), left, :ramp(:up, 2), left, :straight(3)]).text()
  expect text.contains("=") and not text.contains("X")
}

test "every clash has an X on it, however small the map" (sketch: Sketch, width: u8, height: u8) {
  survey = Survey.of(built(sketch), :touring, :standing)
  var frame = Frame.new((width % 60 + 1, height % 20 + 1))
  draw(edit frame, survey, [StepRange { first: 0, end: survey.steps.size }])
  lines = frame.text().lines().map(line => line.char_list())
  projection = Projection.new(survey, frame.columns, frame.rows)
  for at, tile in survey.tiles {
    (x, y) = projection.dot(center_of(tile.square))
    if survey.crossings[at] == :clash { expect lines[y / 4][x / 2] == 'X' }
  }

  expect frame.text().contains("X") == survey.crossings.has(:clash)
}

// Returns the column and the row of each cell that shows one of these symbols, in reading order.
fn cells_with(frame: Frame, symbols: Str) -> List<(Int, Int)> {
  var cells = List<(Int, Int)>()
  for row, line in frame.text().lines() {
    for column, symbol in line.char_list() {
      if symbols.contains("{symbol}") { cells.push((column, row)) }
    }
  }

  cells
}

fn are_neighbors(one: (Int, Int), other: (Int, Int)) -> Bool {
  max((one.0 - other.0).abs(), (one.1 - other.1).abs()) == 1
}

// The map as it is on a terminal of 80 by 24.
fn usual_map(pieces: [Piece]) -> Frame {
  var frame = Frame.new((41, 12))
  draw(edit frame, Survey.of(pieces, :touring, :standing), [])
  frame
}

test "a passing place on the start line is shown next to the start" {
  frame = usual_map(pass_at_start)
  [start] = cells_with(frame, "S") else panic("there's one start")
  passes = cells_with(frame, "P")
  expect passes.size == 2 and passes.count(cell => are_neighbors(cell, start)) == 1
}

test "two passing places at a crossing are both shown" {
  has_bridge = each(true, false)
  frame = usual_map(crossover(has_bridge))
  expect cells_with(frame, "S") == [(36, 7)] and cells_with(frame, "P").size == 4
  if not has_bridge { expect cells_with(frame, "X") == [(23, 3), (17, 7), (23, 7)] }
}

fn Projection.true_cell(self, point: Point) -> (Int, Int) {
  (x, y) = @dot(point)
  (x / 2, y / 4)
}

fn check_marks(pieces: [Piece], columns: Int, rows: Int) {
  survey = Survey.of(pieces, :touring, :standing)
  var frame = Frame.new((columns, rows))
  draw(edit frame, survey, [])
  projection = Projection.new(survey, columns, rows)
  marked = cells_with(frame, "SPX→↑←↓")
  free = List
    .filled_by(columns * rows, at => (at % columns, at / columns))
    .filter(cell => not marked.has(cell))

  clashes = survey.squares_with(:clash).map(square => projection.true_cell(center_of(square)))
  expect Set.of(cells_with(frame, "X")) == Set.of(clashes)

  start = projection.true_cell(survey.line[0])
  check_giving_way([start], clashes, cells_with(frame, "S"), free)

  var ahead = clashes + [start]
  end = projection.true_cell(survey.line[survey.steps.size])
  if not survey.is_closed and not ahead.has(end) {
    expect cells_with(frame, "→↑←↓") == [end]
    ahead.push(end)
  }

  passes = survey.passing_places().map(zone => projection.true_cell(survey.line[zone.first]))
  check_giving_way(passes, ahead, cells_with(frame, "P"), free)
}

// Marks of one kind belong in `homes`, and give way to each other and to the cells in `ahead`.
fn check_giving_way(
  homes: [(Int, Int)],
  ahead: [(Int, Int)],
  shown: [(Int, Int)],
  free: [(Int, Int)],
) {
  var crowded_out = List<(Int, Int)>()
  for at, home in homes {
    if ahead.has(home) or homes[..at].has(home) {
      crowded_out.push(home)
    } else {
      expect shown.has(home)
    }
  }

  moved = shown.filter(cell => ahead.has(cell) or not homes.has(cell))
  expect moved.all(cell => crowded_out.any(home => are_neighbors(home, cell)))

  with_room = crowded_out.filter(home => free.any(cell => are_neighbors(home, cell)))
  expect with_room.size <= moved.size <= crowded_out.size
  for home in with_room {
    expect moved.count(cell => are_neighbors(home, cell)) >= with_room.count(other => other == home)
  }
}

test "the start and every passing place are shown wherever there's room" (
  tangle: Tangle,
  width: u8,
  height: u8,
) {
  check_marks(tangle.pieces(), width % 60 + 1, height % 20 + 1)
}

test "marks give way on the start line and at crossings, until they run out of room" {
  (columns, rows) = each((41, 12), (6, 3), (1, 1))
  check_marks(
    each(pass_at_start, crossover(true), crossover(false), laps(3), laps(12)),
    columns,
    rows,
  )
}
