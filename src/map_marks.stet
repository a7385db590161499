// Decides which cell of the map each mark goes in, so that one doesn't hide another.
import ./pose { Heading }
import ./survey { Point, Survey, center_of }

// The arrow is at an open road's end.
pub type Mark = start | brake | pass | bridge | clash | arrow(Heading)

pub data Position { column: Int, row: Int }

// Returns each mark with its true place. A mark covers an earlier one, unless it gives way to it.
fn marks_of(survey: Survey) -> List<(Mark, Point)> {
  var marks = List<(Mark, Point)>()
  for zone in survey.zones { marks.push((:brake, survey.line[zone.first])) }
  for square in survey.squares_with(:bridge) { marks.push((:bridge, center_of(square))) }
  if not survey.is_closed {
    marks.push((:arrow(survey.end.heading), survey.line[survey.steps.size]))
  }

  for square in survey.squares_with(:clash) { marks.push((:clash, center_of(square))) }
  marks.push((:start, survey.line[0]))
  for zone in survey.passing_places() { marks.push((:pass, survey.line[zone.first])) }
  marks
}

table gives_way(mark: Mark, earlier: Mark) -> Bool {
  :start | :clash                                 => true
  :pass  | :clash or :start or :pass or :arrow(_) => true
  _      | _                                      => false
}

// `position_of` finds a point's cell on a map that has so many columns and rows.
pub fn place(
  survey: Survey,
  columns: Int,
  rows: Int,
  position_of: fn(Point) -> Position,
) -> Map<Position, Mark> {
  var placed = Map<Position, Mark>(), giving_way = List<(Mark, Position)>()
  for (mark, point) in marks_of(survey) {
    home = position_of(point)
    if placed.get(home) is some(earlier) and gives_way(mark, earlier) {
      giving_way.push((mark, home))
    } else {
      placed[home] = mark
    }
  }

  // These move last, so that none takes the cell of a mark that needn't move. An empty cell is
  // better than a B's or an ='s.
  for (mark, home) in giving_way {
    room = around(home, columns, rows).filter(at => placed.get(at) is none | some(:brake | :bridge))
    if room.min_by(at => placed.has(at)) is some(best) { placed[best] = mark }
  }

  placed
}

// Returns the cells around one that are on the map, nearest first.
fn around(home: Position, columns: Int, rows: Int) -> List<Position> {
  [(-1, 0), (1, 0), (0, -1), (0, 1), (-1, -1), (1, -1), (-1, 1), (1, 1)]
    .map(((across, down)) => Position { column: home.column + across, row: home.row + down })
    .filter(at => 0 <= at.column < columns and 0 <= at.row < rows)
}
