// What a piece's row in the sequence says, however deep it is.
import ./design { Design }
import ./outline { Outline }
import ./piece { Piece }
import ./samples { Track }
import ./screen { after, end_key, typing }
import ./speed { km_per_hour }

fn nested(pieces: [Piece], depth: Size, is_locked: Bool) -> Design {
  var outline = Outline.of(pieces)
  if is_locked {
    for at in 0..pieces.size { outline.toggle_lock(at) }
  }

  if depth > 0 {
    outline.group(0, "a")
    for at in 2..=pieces.size { _ = outline.move_in(at) }
    for _ in 1..depth { outline.group(0, "a") }
  }

  Design { outline }
}

test "four sections deep, straights give their lengths" {
  keys = "s{"+".repeat(28)}{"ga\r".repeat(4)}jjjjy{"-".repeat(27)}"
  expect typing(keys).list()[4..8] == [
    "        straight 1200 m",
    "                     brake   0→184",
    "        straight 120 m",
    "                     brake 184→0",
  ]
}

test "five sections deep, bends give their sides" {
  pieces: List<Piece> = [
    :straight(10),
    :bend(:left, :sweeping),
    :bend(:right, :tight),
    :bend(:right, :sweeping),
  ]
  expect after(nested(pieces, 5, false), "").list()[5..] == [
    "       5› straight 400 m",
    "                     brake   0→153",
    "       5› sweeping left",
    "                     brake 153→58",
    "       5› tight right       58→58",
    "       5› sweeping right",
    "                     brake  58→0",
  ]
}

test "a lock and an X don't cut a row short" {
  second_line = "\n                 * X brake 153→0"
  (depth, last): (Size, Text) = each(
    (0, "ramp down 120 m  * X brake 153→0"),
    (1, "  ramp down 120 m{second_line}"),
    (2, "    ramp down 120 m{second_line}"),
    (5, "       5› ramp down 120 m{second_line}"),
    (12, "      12› ramp down 120 m{second_line}"),
  )
  pieces = List.filled(4, Piece.bend(:right, :sweeping)) + [Piece.ramp(:down, 40)]
  list = after(nested(pieces, depth, true), end_key).list().join("\n").trim_end()
  expect list.ends_with("\n{last}")
  expect list.words().list().join(" ").contains("sweeping right * X 0→153")
}

// Selects the last piece, and reads all that its row says.
fn check_last_row(pieces: [Piece], depth: Size, is_locked: Bool) {
  outcome = after(nested(pieces, depth, is_locked), end_key)
  (survey, last) = (outcome.app.editor.survey, pieces.size - 1)
  last_piece = PieceRange { first: last, end: last + 1 }
  StepRange { first, end } = survey.steps_of(last_piece)
  speeds = survey.squared_speeds.map(squared => km_per_hour(squared))

  var expected = pieces[last].label()
  if is_locked { expected += " *" }
  if survey.has_clash_in(last_piece) { expected += " X" }
  if survey.efforts[first..end].has(:brake) { expected += " brake" }
  expected += " {speeds[first]}→{speeds[end % speeds.size]}"

  said = ui.highlighted_text(outcome.frame).words().list().join(" ")
  indented = "  ".repeat(depth) + pieces[last].label()
  expect said == "{depth}› {expected}"
    or (said == expected and outcome.list().any(row => row.starts_with(indented)))
}

type Depth = Size where it <= 14

test "a piece's row has its depth, description, lock, X, braking and speeds" (
  before: Track,
  last: Piece,
  depth: Depth,
  is_locked: Bool,
  is_on_loop: Bool,
) {
  // After a full circle, the last piece has an X.
  circle = List.filled(if is_on_loop { 4 } else { 0 }, Piece.bend(:right, :sweeping))
  check_last_row(before + circle + [last], depth, is_locked)
}

test "the fullest row has them at any depth" {
  pieces = List.filled(4, Piece.bend(:right, :sweeping)) + [Piece.straight(50)]
  check_last_row(pieces, each(3, 4, 99, 999, 1000), true)
}
