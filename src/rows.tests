// What a piece's row in the sequence says, however deep it is.
import ./design { Design }
import ./outline { Outline }
import ./piece { Piece }
import ./screen { Outcome, after }

fn nested(pieces: [Piece], depth: Size, is_locked: Bool) -> Design {
  var outline = Outline.of(pieces)
  if is_locked {
    for at in 0..pieces.size { outline.toggle_lock(at) }
  }

  if depth > 0 {
    outline.group(0, "a")
    for at in 2..=pieces.size { _ = outline.move_in(at) }
    for _ in 1..depth { outline.group(0, "a") }
  }

  Design { outline }
}

// The lines of the list, with their indents.
fn Outcome.rows(self) -> List<Text> {
  @frame.text()
    .lines()[1..13]
    .map(line => line.split_text("│").list()[1].trim_suffix("┃").trim_end())
}

const end_key = "\x1b[F"

test "four sections deep, straights give their lengths" {
  keys = "s{"+".repeat(28)}{"ga\r".repeat(4)}jjjjy{"-".repeat(27)}"
  expect after(Design {}, keys).rows()[4..8] == [
    "        straight 1200 m",
    "                     brake   0→184",
    "        straight 120 m",
    "                     brake 184→0",
  ]
}

test "five sections deep, bends give their sides" {
  pieces: List<Piece> = [
    :straight(10),
    :bend(:left, :sweeping),
    :bend(:right, :tight),
    :bend(:right, :sweeping),
  ]
  expect after(nested(pieces, 5, false), "").rows()[5..] == [
    "       5› straight 400 m",
    "                     brake   0→153",
    "       5› sweeping left",
    "                     brake 153→58",
    "       5› tight right       58→58",
    "       5› sweeping right",
    "                     brake  58→0",
  ]
}

test "a lock and an X don't cut a row short" {
  second_line = "\n                 * X brake 153→0"
  (depth, last): (Size, Text) = each(
    (0, "ramp down 120 m  * X brake 153→0"),
    (1, "  ramp down 120 m{second_line}"),
    (2, "    ramp down 120 m{second_line}"),
    (5, "       5› ramp down 120 m{second_line}"),
    (12, "      12› ramp down 120 m{second_line}"),
  )
  pieces = List.filled(4, Piece.bend(:right, :sweeping)) + [Piece.ramp(:down, 40)]
  list = after(nested(pieces, depth, true), end_key).rows().join("\n").trim_end()
  expect list.ends_with("\n{last}")
  expect list.words().list().join(" ").contains("sweeping right * X 0→153")
}
