import ./design { Design }
import ./export
import ./outline { Outline }
import ./samples { Sketch, built, design_of }
import ./screen {
  Outcome, after, end_key, escape_key, render, shift_down_key, shift_up_key, typing, up_key,
}

fn Outcome.closure_line(self) -> Text { @text().lines()[21] }

test "the screen lists the pieces and measures the gap" {
  shown = typing("su")
  expect shown.says("straight 80 m") and shown.says("ramp up 6 m")
  expect shown.says("Open: the start is 160 m west, 6 m down")
}

test "the gap is right whichever way the road ends up heading" {
  (keys, gap) = each(
    ("s++++++h", "320 m west, 40 m south, 180° round"),
    ("s++++++hs++++++", "40 m south, 180° round"),
    ("sl", "140 m west, 60 m south, 90° right"),
    ("d-r+", "140 m west, 100 m north, 3 m up, 90° left"),
    ("lll", "60 m east, 60 m south, 90° left"),
    ("s-r-r-r-", "20 m west, 20 m north, 90° right"),
    ("s-l-r-r-r-s", "180° round"),
    ("su", "160 m west, 6 m down"),
  )
  expect typing(keys).closure_line() == "Open: the start is {gap}"
}

// Walks the map's dotted line, from the road's end to the start, and then turns to face east.
fn way_back(survey: Survey) -> List<Text> {
  (from, to) = (survey.line[survey.steps.size], survey.line[0])
  climbed =
    survey.pieces.sum(piece => if piece is :ramp(slope, n) { 3 * n * slope.sign } else { 0 })
  lefts = survey.pieces.sum(piece => if piece is :bend(side, _) { side.sign } else { 0 })
  legs = [
    (from.x - to.x, "west"),
    (to.x - from.x, "east"),
    (from.y - to.y, "south"),
    (to.y - from.y, "north"),
    (F64(climbed), "down"),
    (F64(-climbed), "up"),
  ]
  var parts: List<Text> = legs.filter(leg => leg.0 > 0.0).map(leg => "{leg.0} m {leg.1}")
  if lefts % 4 != 0 {
    parts.push(["90° right", "180° round", "90° left"][lefts.floor_mod(4) - 1])
  }

  parts
}

test "the screen and the picture give the way back along the dotted line" (sketch: Sketch) {
  design = design_of(built(sketch))
  shown = after(design, "")
  parts = way_back(shown.app.editor.survey.value)
  expected: Text = if sketch.is_empty() {
    "No track yet"
  } else if parts.is_empty() {
    "Closed"
  } else {
    "Open: the start is {parts.join(", ")}"
  }

  expect shown.closure_line() == expected
  expect export.svg(design).contains(">{expected}<")
}

test "a circuit can be closed by hand from the gap" {
  expect typing("s++++++hs++++++h").closure_line() == "Closed"
}

test "an oval is closed" { expect typing("sllsll").says("Closed") }

test "a piece goes in below the selection, and can be moved" {
  expect typing("sl{up_key}r").titles() == ["straight 80 m", "medium right", "medium left"]
  expect typing("sl{shift_up_key}").titles() == ["medium left", "straight 80 m"]
  expect typing("slkJ+k-").titles() == ["tight left", "straight 120 m"]
}

test "sections are named, nested, mirrored and folded" {
  expect typing("ulgTop\rkgClimb\rjj>k").titles()
    == ["▾ Climb", "  ramp up 6 m", "  ▾ Top", "    medium left"]
  expect typing("hmf").titles() == ["▾ Hairpin", "  tight right", "  tight right"]
  expect typing("in 2\rs").titles() == ["▸ Chicane 2", "straight 80 m"]
}

test "a name that's blank or canceled makes no section" {
  expect typing("sg \r").says("Name the new section")
  expect typing("sgA{escape_key}").titles() == ["straight 80 m"]
}

test "a row shows braking, speeds and missing headroom" {
  expect ui.highlighted_text(typing("shs++++++++hs++++++kk").frame).words().list()
    == ["straight", "400", "m", "brake", "58→58"]
  expect ui.highlighted_text(typing("lllll").frame).contains(" X ")
  expect typing("lllll").says("X no headroom in 3 squares")
}

test "a refusal is explained until the next key" {
  expect typing("x").says("There's no track yet.")
  expect not typing("xv").says("There's no track yet.")
  expect typing("xv").says("formula car")
}

test "the help fits the screen, and no key has two jobs" {
  shown = typing("?")
  expect Command.all.all(command => shown.says("{command.key}  {command.title}"))
  expect shown.says("Esc closes") and shown.says("│ this. ")
  expect Set.of(Command.all.map(command => command.key)).size == Command.all.size
}

type Choices = List<u8> where it.size <= 40

test "any keys work at any size" (choices: Choices, columns: u8, rows: u8) {
  var app = App.new(Design {}), session = ui.Session.new((columns % 120, rows % 40))
  _ = render(edit session, edit app)
  for choice in choices {
    events = session.active_events()
    session.send_event(events[choice % events.size])
    _ = render(edit session, edit app)
    if session.has_quit() { return }
  }
}

test "mirroring a bend swings the map round" {
  expect typing("sls").says("↑") and typing("slskm").says("↓")
}

test "the selection's place and height are shown" {
  expect typing("suu").says("160–240 m, height 6→12 m")
}

test "an offer is previewed, and added at the end wherever the selection is" {
  expect typing("sllc").says("With this run: Closed")
  expect typing("sllkkc\rf").titles()[3..] == ["▾ Closing run", "  fast left", "  tight left"]
  expect typing("sllkkcjj\r").text().lines().has("Closed")
  expect typing("sllcjj\r").text() != typing("sllc\r").text()
}

test "an offer can be declined or undone" {
  expect typing("sllc{escape_key}").text() == typing("sll").text()
  expect typing("sllc\rz").text() == typing("sll").text()
}

test "it says why there's nothing to offer" {
  expect typing("c").says("There's no track yet.")
  expect typing("llllc").says("already closed")
  expect typing("s{"+".repeat(48)}{"y".repeat(9)}c").says("too far away")
}

test "a run that would add a clash is shown with a warning" {
  expect typing("s+l-l-s-l-c").text().count("X too low") > typing("sllc").text().count("X too low")
  expect typing("s+l-l-s-l-c").says("X no headroom")
}

test "Z redoes, G dissolves, and Shift with ↓ moves on past a like piece" {
  expect typing("slzZ").titles() == ["straight 80 m", "medium left"]
  expect typing("hG").titles() == ["tight left", "tight left"]
  expect typing("llskk{shift_down_key}{shift_down_key}").titles()
    == ["medium left", "straight 80 m", "medium left"]
}

const not_saved = "Not saved: the disk is full"

// A section is selected, so that every key that opens a screen or a dialog does so.
fn one_section() -> Design {
  Design { outline: Outline.section("Pit straight", [:straight(3)]) }
}

test "the warning of a failed save stays while runs are compared" {
  shown = after(one_section(), "c", not_saved)
  expect shown.says("Runs that close it") and shown.says(not_saved)
}

test "no key hides the warning of a failed save" {
  expect after(one_section(), "{each(Command.all).key}", not_saved).text().lines().has(not_saved)
}

// Returns the positions in the list of the rows that show a lock.
fn Outcome.marked_rows(self) -> List<Int> {
  var marked = List<Int>()
  for at, line in @list() {
    if line.contains("*") { marked.push(at) }
  }

  marked
}

test "L locks or unlocks the selected row, as a step to undo" {
  expect typing("slL").marked_rows() == [1] and typing("hLf").marked_rows() == [0]
  expect typing("slLL").text() == typing("sl").text()
    and typing("slLz").text() == typing("sl").text()
  expect typing("slLzZ").text() == typing("slL").text()
  expect typing("L").says("There's no track yet.")
}

test "a lock stays with its row, and stops no other key" {
  expect typing("slL+mKys").titles()
    == ["fast right", "fast right", "straight 80 m", "straight 80 m"]
  expect typing("slL+mKys").marked_rows() == [0, 1]
  expect typing("hLn 2\rgOuter\r").marked_rows() == [1]
}

test "a locked row shows * however long its name or deep its nesting" {
  name = each("Long ", "鈴鹿").repeat(20)
  shown = typing("lllllLg{name}\rL{"gA\r".repeat(each(0, 6))}{end_key}")
  expect shown.marked_rows().size == 2
}

test "the picture doesn't show locks" {
  var design = one_section()
  unlocked = export.svg(design)
  design.outline.toggle_lock(each(0, 1))
  expect export.svg(design) == unlocked
}
