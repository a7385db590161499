// A Session runs the view with no terminal.
import ./design { Design }
import ./export
import ./outline { Outline }
import ./samples { Sketch, built, design_of }

const up = "\x1b[A"
const shift_up = "\x1b[1;2A"
const end_key = "\x1b[F"
const escape = "\x1b"

fn render(edit session: ui.Session, edit app: App) -> tui.Frame {
  session.render((edit provider) => with ui.View = edit provider { show(edit app) })
}

fn frame_after(keys: Str) -> tui.Frame {
  var app = App.new(Design {}), session = ui.Session.new((80, 24))
  session.send_keys(keys, uses_alt: false)
  render(edit session, edit app)
}

fn screen_after(keys: Str) -> Text { frame_after(keys).text() }

fn closure_line(screen: Str) -> Text { screen.lines()[21] }

// Returns the titles in the list, without the columns to their right.
fn rows_after(keys: Str) -> List<Text> {
  screen_after(keys).lines()[1..13].filter_map(line => {
    title: Text = line.char_list()[1..22].map(char => "{char}").join("").trim_end()
    if title.is_empty() { none } else { title }
  })
}

test "the screen lists the pieces and measures the gap" {
  screen = screen_after("su")
  expect screen.contains("straight 80 m") and screen.contains("ramp up 6 m")
  expect screen.contains("Open: the start is 160 m west, 6 m down")
}

test "the gap is right whichever way the road ends up heading" {
  (keys, gap) = each(
    ("s++++++h", "320 m west, 40 m south, 180° round"),
    ("s++++++hs++++++", "40 m south, 180° round"),
    ("sl", "140 m west, 60 m south, 90° right"),
    ("d-r+", "140 m west, 100 m north, 3 m up, 90° left"),
    ("lll", "60 m east, 60 m south, 90° left"),
    ("s-r-r-r-", "20 m west, 20 m north, 90° right"),
    ("s-l-r-r-r-s", "180° round"),
    ("su", "160 m west, 6 m down"),
  )
  expect closure_line(screen_after(keys)) == "Open: the start is {gap}"
}

// Walks the map's dotted line, from the road's end to the start, and then turns to face east.
fn way_back(survey: Survey) -> List<Text> {
  (from, to) = (survey.line[survey.steps.size], survey.line[0])
  climbed =
    survey.pieces.sum(piece => if piece is :ramp(slope, n) { 3 * n * slope.sign } else { 0 })
  lefts = survey.pieces.sum(piece => if piece is :bend(side, _) { side.sign } else { 0 })
  legs = [
    (from.x - to.x, "west"),
    (to.x - from.x, "east"),
    (from.y - to.y, "south"),
    (to.y - from.y, "north"),
    (F64(climbed), "down"),
    (F64(-climbed), "up"),
  ]
  var parts: List<Text> = legs.filter(leg => leg.0 > 0.0).map(leg => "{leg.0} m {leg.1}")
  if lefts % 4 != 0 {
    parts.push(["90° right", "180° round", "90° left"][lefts.floor_mod(4) - 1])
  }

  parts
}

test "the screen and the picture give the way back along the dotted line" (sketch: Sketch) {
  design = design_of(built(sketch))
  var app = App.new(design), session = ui.Session.new((80, 24))
  parts = way_back(app.editor.survey.value)
  expected: Text = if sketch.is_empty() {
    "No track yet"
  } else if parts.is_empty() {
    "Closed"
  } else {
    "Open: the start is {parts.join(", ")}"
  }

  expect closure_line(render(edit session, edit app).text()) == expected
  expect export.svg(design).contains(">{expected}<")
}

test "a circuit can be closed by hand from the gap" {
  expect closure_line(screen_after("s++++++hs++++++h")) == "Closed"
}

test "an oval is closed" { expect screen_after("sllsll").contains("Closed") }

test "a piece goes in below the selection, and can be moved" {
  expect rows_after("sl{up}r") == ["straight 80 m", "medium right", "medium left"]
  expect rows_after("sl{shift_up}") == ["medium left", "straight 80 m"]
  expect rows_after("slkJ+k-") == ["tight left", "straight 120 m"]
}

test "sections are named, nested, mirrored and folded" {
  expect rows_after("ulgTop\rkgClimb\rjj>k")
    == ["▾ Climb", "  ramp up 6 m", "  ▾ Top", "    medium left"]
  expect rows_after("hmf") == ["▾ Hairpin", "  tight right", "  tight right"]
  expect rows_after("in 2\rs") == ["▸ Chicane 2", "straight 80 m"]
}

test "a name that's blank or canceled makes no section" {
  expect screen_after("sg \r").contains("Name the new section")
  expect rows_after("sgA{escape}") == ["straight 80 m"]
}

test "a row shows braking, speeds and missing headroom" {
  expect ui.highlighted_text(frame_after("shs++++++++hs++++++kk")).words().list()
    == ["straight", "400", "m", "brake", "58→58"]
  expect ui.highlighted_text(frame_after("lllll")).contains(" X ")
  expect screen_after("lllll").contains("X no headroom in 3 squares")
}

test "a refusal is explained until the next key" {
  expect screen_after("x").contains("There's no track yet.")
  expect not screen_after("xv").contains("There's no track yet.")
  expect screen_after("xv").contains("formula car")
}

test "the help fits the screen, and no key has two jobs" {
  screen = screen_after("?")
  expect Command.all.all(command => screen.contains("{command.key}  {command.title}"))
  expect screen.contains("Esc closes") and screen.contains("│ this. ")
  expect Set.of(Command.all.map(command => command.key)).size == Command.all.size
}

type Choices = List<u8> where it.size <= 40

test "any keys work at any size" (choices: Choices, columns: u8, rows: u8) {
  var app = App.new(Design {}), session = ui.Session.new((columns % 120, rows % 40))
  _ = render(edit session, edit app)
  for choice in choices {
    events = session.active_events()
    session.send_event(events[choice % events.size])
    _ = render(edit session, edit app)
    if session.has_quit() { return }
  }
}

test "mirroring a bend swings the map round" {
  expect screen_after("sls").contains("↑") and screen_after("slskm").contains("↓")
}

test "the selection's place and height are shown" {
  expect screen_after("suu").contains("160–240 m, height 6→12 m")
}

test "an offer is previewed, and added at the end wherever the selection is" {
  expect screen_after("sllc").contains("With this run: Closed")
  expect rows_after("sllkkc\rf")[3..] == ["▾ Closing run", "  fast left", "  tight left"]
  expect screen_after("sllkkcjj\r").lines().has("Closed")
  expect screen_after("sllcjj\r") != screen_after("sllc\r")
}

test "an offer can be declined or undone" {
  expect screen_after("sllc{escape}") == screen_after("sll")
  expect screen_after("sllc\rz") == screen_after("sll")
}

test "it says why there's nothing to offer" {
  expect screen_after("c").contains("There's no track yet.")
  expect screen_after("llllc").contains("already closed")
  expect screen_after("s{"+".repeat(48)}{"y".repeat(9)}c").contains("too far away")
}

test "a run that would add a clash is shown with a warning" {
  expect screen_after("s+l-l-s-l-c").count("X too low") > screen_after("sllc").count("X too low")
  expect screen_after("s+l-l-s-l-c").contains("X no headroom")
}

test "Z redoes, G dissolves, and Shift with ↓ moves on past a like piece" {
  expect rows_after("slzZ") == ["straight 80 m", "medium left"]
  expect rows_after("hG") == ["tight left", "tight left"]
  expect rows_after("llskk\x1b[1;2B\x1b[1;2B") == ["medium left", "straight 80 m", "medium left"]
}

const not_saved = "Not saved: the disk is full"

// A section is selected, so that every key that opens a screen or a dialog does so.
fn unsaved_screen_after(keys: Str) -> Text {
  design = Design { outline: Outline.section("Pit straight", [:straight(3)]) }
  var app = App { ..App.new(design), save_warning: not_saved }, session = ui.Session.new((80, 24))
  session.send_keys(keys, uses_alt: false)
  render(edit session, edit app).text()
}

test "the warning of a failed save stays while runs are compared" {
  screen = unsaved_screen_after("c")
  expect screen.contains("Runs that close it") and screen.contains(not_saved)
}

test "no key hides the warning of a failed save" {
  expect unsaved_screen_after("{each(Command.all).key}").lines().has(not_saved)
}

// Returns the positions in the list of the rows that show a lock.
fn marked_rows(screen: Str) -> List<Int> {
  var marked = List<Int>()
  for at, line in screen.lines()[1..13] {
    if line.contains("*") { marked.push(at) }
  }

  marked
}

test "L locks or unlocks the selected row, as a step to undo" {
  expect marked_rows(screen_after("slL")) == [1] and marked_rows(screen_after("hLf")) == [0]
  expect screen_after("slLL") == screen_after("sl") and screen_after("slLz") == screen_after("sl")
  expect screen_after("slLzZ") == screen_after("slL")
  expect screen_after("L").contains("There's no track yet.")
}

test "a lock stays with its row, and stops no other key" {
  expect rows_after("slL+mKys") == ["fast right", "fast right", "straight 80 m", "straight 80 m"]
  expect marked_rows(screen_after("slL+mKys")) == [0, 1]
  expect marked_rows(screen_after("hLn 2\rgOuter\r")) == [1]
}

test "a locked row shows * however long its name or deep its nesting" {
  name = each("Long ", "鈴鹿").repeat(20)
  screen = screen_after("lllllLg{name}\rL{"gA\r".repeat(each(0, 6))}{end_key}")
  expect marked_rows(screen).size == 2
}

test "the picture doesn't show locks" {
  var design = Design { outline: Outline.section("Pit straight", [:straight(3)]) }
  unlocked = export.svg(design)
  design.outline.toggle_lock(each(0, 1))
  expect export.svg(design) == unlocked
}
