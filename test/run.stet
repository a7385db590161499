// Types into the built program, PROGRAM, on a terminal of its own, and checks what it draws.
//
// Whole screens are tested with a ui.Session. This is for real files, and a track of real size.
import exec
import file_details
import io
import net
import settings
import tasks
import unix { SignalKind }
import extra/tui
import /src/design { Design }
import /src/outline { Outline }
import /src/piece { Piece }

// Plays the program's output on `screen`, which is a terminal emulator, until that shows `text`.
fn wait_for(terminal: net.Conn, edit screen: tui.Pane, text: Str) {
  while not screen.frame(0).text().contains(text) {
    output = tasks.limit_waits(10s, () => terminal.next()) catch _ { none }
    _ = screen.push(output else panic("it didn't show {text}, but {screen.frame(0).text()}"))
  }
}

// The program can't end while the terminal's buffer is full.
fn read_to_end(terminal: net.Conn) -> List<u8> {
  var output = List<u8>()
  while tasks.limit_waits(10s, () => terminal.next()) is some(more) { output.extend(more) }
  output
}

fn wait_for_save(file: Path, text: Str) {
  began = Clock.monotonic()
  while not io.read(file).contains(text) {
    if Clock.monotonic() - began > 10s { panic("it didn't save {text}") }
    _ = tasks.sleep(50ms)
  }
}

fn terminal_of(child: exec.Child) -> net.ConnId {
  Exec.stream(child, :input) else panic("it has no terminal")
}

// Opens a design from work/, and for each step types its keys and waits for its text. It's left
// running.
fn start_editing(file: Str, steps: [(Str, Str)]) -> exec.Child {
  program = settings.program("PROGRAM") else panic("PROGRAM isn't set")
  options = exec.Start {
    input: :terminal,
    output: :terminal,
    error: :terminal,
    folder: "work",
    rows: 24,
    columns: 80,
    input_permit: exec.any_input(),
  }

  :started(child) =
    exec.start("{program} {exec.any_argument(file)}", options) else panic("it didn't start")
  terminal = terminal_of(child)
  var screen = tui.Pane.new(80, 24, 0)
  wait_for(terminal, edit screen, "Sequence")
  for (keys, text) in steps {
    terminal.add(keys.bytes)
    wait_for(terminal, edit screen, text)
  }

  child
}

fn edit_design(file: Str, steps: [(Str, Str)]) {
  child = start_editing(file, steps)
  terminal = terminal_of(child)
  terminal.add("q".bytes)
  _ = read_to_end(terminal)
  if not exec.wait_for_end(child) is :exited(0) { panic("it didn't end cleanly") }
}

fn save_design(file: Path, pieces: [Piece]) {
  io.save(file, Design { outline: Outline.of(pieces) }.to_json())
}

fn repeated(count: Size, pieces: [Piece]) -> List<Piece> {
  List.filled(count, copy pieces).flatten()
}

// These 10,000 pieces go round one square again and again.
fn large_track() -> List<Piece> { repeated(5000, [:straight(10), :bend(:left, :tight)]) }

// The picture of these 30,000 pieces takes longer to draw than a signal allows.
fn huge_track() -> List<Piece> {
  repeated(7500, [:straight(50), :bend(:left, :tight), :straight(50), :bend(:right, :tight)])
}

fn close_a_new_design() {
  edit_design("designs/track.json", [
    ("s++++++++h", "Open"),
    ("c", "With this run"),
    ("\re", "Exported track.svg"),
  ])
  if not io.read_text("work/track.svg").contains(">P1<") { panic("no passing place is marked") }
  edit_design("designs/track.json", [("", "Closed"), ("x", "Open")])
}

fn close_a_large_track_with_a_run() {
  save_design("work/designs/track.json", large_track())
  edit_design("designs/track.json", [
    ("", "no headroom in 44 squares"),
    ("x", "Open"),
    ("R", "km/h, rolling start"),
    ("c", "With this run"),
    ("\re", "Exported track.svg"),
  ])
}

fn close_a_large_track_with_a_fit() {
  save_design("work/designs/track.json", large_track())
  edit_design("designs/track.json", [
    ("+", "Open"),
    ("F", "Piece 1: straight 440→400 m"),
    ("\r", "\nClosed"),
  ])
}

// Presses F on an oval of 1,000 pieces, whose way back ends with `odd_piece`.
fn fit_within_a_second(odd_piece: Piece, answer: Str) {
  (out, back) = (repeated(498, [:straight(2)]), repeated(497, [:straight(2)]) + [odd_piece])
  bends = repeated(2, [:bend(:left, :medium)])
  save_design("work/long.json", out + bends + back + bends)

  child = start_editing("long.json", [])
  var screen = tui.Pane.new(80, 24, 0)
  pressed = Clock.monotonic()
  terminal_of(child).add("F".bytes)
  wait_for(terminal_of(child), edit screen, answer)
  if Clock.monotonic() - pressed > 1s { panic("F took over a second to show {answer}") }
  Net.close(terminal_of(child))
  _ = exec.wait_for_end(child)
}

fn answer_fits_quickly() {
  fit_within_a_second(:straight(5), "Piece 5: straight 80→200 m")
  fit_within_a_second(:ramp(:up, 2), "No fit of up to three pieces closes it.")
}

// The limits in package.stet decide which links are followed, and only the built program has them.
fn edit_through_links() {
  io.make_folders("elsewhere")
  file_details.make_symlink("../elsewhere", "work/synced")
  file_details.make_symlink("../elsewhere/oval.json", "work/current.json")
  edit_design("synced/oval.json", [("lllle", "Exported oval.svg")])
  edit_design("current.json", [("", "Closed"), ("xe", "Exported current.svg")])
  edit_design("../elsewhere/oval.json", [("", "Open")])
}

// Only a real terminal can be closed, and the limits have to allow the spare.
fn hang_up_with_unsaved_work() {
  save_design("work/designs/large.json", large_track())
  file_details.make_symlink("../nowhere", "work/large.unsaved.json")
  child = start_editing("designs/large.json", [])
  io.save("work/designs/large.json", "junk")
  terminal = terminal_of(child)
  terminal.add("v".bytes)
  var screen = tui.Pane.new(80, 24, 0)
  wait_for(terminal, edit screen, "Not saved")
  Net.close(terminal)
  if not exec.wait_for_end(child) is :killed(1) { panic("it didn't end by SIGHUP") }
  if io.exists("nowhere") { panic("the spare went through a link") }
  edit_design("large.2.unsaved.json", [("", "no headroom in 44 squares"), ("", "formula car")])
}

// A named pipe blocks whoever reads it, and only a real disk has them.
fn end_with_a_pipe_for_a_file() {
  child = start_editing("piped.json", [("se", "Exported piped.svg")])
  io.remove("work/piped.json")
  file_details.make_pipe("work/piped.json", 0o600)
  Net.close(terminal_of(child))
  _ = exec.wait_for_end(child)
  edit_design("piped.unsaved.json", [("", "straight 80 m")])
}

// Replaces the design's file before or after an edit is saved, types keys, and sends a signal.
fn signal_while_busy(keys: Str, signal: SignalKind, is_saved_first: Bool) {
  save_design("work/big.json", huge_track())
  io.save("work/big.svg", "earlier")
  names = io.list_names("work")
  child = start_editing("big.json", [])
  terminal = terminal_of(child)
  if not is_saved_first { io.save("work/big.json", "junk") }
  terminal.add("v".bytes)
  if is_saved_first {
    wait_for_save("work/big.json", "formula")
    io.update("work/big.json", _ => copy "junk".bytes)
  } else {
    var screen = tui.Pane.new(80, 24, 0)
    wait_for(terminal, edit screen, "Not saved")
  }

  terminal.add(keys.bytes)
  _ = tasks.sleep(500ms)
  if Exec.signal(child, signal, false) is not :done { panic("it couldn't be signaled") }
  output = read_to_end(terminal).utf8_lossy()
  if not output.contains("big.unsaved.json") {
    panic("{signal.name} during {keys} left no spare: {output.last_bytes(200)}")
  }

  :killed(number) = exec.wait_for_end(child) else panic("it didn't end by a signal")
  if 128 + number != signal.exit_code() { panic("it ended by another signal") }

  spare = io.read_text("work/big.unsaved.json")
  if spare.count(`"piece"`) != 30_000 or not spare.contains("formula") {
    panic("the spare lacks some work")
  }

  io.remove("work/big.unsaved.json")
  picture = io.read_text("work/big.svg")
  if picture != "earlier" and not picture.ends_with("</svg>\n") { panic("the picture is damaged") }
  if io.read_text("work/big.json") != "junk" { panic("another's file was replaced") }
  if io.list_names("work") != names { panic("a file was left behind") }
}

fn signal_during_exports() {
  for signal in [SignalKind.hup, :int, :quit, :term] {
    for is_saved_first in [false, true] { signal_while_busy("e", signal, is_saved_first) }
  }

  signal_while_busy("e" + "v".repeat(30), :term, false)
}

fn signal_during_searches() {
  for search in ["c", "F"] { signal_while_busy(search, :term, false) }
}

// Exports a new design, replaces its file from outside, adds a piece and quits. Returns the last of
// the output, and how the program ended.
fn export_and_lose_file(file: Str) -> (Text, exec.StopResult) {
  child = start_editing(file, [("se", "Exported")])
  path: Path = "work"
  io.save(path.inside(file) else panic("it's a relative path"), "junk")
  terminal_of(child).add("sq".bytes)
  output = read_to_end(terminal_of(child)).utf8_lossy()
  (output, exec.wait_for_end(child))
}

// Only the built program has the limits that a picture and a spare must get past.
fn export_and_spare(file: Str, name: Str) {
  (output, _) = export_and_lose_file(file)
  if output.contains("Limits") or not output.contains("{name}.unsaved.json") {
    panic("a NAME of {name.size} bytes got no spare")
  }

  if not io.read("work/{name}.svg").starts_with("<svg") { panic("it isn't a picture") }
  if io.read_text("work/{name}.unsaved.json").count("straight") != 2 {
    panic("the spare lacks some work")
  }

  io.remove("work/{name}.unsaved.json")
}

// The longest NAME here gives a spare's name all the 255 bytes that a disk allows.
fn use_long_names() {
  for length in 200..=242 {
    name = "x".repeat(length)
    for file in ["{name}.json", "designs/{name}.json", name] { export_and_spare(file, name) }
    accented = "x".repeat(length % 2) + "é".repeat(length / 2)
    export_and_spare("{accented}.json", accented)
  }
}

// The design's file takes all 255 bytes, so there's room for a picture's name but not a spare's.
fn end_with_a_name_too_long_for_a_spare() {
  name = "x".repeat(250)
  earlier = io.list_names("work")
  (output, ending) = export_and_lose_file("{name}.json")
  if ending is not :exited(1) { panic("it didn't exit with 1") }
  if output.contains("Limits") or output.count(`"straight":2`) != 2 {
    panic("it didn't print the design cleanly: {output.last_bytes(1000)}")
  }

  if not io.read("work/{name}.svg").starts_with("<svg") { panic("it isn't a picture") }
  added = io.list_names("work").filter(file => not earlier.has(file))
  if added != ["{name}.json", "{name}.svg"] { panic("it left {added}") }
}

fn main() {
  io.make_folders("work/designs")
  close_a_new_design()
  close_a_large_track_with_a_run()
  close_a_large_track_with_a_fit()
  answer_fits_quickly()
  edit_through_links()
  hang_up_with_unsaved_work()
  end_with_a_pipe_for_a_file()
  use_long_names()
  end_with_a_name_too_long_for_a_spare()
  signal_during_exports()
  signal_during_searches()
}
