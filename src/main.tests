// These tests run the real main on a fake terminal. Time is simulated, so waiting takes no time.
import file_details
import sockets { FakeSignals }
import system { FakeDisk, FakeEnv, FakeLog, FakeStdin, FakeStdout }
import unix { FakeTerminal }
import ./design { Design }
import ./outline { Outline }
import ./piece { Piece }

with Env = FakeEnv { vars: Map(), arguments: ["track.json"] },
  Fs, Disk, FileInfo, FileControl = FakeDisk.new(),
  Log = FakeLog.new(),
  Signals = FakeSignals.new(),
  Stdin = FakeStdin { input: [], stays_open: true },
  Stdout, Console = FakeStdout.new(),
  Terminal = FakeTerminal.new()

fn saved_pieces() -> List<Piece> { DesignFile.open("track.json").design.pieces() }

test "q quits, the terminal is put back, and the next run carries on" {
  // If the q were lost, the program would rightly keep running.
  run_as_written()
  Stdin.after(1s, "s")
  Stdin.after(2s, "q")
  expect main() == 0 and Terminal.mode is :normal
  expect Stdout.out.contains("straight")

  Stdin.after(1s, "uq")
  expect main() == 0 and saved_pieces() == [:straight(2), :ramp(:up, 2)]
}

test "looking without editing makes no file" {
  run_as_written()
  Stdin.after(1s, "q")
  expect main() == 0 and not Fs.files.has("track.json")
}

test "nor does F or L in a new design" {
  run_as_written()
  Stdin.after(1s, each("F", "L"))
  Stdin.after(2s, "q")
  expect main() == 0 and not Fs.files.has("track.json")
}

test "Ctrl-C isn't a success, but the work is saved" {
  run_as_written()
  Stdin.after(1s, "s\x03")
  expect main() == 130 and saved_pieces() == [:straight(2)]
}

test "the terminal is put back after SIGTERM, and the work is saved" {
  run_as_written()  // If the signal were lost, the program would rightly keep running.
  Stdin.after(990ms, "s")
  Signals.after(1s, :term)
  _ = main()
  expect Terminal.mode is :normal and Signals.exit_signal == :term
  expect saved_pieces() == [:straight(2)]
}

test "a design that can't be saved gets a warning, and is printed at the end" {
  run_as_written()
  Fs.free_bytes = 0
  Stdin.after(1s, "s")
  Stdin.after(2s, "q")
  expect main() == 1
  expect Stdout.out.contains("Not saved") and Stdout.out.contains(`"straight":2`)
}

test "a file that isn't a design is left alone" {
  run_as_written()
  contents = each(
    "shopping list",
    `{"name":"another program's"}`,
    `{"car":"kart","outline":{"rows":[{"depth":1,"entry":{"piece":{"straight":1}}}]}}`,
    `{"car":"kart","outline":{"rows":[{"depth":0,"entry":{"piece":{"straight":0}}}]}}`,
  )
  Fs.files["track.json"] = copy contents.bytes
  Stdin.after(1s, "sq")
  expect main() == 1 and Fs.files["track.json"] == contents
  expect Log.lines.any(line => line.contains("can't read the design"))
}

test "it says so if there's no terminal" {
  Terminal.attached = false
  expect main() == 1 and Log.lines.any(line => line.contains("can't use the terminal"))
}

test "e exports a picture that's named after the design" {
  run_as_written()
  Stdin.after(1s, "lllle")
  Stdin.after(2s, "q")
  expect main() == 0 and Stdout.out.contains("Exported track.svg")
  expect Fs.files["track.svg"].contains(">Closed<")
}

test "the picture's caption gives the gap" {
  run_as_written()
  Stdin.after(1s, "s++++++he")
  Stdin.after(2s, "q")
  expect main() == 0
  expect Fs.files["track.svg"].contains(">Open: the start is 320 m west, 40 m south, 180° round<")
}

test "a picture never takes the place of a design that isn't saved yet" {
  run_as_written()
  Env.arguments = ["track.svg"]
  Stdin.after(1s, "se")
  Stdin.after(2s, "q")
  expect main() == 0 and DesignFile.open("track.svg").design.pieces() == [:straight(2)]
}

test "a picture never takes the place of a new design that's reached through a link" {
  run_as_written()
  file_details.make_symlink("track.svg", "track.json")
  Stdin.after(1s, "se")
  Stdin.after(2s, "q")
  expect main() == 0 and saved_pieces() == [:straight(2)]
}

test "an export is refused whatever name the design has for the picture's file" {
  run_as_written()
  Fs.ignores_case = true  // as on a Mac
  file_details.make_symlink("track.svg", "track.json")
  file_details.make_symlink("track.json", "track")
  file_details.make_symlink(".", "again")
  name = each("track.json", "./track.json", "TRACK.JSON", "track", "again/track.json")
  Env.arguments = [name]
  if each(false, true) { io.save("track.svg", Design {}.to_json()) }
  Stdin.after(1s, "se")
  Stdin.after(2s, "q")
  expect main() == 0 and Stdout.out.contains("Not exported")
  expect DesignFile.open("track.svg").design.pieces() == [:straight(2)]
}

test "a picture doesn't take the place of another design, but does of any other file" {
  run_as_written()
  Env.arguments = ["track.svg"]
  Stdin.after(1s, "slq")
  expect main() == 0
  other = Fs.files["track.svg"]

  Env.arguments = ["track.json"]
  Stdin.after(1s, "se")
  Stdin.after(2s, "q")
  expect main() == 0 and Fs.files["track.svg"] == other and saved_pieces() == [:straight(2)]
  expect Stdout.out.contains("Not exported: the picture would replace another design")

  io.save("track.svg", each("hello", ""))
  Stdin.after(1s, "e")
  Stdin.after(2s, "q")
  expect main() == 0 and Stdout.out.contains("Exported track.svg")
  expect Fs.files["track.svg"].starts_with("<svg")
}

test "only a final .json is taken off a picture's name" {
  run_as_written()
  (name, picture) = each(
    ("monza.v1", "monza.v1.svg"),
    ("monza.v2", "monza.v2.svg"),
    ("monza.v3.json", "monza.v3.svg"),
    ("spa.JSON", "spa.svg"),
    ("imola", "imola.svg"),
    ("track.svg", "track.svg.svg"),
  )
  Env.arguments = [name]
  Stdin.after(1s, "sle")
  Stdin.after(2s, "q")
  expect main() == 0 and Fs.files.has(picture) and Stdout.out.contains("Exported {picture}")
  expect DesignFile.open("./{name}").design.pieces() == [:straight(2), :bend(:left, :medium)]
}

fn saved_locks(file: Path) -> List<Bool> {
  DesignFile.open(file).design.outline.rows.map(row => row.is_locked)
}

test "an older design opens with nothing locked, and a lock is saved" {
  run_as_written()
  io.save("track.json", `{"outline":{"rows":[{"depth":0,"entry":{"piece":{"straight":1}}}]}}`)
  expect saved_locks("track.json") == [false]
  Stdin.after(1s, "Lsq")
  expect main() == 0 and saved_locks("track.json") == [true, false]
}

test "a spare has the locks too" {
  run_as_written()
  var state = State { app: App.new(Design {}), file: DesignFile.open("track.json") }
  state.app.apply(:add(Outline.section("A", [:straight(1)])))
  state.app.apply(:toggle_lock)
  io.save("track.json", "junk")
  expect not keep_work(edit state) and saved_locks("track.unsaved.json") == [true, false]
}

test "R in a new design is saved, and the next run starts rolling" {
  run_as_written()
  Stdin.after(1s, "Rq")
  expect main() == 0 and DesignFile.open("track.json").design.value == Design { start: :rolling }

  Stdin.after(1s, "s++++++++e")
  Stdin.after(2s, "q")
  expect main() == 0 and Fs.files["track.svg"].contains("400 m in 9.7 s")
}

test "a spare has the start too" {
  run_as_written()
  Env.arguments = ["nope/track.json"]
  Stdin.after(1s, "Rq")
  expect main() == 1 and DesignFile.open("track.unsaved.json").design.start == :rolling
}
