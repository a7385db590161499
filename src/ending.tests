// Where the work is once a window has ended. Each window is the real main, on a simulated machine.
import file_details
import io
import json
import server/scenarios { HostProcess, main_host, read_file, start_command, wait, write_file }
import ./design { Design }
import ./main
import ./outline { Outline }
import ./piece { Piece }

const left = Piece.bend(:left, :medium)

fn track(pieces: [Piece]) -> Design { Design { outline: Outline.of(pieces) } }

// Runs a scene in which t.json holds one straight of 80 m.
fn with_one_straight(scene: fn()) {
  scenarios.run(main.main, autostart: false, () => {
    write_file("t.json", track([:straight(2)]).to_json())
    scene()
  })
}

fn open(file: Str) -> HostProcess {
  window = start_command(file, has_terminal: true)
  wait(1s)
  window
}

// Types the keys, and leaves time for a save.
fn press(window: HostProcess, keys: Str) {
  window.type_text(keys)
  wait(1s)
}

fn quit(window: HostProcess) -> Int? {
  window.type_text("q")
  window.wait_for_exit(10s)
}

// What's left on the terminal once the editor's screen has gone.
fn closing_text(window: HostProcess) -> Text {
  window.terminal_output().split_text("\x1b[?1049l").last() else panic("a split has a part")
}

fn design_in(file: Str) -> Design? { json.decode_saved<Design>(try read_file(file)) }

fn file_names() -> List<Text> {
  main_host().edit_disk((edit disk) => disk.files.keys().sorted())
}

test "closing the terminal puts work that was refused in a spare" with scenarios {
  with_one_straight(() => {
    (first, second) = (open("t.json"), open("t.json"))
    press(first, "+++")
    press(second, "l")
    second.signal(:hup)
    expect second.wait_for_exit(10s) == 129
    expect design_in("t.unsaved.json") == track([:straight(2), left])

    spare = open("t.unsaved.json")
    expect spare.terminal_output().contains("medium left") and quit(spare) == 0
    expect quit(first) == 0 and design_in("t.json") == track([:straight(5)])
    expect file_names() == ["t.json", "t.unsaved.json"]
  })
}

test "a spare takes the first free name, which the message gives" with scenarios {
  with_one_straight(() => {
    write_file("t.unsaved.json", "old")
    main_host().run_function(() => file_details.make_symlink("nowhere", "t.2.unsaved.json"))
    (first, second) = (open("t.json"), open("t.json"))
    press(first, "+++")
    press(second, "l")
    expect quit(second) == 1
    expect closing_text(second).trim()
      == "circuit: can't save the design, so it's in t.3.unsaved.json: something else has changed the file"
    expect design_in("t.3.unsaved.json") == track([:straight(2), left])
    expect read_file("t.unsaved.json") == "old" and read_file("nowhere") is none
    expect main_host().run_function(() => file_details.link_target("t.2.unsaved.json")) == "nowhere"
  })
}

test "a design with no folder gets a spare in the working folder at SIGTERM" with scenarios {
  with_one_straight(() => {
    window = open("nope/t.json")
    press(window, "slv")
    window.signal(:term)
    expect window.wait_for_exit(10s) == 143
    expect design_in("t.unsaved.json") == Design { ..track([:straight(2), left]), car: :formula }
  })
}

test "there's no spare if the last save goes through after others failed" with scenarios {
  with_one_straight(() => {
    window = open("nope/t.json")
    press(window, "slv")
    expect window.terminal_output().contains("Not saved")
    main_host().run_function(() => io.make_folders("nope"))
    expect quit(window) == 0 and file_names() == ["nope/t.json", "t.json"]
    expect design_in("nope/t.json") == Design { ..track([:straight(2), left]), car: :formula }
  })
}

test "on a full disk the design is printed, and no spare is left" with scenarios {
  with_one_straight(() => {
    main_host().edit_disk((edit disk) => disk.free_bytes = 0)
    window = open("t.json")
    press(window, "l")
    expect quit(window) == 1
    expect closing_text(window).contains(track([:straight(2), left]).to_json().trim())
    expect file_names() == ["t.json"] and design_in("t.json") == track([:straight(2)])
  })
}
