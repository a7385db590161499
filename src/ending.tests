// Where the work is once a window has ended. Each window is the real main, on a simulated machine.
import file_details
import io
import json
import unix { SignalKind }
import extra/tui
import server/scenarios {
  HostProcess, main_host, read_file, remove_file, set_disk_fault, start_command, wait, write_file,
}
import ./design { Design }
import ./export
import ./main
import ./outline { Outline }
import ./samples { design_of, left, medium_left, sample }
import ./speed { Car }

// Runs a scene in which t.json holds one straight of 80 m.
fn with_one_straight(scene: fn()) {
  scenarios.run(main.main, autostart: false, () => {
    write_file("t.json", design_of([:straight(2)]).to_json())
    scene()
  })
}

fn open(file: Str) -> HostProcess {
  window = start_command(file, has_terminal: true)
  wait(1s)
  window
}

// Types the keys, and leaves time for a save.
fn press(window: HostProcess, keys: Str) {
  window.type_text(keys)
  wait(1s)
}

fn quit(window: HostProcess) -> Int? {
  window.type_text("q")
  window.wait_for_exit(10s)
}

fn screen_text(window: HostProcess) -> Text {
  var screen = tui.Pane.new(80, 24, 0)
  _ = screen.push(window.terminal_output())
  screen.frame(0).text()
}

// What's left on the terminal once the editor's screen has gone.
fn closing_text(window: HostProcess) -> Text {
  window.terminal_output().split_text("\x1b[?1049l").last() else panic("a split has a part")
}

fn design_in(file: Str) -> Design? { json.decode_saved<Design>(try read_file(file)) }

fn file_names() -> List<Text> {
  main_host().edit_disk((edit disk) => disk.files.keys().sorted())
}

test "closing the terminal puts work that was refused in a spare" with scenarios {
  with_one_straight(() => {
    (first, second) = (open("t.json"), open("t.json"))
    press(first, "+++")
    press(second, "l")
    second.signal(:hup)
    expect second.wait_for_exit(10s) == 129
    expect design_in("t.unsaved.json") == design_of([:straight(2), medium_left])

    spare = open("t.unsaved.json")
    expect spare.terminal_output().contains("medium left") and quit(spare) == 0
    expect quit(first) == 0 and design_in("t.json") == design_of([:straight(5)])
    expect file_names() == ["t.json", "t.unsaved.json"]
  })
}

test "a spare takes the first free name, which the message gives" with scenarios {
  with_one_straight(() => {
    write_file("t.unsaved.json", "old")
    main_host().run_function(() => file_details.make_symlink("nowhere", "t.2.unsaved.json"))
    (first, second) = (open("t.json"), open("t.json"))
    press(first, "+++")
    press(second, "l")
    expect quit(second) == 1
    expect closing_text(second).trim()
      == "circuit: can't save the design, so it's in t.3.unsaved.json: something else has changed the file"
    expect design_in("t.3.unsaved.json") == design_of([:straight(2), medium_left])
    expect read_file("t.unsaved.json") == "old" and read_file("nowhere") is none
    expect main_host().run_function(() => file_details.link_target("t.2.unsaved.json")) == "nowhere"
  })
}

test "a design with no folder gets a spare in the working folder at SIGTERM" with scenarios {
  with_one_straight(() => {
    window = open("nope/t.json")
    press(window, "slv")
    window.signal(:term)
    expect window.wait_for_exit(10s) == 143
    expect design_in("t.unsaved.json")
      == Design { ..design_of([:straight(2), medium_left]), car: :formula }
  })
}

test "there's no spare if the last save goes through after others failed" with scenarios {
  with_one_straight(() => {
    window = open("nope/t.json")
    press(window, "slv")
    expect window.terminal_output().contains("Not saved")
    main_host().run_function(() => io.make_folders("nope"))
    expect quit(window) == 0 and file_names() == ["nope/t.json", "t.json"]
    expect design_in("nope/t.json")
      == Design { ..design_of([:straight(2), medium_left]), car: :formula }
  })
}

test "on a full disk the design is printed, and no spare is left" with scenarios {
  ending = each(Ending.all)
  with_one_straight(() => {
    main_host().edit_disk((edit disk) => disk.free_bytes = 0)
    window = open("t.json")
    press(window, "l")
    expect end(window, ending) == ending.failed_exit
    expect closing_text(window).contains(design_of([:straight(2), medium_left]).to_json().trim())
    expect file_names() == ["t.json"] and design_in("t.json") == design_of([:straight(2)])
  })
}

table Ending | keys: Str | signal: SignalKind? | usual_exit: Int | failed_exit: Int {
  quit       | "q"       | none                | 0               | 1
  ctrl_c     | "\x03"    | none                | 130             | 1
  hangup     | ""        | some(:hup)          | 129             | 129
  sigint     | ""        | some(:int)          | 130             | 130
  sigquit    | ""        | some(:quit)         | 131             | 131
  sigterm    | ""        | some(:term)         | 143             | 143
}

fn end(window: HostProcess, ending: Ending) -> Int? {
  if ending.signal is some(signal) { window.signal(signal) } else { window.type_text(ending.keys) }
  window.wait_for_exit(10s)
}

// What can stop t.json from taking a design, and how the closing message puts it.
table Obstacle | reason: Str {
  replaced     | "something else has changed the file"
  denied       | "denied"
  folder       | "folder"
  stuck_save   | "busy"
}

fn with_obstacle(obstacle: Obstacle, scene: fn()) {
  match obstacle {
    :replaced => write_file("t.json", "junk")
    :denied => main_host().run_function(() => file_details.chmod("t.json", 0))
    :folder => main_host().run_function(() => {
      io.remove("t.json")
      io.make_folders("t.json")
    })
    :stuck_save => {
      // Another window is suspended halfway through a save, so it holds the file's lock.
      other = open("t.json")
      set_disk_fault(:slow(2s))
      press(other, "+")
      other.signal(:stop)
      set_disk_fault(:ok)
    }
  }

  before = read_file("t.json")
  scene()
  expect read_file("t.json") == before
}

test "however a window ends, work that its file can't take is in the named spare" with scenarios {
  (ending, obstacle, pause) = (each(Ending.all), each(Obstacle.all), each(10ms, 1s))
  with_one_straight(() => {
    window = open("t.json")
    with_obstacle(obstacle, () => {
      window.type_text("l")
      wait(pause)
      expect end(window, ending) == ending.failed_exit
    })

    expect design_in("t.unsaved.json") == design_of([:straight(2), medium_left])
    message = closing_text(window).trim()
    expect message.contains("t.unsaved.json") and message.contains(obstacle.reason)
    expect message.lines().size == 1
  })
}

test "a signal during the last save doesn't lose the work" with scenarios {
  (ending, signal) =
    (each(Ending.quit, Ending.ctrl_c, Ending.hangup), each(SignalKind.hup, :int, :quit, :term))
  with_one_straight(() => {
    window = open("nope/t.json")
    press(window, "l")
    set_disk_fault(:slow(500ms))
    if ending.signal is some(first) { window.signal(first) } else { window.type_text(ending.keys) }
    wait(100ms)
    window.signal(signal)
    expect window.wait_for_exit(10s) is not none
    expect design_in("t.unsaved.json") == design_of([medium_left])
    expect closing_text(window).contains("t.unsaved.json")
  })
}

test "windows that end at once each get a spare of their own" with scenarios {
  with_one_straight(() => {
    main_host().run_function(() => {
      io.make_folders("t.unsaved.json")
      file_details.make_symlink("t.json", "t.3.unsaved.json")
    })

    windows = List.filled_by(3, _ => open("nope/t.json"))
    for at, window in windows { press(window, "s" + "+".repeat(at)) }
    set_disk_fault(:slow(100ms))
    for window in windows { window.signal(:hup) }
    for at, window in windows {
      expect window.wait_for_exit(10s) == 129
      expect ["t.2.unsaved.json", "t.4.unsaved.json", "t.5.unsaved.json"].any(name => {
        closing_text(window).contains(name) and design_in(name) == design_of([:straight(2 + at)])
      })
    }

    expect design_in("t.json") == design_of([:straight(2)])
  })
}

// What s++h makes.
fn straight_and_hairpin() -> Design {
  var design = design_of([:straight(4)])
  _ = design.outline.append(Outline.section("Hairpin", [left, left]))
  design
}

test "quitting saves the design again if its file was deleted" with scenarios {
  with_one_straight(() => {
    window = open("new.json")
    press(window, "s++h")
    remove_file("new.json")
    expect quit(window) == 0 and design_in("new.json") == straight_and_hairpin()
    expect file_names() == ["new.json", "t.json"]
  })
}

test "quitting writes a spare if the design's file was replaced" with scenarios {
  with_one_straight(() => {
    window = open("new.json")
    press(window, "s++h")
    write_file("new.json", "junk")
    expect quit(window) == 1 and read_file("new.json") == "junk"
    expect design_in("new.unsaved.json") == straight_and_hairpin()
  })
}

test "a save that failed still needs a spare once its edit is undone" with scenarios {
  with_one_straight(() => {
    write_file("t.json", sample().to_json())
    window = open("t.json")
    write_file("t.json", "junk")
    for key in ["v", "z"] {
      press(window, key)
      expect screen_text(window).contains("Not saved")
    }

    expect quit(window) == 1 and closing_text(window).contains("t.unsaved.json")
    expect design_in("t.unsaved.json") == sample() and read_file("t.json") == "junk"
  })
}

// What can become of own/t.json after a window's last key.
type Fate = untouched | read_only | deleted | folder_deleted | emptied | replaced | unreadable

fn Fate.apply(self) {
  main_host().run_function(() => match self {
    :untouched => {}
    :read_only => file_details.chmod("own", 0o555)
    :deleted => io.remove("own/t.json")
    :folder_deleted => io.remove_tree("own")
    :emptied => io.save("own/t.json", "")
    :replaced => io.save("own/t.json", design_of([medium_left]).to_json())
    :unreadable => file_details.chmod("own/t.json", 0o200)
  })
}

fn disk_changes() -> Int { main_host().edit_disk((edit disk) => disk.changes_tried) }

test "a saved design outlasts its window, whatever becomes of the file" with scenarios {
  (ending, fate) = (each(Ending.all), each(Fate.all))

  // The last two are saved twice, and leave the design as it was opened.
  (keys, car) = each(("v", Car.formula), ("v z", Car.touring), ("jf f", Car.touring))
  design = Design { ..straight_and_hairpin(), car }
  with_one_straight(() => {
    write_file("own/t.json", straight_and_hairpin().to_json())
    window = open("own/t.json")
    for step in keys.words() { press(window, step) }
    fate.apply()
    (found, changes) = (read_file("own/t.json"), disk_changes())
    exit_code = end(window, ending)
    if fate is :untouched | :read_only | :deleted {
      expect exit_code == ending.usual_exit and closing_text(window) == ""
      expect design_in("own/t.json") == design and read_file("t.unsaved.json") is none
      expect fate is :deleted or disk_changes() == changes
    } else {
      expect exit_code == ending.failed_exit and closing_text(window).contains("t.unsaved.json")
      expect design_in("t.unsaved.json") == design and read_file("own/t.json") == found
    }
  })
}

test "a window that only looked writes nothing and ends quietly" with scenarios {
  (ending, fate) = (each(Ending.all), each(Fate.all))
  with_one_straight(() => {
    write_file("own/t.json", design_of([:straight(2)]).to_json())
    window = open("own/t.json")
    press(window, "jk")
    fate.apply()
    changes = disk_changes()
    expect end(window, ending) == ending.usual_exit
    expect closing_text(window) == "" and disk_changes() == changes
  })
}

fn is_kept(window: HostProcess, design: Design) -> Bool {
  design_in("t.json") == design
    or (design_in("t.unsaved.json") == design and closing_text(window).contains("t.unsaved.json"))
}

test "the work is kept if a window ends in the middle of a save" with scenarios {
  (ending, pause) = (each(Ending.all), each(350ms, 550ms))
  with_one_straight(() => {
    window = open("t.json")
    set_disk_fault(:slow(200ms))
    window.type_text("l")
    wait(pause)
    expect end(window, ending) == ending.usual_exit
    expect design_in("t.json") == design_of([:straight(2), medium_left])
      and file_names() == ["t.json"]
  })
}

test "the work is kept whichever one call to the disk fails at the end" with scenarios {
  most_calls = 40
  (is_deleted, calls_before_failure) = (each(false, true), each(0..=most_calls))
  with_one_straight(() => {
    window = open("t.json")
    window.type_text("l")
    if is_deleted {
      wait(1s)
      remove_file("t.json")
    }

    main_host().edit_disk((edit disk) => disk.failing_calls = [calls_before_failure])
    exit_code = quit(window)
    unused = main_host().edit_disk((edit disk) => replace(edit disk.failing_calls, []))
    expect calls_before_failure < most_calls or not unused.is_empty()
    expect is_kept(window, design_of([:straight(2), medium_left]))
    expect exit_code == if closing_text(window) == "" { 0 } else { 1 }
  })
}

test "a signal at any point in an export keeps the work, and leaves a whole picture"
    with scenarios {
  (ending, pause) = (each(Ending.hangup, :sigint, :sigquit, :sigterm), 100ms * each(0..12) + 10ms)
  (name, design) = (each("big", "b".repeat(230)), design_of([:straight(2), medium_left]))
  with_one_straight(() => {
    write_file("{name}.svg", "earlier")
    window = open("{name}.json")
    press(window, "sl")
    write_file("{name}.json", "junk")
    set_disk_fault(:slow(100ms))
    window.type_text("e")
    wait(pause)
    expect end(window, ending) == ending.failed_exit
    expect design_in("{name}.unsaved.json") == design
    expect read_file("{name}.svg") == "earlier" or read_file("{name}.svg") == export.svg(design)
    expect file_names() == ["{name}.json", "{name}.svg", "{name}.unsaved.json", "t.json"]
  })
}
