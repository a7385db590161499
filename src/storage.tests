import sim
import system { FakeDisk }
import tasks
import ./outline { Outline }
import ./samples { Sketch, built }
import ./speed { Car, Start }

with Fs, Disk, FileInfo, FileControl = FakeDisk.new()

fn straight(length: Int) -> Frozen<Design> {
  Frozen.of(Design { outline: Outline.of([:straight(length)]) })
}

fn saved() -> Frozen<Design> { DesignFile.open("track.json").design }

test "a design reads back as it was saved" (car: Car, start: Start, name: Text, sketch: Sketch) {
  run_as_written()
  var outline = Outline.section(name, built(sketch)), file = DesignFile.open("track.json")
  outline.group(0, "Outer")
  design = Frozen.of(Design { car, start, outline })
  file.save(design)
  expect saved() == design and not file.needs_saving(design)
}

fn try_saving(take file: DesignFile, length: Int) -> Bool {
  file.save(straight(length)) catch Problem(_) { return false }
  true
}

test "of two editors that save at once, one wins and the other is told" {
  run_as_written()
  file = DesignFile.open("track.json")
  won = tasks.map([1, 2], length => try_saving(file, length))
  expect won.count(has_won => has_won) == 1
  expect saved() == straight(if won[0] { 1 } else { 2 })
}

test "a crash leaves the old design or the new one" {
  var first = DesignFile.open("track.json")
  first.save(straight(1))
  simulate(() => sim.with_crashes(() => {
    var file = DesignFile.open("track.json") catch _ { return }
    file.save(straight(2)) catch _ {}
  }))

  Disk.restart(Sim.below(9))
  expect saved() == straight(1) or saved() == straight(2)
}

test "a save that fails doesn't stop the next, even of the design from before it" {
  var file = DesignFile.open("track.json")
  file.save(straight(1))
  simulate(() => file.save(straight(2)) catch _ {})
  if file.needs_saving(straight(1)) { file.save(straight(1)) }
  expect saved() == straight(1)
}

test "a picture never replaces its design" {
  run_as_written()
  file_details.make_symlink("track.svg", "track.json")
  var linked = DesignFile.open("track.json")
  linked.save(straight(1))
  for file in [linked, DesignFile.open("new.svg/new.json")] {
    expect file.export(straight(1).value) fails Problem.would_replace_design
  }
}

test "a picture replaces an earlier one, but not a link" {
  run_as_written()
  io.save("track.svg", "touched up")
  file_details.make_symlink("track.svg", "linked.svg")
  expect DesignFile.open("linked.json").export(straight(1).value) fails io.Error {
    reason: :denied,
    ..,
  }

  expect file_details.link_target("linked.svg") == "track.svg"
  expect Fs.files["track.svg"] == "touched up"

  expect DesignFile.open("track.json").export(straight(1).value) == "track.svg"
  expect Fs.files["track.svg"] == export.svg(straight(1).value)
}

// The program also opens files that it didn't write this way.
table Spelling | before: Str | after: Str {
  as_saved     | ""          | ""
  padded       | " \r\n\t"   | "\n\n"
  marked       | "\u{feff}"  | ""
  doubled      | "\{}"       | ""
  spoiled      | ""          | "x"
  tagged       | "<svg>"     | "</svg>"
}

const long_name = "x".repeat(230)

fn opens(path: Path) -> Bool {
  _ = DesignFile.open(path) catch _ { return false }
  true
}

fn try_exporting(name: Str) -> Bool {
  _ = DesignFile.open("./{name}.json").export(straight(1).value) catch _ { return false }
  true
}

test "an export replaces a file exactly when it doesn't open as a design" (
  car: Car,
  section: Text,
  sketch: Sketch,
  spelling: Spelling,
  is_bare: Bool,
) {
  run_as_written()
  name = each("track", long_name)
  design = Design { car, outline: Outline.section(section, built(sketch)) }
  contents = spelling.before + (if is_bare { `{}` } else { design.to_json() }) + spelling.after
  io.save("./{name}.svg", contents)
  is_design = opens("./{name}.svg")
  expect try_exporting(name) == not is_design
  expect (Fs.files["{name}.svg"] == contents) == is_design and Fs.files.size == 1
}

test "an export leaves a file that it can't read, which may be a design, or may not write" {
  run_as_written()
  name = each("track", long_name)
  io.save("./{name}.svg", "private")
  file_details.chmod("./{name}.svg", each(0o200, 0o400))
  expect not try_exporting(name) and Fs.files["{name}.svg"] == "private" and Fs.files.size == 1
}

test "another design is refused as one, even if it's read-only or behind a link" {
  run_as_written()
  io.save("other.svg", straight(2).to_json())
  file_details.chmod("other.svg", 0o400)
  file_details.make_symlink("other.svg", "linked.svg")
  name = each("other", "linked")
  expect DesignFile.open("./{name}.json")
    .export(straight(1).value) fails Problem.would_replace_other
}

test "a design that arrives once the picture is drawn is refused too" {
  run_as_written()
  name = each("track", long_name) + ".svg"
  io.save("./{name}", straight(2).to_json())
  expect save_picture(name, "<svg/>", forever) fails Problem.would_replace_other
  expect Fs.files[name] == straight(2).to_json() and Fs.files.size == 1
}

test "a design that another window saves during an export is kept" {
  name = each("track", long_name)
  other = DesignFile.open("./{name}.svg")
  simulate(() => {
    done = tasks.map([true, false], is_export => if is_export {
      try_exporting(name)
    } else {
      try_saving(other, 2) catch _ { false }
    })

    if done[1] { expect Fs.files["{name}.svg"] == straight(2).to_json() }
  })
}

test "a picture keeps its file's mode, and doesn't replace a link or a folder, whatever its NAME" {
  run_as_written()
  name = each("track", long_name)
  io.save("./{name}.svg", "earlier")
  file_details.chmod("./{name}.svg", 0o640)
  expect try_exporting(name) and file_details.metadata("./{name}.svg", false)?.mode == 0o640

  io.remove("./{name}.svg")
  kind = each(system.FileKind.link, :folder)
  if kind == :link {
    file_details.make_symlink("other.svg", "./{name}.svg")
  } else {
    io.make_folders("./{name}.svg")
  }

  expect not try_exporting(name) and file_details.metadata("./{name}.svg", false)?.kind == kind
  expect io.list_names(".") == ["{name}.svg"]
}

test "spares that are written at once replace nothing, whatever their NAME" {
  run_as_written()
  name = each("track", long_name)
  file = DesignFile.open("./{name}.json")
  io.save("./{name}.unsaved.json", "earlier")
  file_details.make_symlink("nowhere", "./{name}.2.unsaved.json")
  spares = tasks.map([1, 2], length => file.save_spare(straight(length).value))
  expect spares.sorted() == ["{name}.3.unsaved.json", "{name}.4.unsaved.json"]
  for at, spare in spares { expect Fs.files[spare] == straight(at + 1).to_json() }
  expect Fs.files["{name}.unsaved.json"] == "earlier" and io.list_names(".").size == 4
}

test "a file that something else has changed or created is kept, however often a save is tried" {
  run_as_written()
  var file = DesignFile.open("track.json")
  if each(true, false) { file.save(straight(1)) }
  io.save("track.json", "someone else's")
  for length in [2, 2, 1] {
    expect file.save(straight(length)) fails Problem.changed_by_other
    expect file.needs_saving(straight(length)) and Fs.files["track.json"] == "someone else's"
  }
}

test "another editor's save is kept, even if it's a design that this one was refused" {
  run_as_written()
  var theirs = DesignFile.open("track.json")
  theirs.save(straight(3))
  var mine = DesignFile.open("track.json")
  theirs.save(straight(6))
  expect mine.save(straight(4)) fails Problem.changed_by_other
  theirs.save(straight(4))
  expect mine.save(straight(5)) fails Problem.changed_by_other
  expect saved() == straight(4)
}

// There are few designs, so that the two editors often make the same one.
type FewLengths = Int where 1 <= it <= 4
data Attempt { is_second_editor: Bool, length: FewLengths, is_disk_full: Bool }
type Attempts = List<Attempt> where it.size <= 16

test "an editor saves exactly when the file is as it left it" (attempts: Attempts) {
  run_as_written()
  var first = DesignFile.open("track.json")
  first.save(straight(1))
  var editors = [first, DesignFile.open("track.json")], in_file = 1

  // After a disk error, an editor can't tell whether it left the old design or the new one.
  var left: [List<Int>; 2] = [[1], [1]]
  for attempt in attempts {
    (who, length) = (if attempt.is_second_editor { 1 } else { 0 }, attempt.length)
    Fs.free_bytes = if attempt.is_disk_full { 0 } else { 1_000_000 }
    if in_file != length and not left[who].has(in_file) {
      expect editors[who].save(straight(length)) fails Problem.changed_by_other
    } else if in_file != length and attempt.is_disk_full {
      expect editors[who].save(straight(length)) fails io.Error { reason: :full, .. }
      left[who] = [in_file, length]
    } else {
      editors[who].save(straight(length))
      left[who] = [length]
      in_file = length
    }

    expect saved() == straight(in_file)
  }
}

table NamePart | spelling: Str {
  word         | "Monza"
  accented     | "é "
  dot          | "."
  version      | ".v1"
  bare_json    | "json"
  json         | ".json"
  svg          | ".svg"
}

type NameParts = List<NamePart> where it.size <= 5

test "a picture and a spare keep all of the design's NAME" (parts: NameParts) {
  run_as_written()
  name = parts.map(part => part.spelling).join("")
  var endings: List<Text> = [".json", ".JSON", ".jSoN"]
  if not name.ends_with(".json") and name is not "" | "." | ".." { endings.push("") }
  for ending in endings {
    file_name = name + ending
    file = DesignFile.open("old.json/v1.2/{file_name}")
    expect file.export(straight(1).value) == "{name}.svg"
    expect file.save_spare(straight(1).value) == "{name}.unsaved.json"
    expect Fs.files.keys().sorted() == ["{name}.svg", "{name}.unsaved.json"]
    for written in Fs.files.keys() { io.remove("./{written}") }
  }
}
