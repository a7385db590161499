import sim
import system { FakeDisk }
import tasks
import ../outline { Outline }
import ../samples { Sketch, built }
import ../speed { Car, Start }
import ./helpers { straight, try_saving }
import ./picture
import ./spare

with Fs, Disk, FileInfo, FileControl = FakeDisk.new()

fn saved() -> Frozen<Design> { DesignFile.open("track.json").design }

test "a design reads back as it was saved" (car: Car, start: Start, name: Text, sketch: Sketch) {
  run_as_written()
  var outline = Outline.section(name, built(sketch)), file = DesignFile.open("track.json")
  outline.group(0, "Outer")
  design = Frozen.of(Design { car, start, outline })
  file.save(design)
  expect saved() == design and not file.needs_saving(design)
}

test "of two editors that save at once, one wins and the other is told" {
  run_as_written()
  file = DesignFile.open("track.json")
  won = tasks.map([1, 2], length => try_saving(file, length))
  expect won.count(has_won => has_won) == 1
  expect saved() == straight(if won[0] { 1 } else { 2 })
}

test "a crash leaves the old design or the new one" {
  var first = DesignFile.open("track.json")
  first.save(straight(1))
  simulate(() => sim.with_crashes(() => {
    var file = DesignFile.open("track.json") catch _ { return }
    file.save(straight(2)) catch _ {}
  }))

  Disk.restart(Sim.below(9))
  expect saved() == straight(1) or saved() == straight(2)
}

test "a save that fails doesn't stop the next, even of the design from before it" {
  var file = DesignFile.open("track.json")
  file.save(straight(1))
  simulate(() => file.save(straight(2)) catch _ {})
  if file.needs_saving(straight(1)) { file.save(straight(1)) }
  expect saved() == straight(1)
}

test "a file that something else has changed or created is kept, however often a save is tried" {
  run_as_written()
  var file = DesignFile.open("track.json")
  if each(true, false) { file.save(straight(1)) }
  io.save("track.json", "someone else's")
  for length in [2, 2, 1] {
    expect file.save(straight(length)) fails ChangedByOther {}
    expect file.needs_saving(straight(length)) and Fs.files["track.json"] == "someone else's"
  }
}

test "another editor's save is kept, even if it's a design that this one was refused" {
  run_as_written()
  var theirs = DesignFile.open("track.json")
  theirs.save(straight(3))
  var mine = DesignFile.open("track.json")
  theirs.save(straight(6))
  expect mine.save(straight(4)) fails ChangedByOther {}
  theirs.save(straight(4))
  expect mine.save(straight(5)) fails ChangedByOther {}
  expect saved() == straight(4)
}

// There are few designs, so that the two editors often make the same one.
type FewLengths = Int where 1 <= it <= 4
data Attempt { is_second_editor: Bool, length: FewLengths, is_disk_full: Bool }
type Attempts = List<Attempt> where it.size <= 16

test "an editor saves exactly when the file is as it left it" (attempts: Attempts) {
  run_as_written()
  var first = DesignFile.open("track.json")
  first.save(straight(1))
  var editors = [first, DesignFile.open("track.json")], in_file = 1

  // After a disk error, an editor can't tell whether it left the old design or the new one.
  var left: [List<Int>; 2] = [[1], [1]]
  for attempt in attempts {
    (who, length) = (if attempt.is_second_editor { 1 } else { 0 }, attempt.length)
    Fs.free_bytes = if attempt.is_disk_full { 0 } else { 1_000_000 }
    if in_file != length and not left[who].has(in_file) {
      expect editors[who].save(straight(length)) fails ChangedByOther {}
    } else if in_file != length and attempt.is_disk_full {
      expect editors[who].save(straight(length)) fails io.Error { reason: :full, .. }
      left[who] = [in_file, length]
    } else {
      editors[who].save(straight(length))
      left[who] = [length]
      in_file = length
    }

    expect saved() == straight(in_file)
  }
}

table NamePart | spelling: Str {
  word         | "Monza"
  accented     | "é "
  dot          | "."
  version      | ".v1"
  bare_json    | "json"
  json         | ".json"
  svg          | ".svg"
}

type NameParts = List<NamePart> where it.size <= 5

test "a picture and a spare keep all of the design's NAME" (parts: NameParts) {
  run_as_written()
  name = parts.map(part => part.spelling).join("")
  var endings: List<Text> = [".json", ".JSON", ".jSoN"]
  if not name.ends_with(".json") and name is not "" | "." | ".." { endings.push("") }
  for ending in endings {
    file_name = name + ending
    file = DesignFile.open("old.json/v1.2/{file_name}")
    expect picture.save(file, straight(1).value) == "{name}.svg"
    expect spare.save(file, straight(1).value) == "{name}.unsaved.json"
    expect Fs.files.keys().sorted() == ["{name}.svg", "{name}.unsaved.json"]
    for written in Fs.files.keys() { io.remove("./{written}") }
  }
}
