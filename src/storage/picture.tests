import system { FakeDisk }
import tasks
import ../outline { Outline }
import ../samples { Sketch, built }
import ../speed { Car }
import ./helpers { long_name, straight, try_saving }

with Fs, Disk, FileInfo, FileControl = FakeDisk.new()

test "a picture never replaces its design" {
  run_as_written()
  file_details.make_symlink("track.svg", "track.json")
  var linked = DesignFile.open("track.json")
  linked.save(straight(1))
  for file in [linked, DesignFile.open("new.svg/new.json")] {
    expect save(file, straight(1).value) fails WouldReplace.own_file
  }
}

test "a picture replaces an earlier one, but not a link" {
  run_as_written()
  io.save("track.svg", "touched up")
  file_details.make_symlink("track.svg", "linked.svg")
  expect save(DesignFile.open("linked.json"), straight(1).value) fails io.Error {
    reason: :denied,
    ..,
  }

  expect file_details.link_target("linked.svg") == "track.svg"
  expect Fs.files["track.svg"] == "touched up"

  expect save(DesignFile.open("track.json"), straight(1).value) == "track.svg"
  expect Fs.files["track.svg"] == export.svg(straight(1).value)
}

// The program also opens files that it didn't write this way.
table Spelling | before: Str | after: Str {
  as_saved     | ""          | ""
  padded       | " \r\n\t"   | "\n\n"
  marked       | "\u{feff}"  | ""
  doubled      | "\{}"       | ""
  spoiled      | ""          | "x"
  tagged       | "<svg>"     | "</svg>"
}

fn opens(path: Path) -> Bool {
  _ = DesignFile.open(path) catch _ { return false }
  true
}

fn try_exporting(name: Str) -> Bool {
  _ = save(DesignFile.open("./{name}.json"), straight(1).value) catch _ { return false }
  true
}

test "an export replaces a file exactly when it doesn't open as a design" (
  car: Car,
  section: Text,
  sketch: Sketch,
  spelling: Spelling,
  is_bare: Bool,
) {
  run_as_written()
  name = each("track", long_name)
  design = Design { car, outline: Outline.section(section, built(sketch)) }
  contents = spelling.before + (if is_bare { `{}` } else { design.to_json() }) + spelling.after
  io.save("./{name}.svg", contents)
  is_design = opens("./{name}.svg")
  expect try_exporting(name) == not is_design
  expect (Fs.files["{name}.svg"] == contents) == is_design and Fs.files.size == 1
}

test "an export leaves a file that it can't read, which may be a design, or may not write" {
  run_as_written()
  name = each("track", long_name)
  io.save("./{name}.svg", "private")
  file_details.chmod("./{name}.svg", each(0o200, 0o400))
  expect not try_exporting(name) and Fs.files["{name}.svg"] == "private" and Fs.files.size == 1
}

test "another design is refused as one, even if it's read-only or behind a link" {
  run_as_written()
  io.save("other.svg", straight(2).to_json())
  file_details.chmod("other.svg", 0o400)
  file_details.make_symlink("other.svg", "linked.svg")
  name = each("other", "linked")
  expect save(DesignFile.open("./{name}.json"), straight(1).value) fails WouldReplace.another_design
}

test "a design that arrives once the picture is drawn is refused too" {
  run_as_written()
  name = each("track", long_name) + ".svg"
  io.save("./{name}", straight(2).to_json())
  expect save_unless_design(name, "<svg/>", forever) fails WouldReplace.another_design
  expect Fs.files[name] == straight(2).to_json() and Fs.files.size == 1
}

test "a design that another window saves during an export is kept" {
  name = each("track", long_name)
  other = DesignFile.open("./{name}.svg")
  simulate(() => {
    done = tasks.map([true, false], is_export => if is_export {
      try_exporting(name)
    } else {
      try_saving(other, 2) catch _ { false }
    })

    if done[1] { expect Fs.files["{name}.svg"] == straight(2).to_json() }
  })
}

test "a picture keeps its file's mode, and doesn't replace a link or a folder, whatever its NAME" {
  run_as_written()
  name = each("track", long_name)
  io.save("./{name}.svg", "earlier")
  file_details.chmod("./{name}.svg", 0o640)
  expect try_exporting(name) and file_details.metadata("./{name}.svg", false)?.mode == 0o640

  io.remove("./{name}.svg")
  kind = each(system.FileKind.link, :folder)
  if kind == :link {
    file_details.make_symlink("other.svg", "./{name}.svg")
  } else {
    io.make_folders("./{name}.svg")
  }

  expect not try_exporting(name) and file_details.metadata("./{name}.svg", false)?.kind == kind
  expect io.list_names(".") == ["{name}.svg"]
}
