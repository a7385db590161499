// Keeps a design in its file or else in a spare, and writes its picture.
import clock
import cores
import file_details
import io
import json
import ./design { Design }
import ./export

pub table Problem      | message: LogLine {
  changed_by_other     | "something else has changed the file"
  would_replace_design | "the picture would replace the design's own file"
  would_replace_other  | "the picture would replace another design"
}

pub Problem is Shown {
  fn text(self) -> LogLine { @message }
}

pub type DesignFile {
  path: Path,
  // The design that was last read or saved.
  pub readonly design: Frozen<Design>,
  // What the file holds, unless something else has written it. A write that fails may still have
  // reached the disk, so there can be two.
  expected: List<Frozen<List<u8>>>,
  has_saved: Bool = false,
  last_save_failed: Bool = false,
}

// A missing file is an empty design, and isn't created until there's something to save.
pub fn DesignFile.open(take path: Path) -> DesignFile {
  bytes = io.read(path) catch io.Error { reason: :missing, .. } {
    return DesignFile { path, design: Frozen.of(Design {}), expected: [] }
  }

  design = json.decode_saved<Design>(bytes)
  DesignFile { path, design: Frozen.of(design), expected: [Frozen.of(bytes)] }
}

pub fn DesignFile.needs_saving(self, design: Frozen<Design>) -> Bool {
  @last_save_failed or design != @design
}

// `wait` is how long to wait for another window's save to finish.
pub fn DesignFile.save(edit self, take design: Frozen<Design>, wait: Duration = forever) {
  bytes = Frozen.of(design.to_json().into_bytes())
  @last_save_failed = true
  io.update(@path, wait: wait, found => {
    if found is some(there) and not (@expected + [bytes]).any(own => own.value == there) {
      fail Problem.changed_by_other
    }

    // From here on, the file can only stay as it was found, or take the new bytes.
    @expected = @expected.filter(own => found is some(there) and own.value == there) + [bytes]
    copy bytes.value
  })

  @design = design
  @expected = [bytes]
  @has_saved = true
  @last_save_failed = false
}

// The save at the end of the program, which also notices if an earlier one has since been lost.
pub fn DesignFile.save_last(edit self, take design: Frozen<Design>, wait: Duration) {
  if @needs_saving(design) or (@has_saved and not @is_as_left()) { @save(design, wait) }
}

// This only reads, since even a save that changes nothing needs a folder that it can write in.
fn DesignFile.is_as_left(self) -> Bool {
  // `io.read` would wait forever if a named pipe had taken the file's place.
  file = file_details.open_regular_file(@path) catch io.Error { reason: :missing, .. } {
    return false
  }

  found = file.read_all()
  @expected.any(own => own.value == found)
}

// The NAME of the picture and the spares: the file's name, without its folders or a final .json.
fn DesignFile.name(self) -> Text {
  whole = @path.display()
  file_name = whole.trim_chars("/").split('/').last() else panic("a split has a part")
  (stem, ending) = file_name.cut_last('.')
  if ending?.lower_ascii() == "json" { stem } else { file_name }
}

// Writes the design to a new file in the working folder, and returns that file's name.
pub fn DesignFile.save_spare(self, design: Design) -> Text {
  // A spare never replaces anything, and removes only a file that it has just made.
  claim never uses files except [io.save_new, io.rename_new, io.remove]
  claim before io.rename_new(draft, _, _) { io.save_new(path: draft) returned _ }
  claim before io.remove(draft, _) {
    io.save_new(path: draft) returned _ and io.rename_new(from: draft) failed
  }

  claim if succeeds { save_new_spare returned _ }

  (name, text) = (@name(), design.to_json())
  var number = 1
  loop {
    spare: Text = if number == 1 { "{name}.unsaved.json" } else { "{name}.{number}.unsaved.json" }
    save_new_spare(spare, text) catch io.Error { reason: :exists, .. } {
      number += 1
      continue
    }

    return spare
  }
}

// A save goes through a hidden file, which is named after this many bytes of the real one. If that
// cuts the ending off, the limits in package.stet deny it. So a file with a longer name is written
// as a draft, which has a short name with the same ending, and is then renamed.
const longest_direct_name = 222

fn draft_name(ending: Str) -> Text { "draft-{clock.random_id(Int.max_value())}.{ending}" }

// Fails with `exists` if the name is taken.
fn save_new_spare(name: Str, text: Str) {
  claim if succeeds {
    if name.size <= longest_direct_name { io.save_new returned _ } else { io.rename_new returned _ }
  }

  if name.size <= longest_direct_name { return io.save_new("./{name}", text) }
  draft: Path = "./{draft_name("unsaved.json")}"
  io.save_new(draft, text)
  io.rename_new(draft, "./{name}") catch e {
    io.remove(draft)
    fail io.error("./{name}", e.reason)
  }
}

// Writes NAME.svg in the working folder. Returns the picture's name. `wait` is as for a save.
pub fn DesignFile.export(self, design: Design, wait: Duration = forever) -> Text {
  name = @name() + ".svg"
  picture: Path = "./{name}"

  // `is_within` is for a design whose folder would have the picture's name, and isn't made yet.
  if io.is_same_file(picture, @path) or io.is_within(@path, picture) {
    fail Problem.would_replace_design
  }

  // This spares the wait for a drawing, and gives the better reason if the design is read-only.
  // `save_picture` looks again, and reports a file that can't be read.
  refuse_design(file_details.open_regular_file(picture).read_all()) catch io.Error(_) {}

  // Drawing can take longer than a signal leaves for the last save, so a signal gives it up.
  drawing =
    cores.compute(() => Frozen.of(export.svg(design))) else fail io.error(picture, :canceled)
  save_picture(name, drawing.value, wait)
  name
}

// The file is looked at as it's replaced, since a design may be saved there during an export.
fn save_picture(name: Str, drawing: Str, wait: Duration) {
  picture: Path = "./{name}"
  if name.size <= longest_direct_name {
    return io.update(picture, wait: wait, found => {
      if found is some(there) { refuse_design(there) }
      copy drawing.bytes
    })
  }

  // A rename would replace a link, or a file that may not be written, and `io.update` doesn't.
  if file_details.metadata(picture, false)?.kind == :link { fail io.error(picture, :denied) }
  draft: Path = "./{draft_name("svg")}"
  io.stage(picture, drawing, at: draft)
  {
    io.rename_new(draft, picture) catch io.Error { reason: :exists, .. } {
      refuse_design(io.open_to_write(picture, create: false).read_all())
      io.rename(draft, picture)
    }
  } catch e {
    as_cleanup(() => io.remove(draft))
    fail e
  }
}

fn refuse_design(bytes: [u8]) {
  _ = json.decode_saved<Design>(bytes) catch _ { return }
  fail Problem.would_replace_other
}
