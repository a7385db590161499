// Keeps a design in its own file, and never overwrites what something else has put there.
import file_details
import io
import json
import ../design { Design }

pub data ChangedByOther {}

pub ChangedByOther is Shown {
  fn text(self) -> LogLine { "something else has changed the file" }
}

pub type DesignFile {
  pub readonly path: Path,
  // The design that was last read or saved.
  pub readonly design: Frozen<Design>,
  // What the file holds, unless something else has written it. A write that fails may still have
  // reached the disk, so there can be two.
  expected: List<Frozen<List<u8>>>,
  has_saved: Bool = false,
  last_save_failed: Bool = false,
}

// A missing file is an empty design, and isn't created until there's something to save.
pub fn DesignFile.open(take path: Path) -> DesignFile {
  bytes = io.read(path) catch io.Error { reason: :missing, .. } {
    return DesignFile { path, design: Frozen.of(Design {}), expected: [] }
  }

  design = json.decode_saved<Design>(bytes)
  DesignFile { path, design: Frozen.of(design), expected: [Frozen.of(bytes)] }
}

pub fn DesignFile.needs_saving(self, design: Frozen<Design>) -> Bool {
  @last_save_failed or design != @design
}

// `wait` is how long to wait for another window's save to finish.
pub fn DesignFile.save(edit self, take design: Frozen<Design>, wait: Duration = forever) {
  bytes = Frozen.of(design.to_json().into_bytes())
  @last_save_failed = true
  io.update(@path, wait: wait, found => {
    if found is some(there) and not (@expected + [bytes]).any(own => own.value == there) {
      fail ChangedByOther {}
    }

    // From here on, the file can only stay as it was found, or take the new bytes.
    @expected = @expected.filter(own => found is some(there) and own.value == there) + [bytes]
    copy bytes.value
  })

  @design = design
  @expected = [bytes]
  @has_saved = true
  @last_save_failed = false
}

// The save at the end of the program, which also notices if an earlier one has since been lost.
pub fn DesignFile.save_last(edit self, take design: Frozen<Design>, wait: Duration) {
  if @needs_saving(design) or (@has_saved and not @is_as_left()) { @save(design, wait) }
}

// This only reads, since even a save that changes nothing needs a folder that it can write in.
fn DesignFile.is_as_left(self) -> Bool {
  // `io.read` would wait forever if a named pipe had taken the file's place.
  file = file_details.open_regular_file(@path) catch io.Error { reason: :missing, .. } {
    return false
  }

  found = file.read_all()
  @expected.any(own => own.value == found)
}

// The NAME of the picture and the spares: the file's name, without its folders or a final .json.
pub fn DesignFile.name(self) -> Text {
  whole = @path.display()
  file_name = whole.trim_chars("/").split('/').last() else panic("a split has a part")
  (stem, ending) = file_name.cut_last('.')
  if ending?.lower_ascii() == "json" { stem } else { file_name }
}
