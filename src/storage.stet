// Keeps a design in its file, and writes its picture.
import io
import json
import ./design { Design }
import ./export

pub table Problem      | message: LogLine {
  changed_by_other     | "something else has changed the file"
  would_replace_design | "the picture would replace the design's own file"
}

pub Problem is Shown {
  fn text(self) -> LogLine { @message }
}

pub type DesignFile {
  path: Path,
  // The design that was last read or saved.
  pub readonly design: Frozen<Design>,
  // What the file holds, unless something else has written it. A write that fails may still have
  // reached the disk, so there can be two.
  expected: List<Frozen<List<u8>>>,
  last_save_failed: Bool = false,
}

// A missing file is an empty design, and isn't created until there's something to save.
pub fn DesignFile.open(take path: Path) -> DesignFile {
  bytes = io.read(path) catch io.Error { reason: :missing, .. } {
    return DesignFile { path, design: Frozen.of(Design {}), expected: [] }
  }

  design = json.decode_saved<Design>(bytes)
  DesignFile { path, design: Frozen.of(design), expected: [Frozen.of(bytes)] }
}

pub fn DesignFile.needs_saving(self, design: Frozen<Design>) -> Bool {
  @last_save_failed or design != @design
}

pub fn DesignFile.save(edit self, take design: Frozen<Design>) {
  bytes = Frozen.of(design.to_json().into_bytes())
  @last_save_failed = true
  io.update(@path, found => {
    if found is some(there) and not (@expected + [bytes]).any(own => own.value == there) {
      fail Problem.changed_by_other
    }

    // From here on, the file can only stay as it was found, or take the new bytes.
    @expected = @expected.filter(own => found is some(there) and own.value == there) + [bytes]
    copy bytes.value
  })

  @design = design
  @expected = [bytes]
  @last_save_failed = false
}

// Writes NAME.svg in the working folder, for a design in NAME.json. Returns the picture's name.
pub fn DesignFile.export(self, design: Design) -> Text {
  whole = @path.display()
  (stem, _) = (whole.split('/').last() else panic("a split has a part")).cut_last('.')
  picture: Path = "./{stem}.svg"

  // If the design has never been saved, only `is_within` can tell.
  if io.is_same_file(picture, @path) or io.is_within(@path, picture) {
    fail Problem.would_replace_design
  }

  io.save(picture, export.svg(design))
  "{stem}.svg"
}
