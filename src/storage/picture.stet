// Writes a design's picture in the working folder, over any file but a design.
import cores
import file_details
import io
import json
import ../design { Design }
import ../export
import ./design_file { DesignFile }
import ./working_folder

const ending = ".svg"

pub table WouldReplace | message: LogLine {
  own_file             | "the picture would replace the design's own file"
  another_design       | "the picture would replace another design"
}

pub WouldReplace is Shown {
  fn text(self) -> LogLine { @message }
}

// Writes NAME.svg, and returns that name. `wait` is as for the design's own save.
pub fn save(file: DesignFile, design: Design, wait: Duration = forever) -> Text {
  claim never uses files except [files.read, save_unless_design]

  name = file.name() + ending
  path: Path = "./{name}"
  check_before_drawing(path, file)

  // Drawing can take longer than a signal leaves for the last save, so a signal gives it up.
  drawing = cores.compute(() => Frozen.of(export.svg(design))) else fail io.error(path, :canceled)
  save_unless_design(name, drawing.value, wait)
  name
}

// The file is looked at as it's replaced, since a design may be saved there during an export.
fn save_unless_design(name: Str, drawing: Str, wait: Duration) {
  working_folder.save_over(name, ending, drawing, wait, check: found => {
    if opens_as_design(found) { fail WouldReplace.another_design }
  })
}

fn check_before_drawing(picture: Path, file: DesignFile) {
  // `is_within` is for a design whose folder would have the picture's name, and isn't made yet.
  if io.is_same_file(picture, file.path) or io.is_within(file.path, picture) {
    fail WouldReplace.own_file
  }

  // This only saves the wait for a drawing, and gives the better reason if the design is read-only.
  // It leaves a file that can't be read for `save_unless_design` to report.
  found = (file_details.open_regular_file(picture).read_all()) catch io.Error(_) { return }
  if opens_as_design(found) { fail WouldReplace.another_design }
}

fn opens_as_design(bytes: [u8]) -> Bool {
  _ = json.decode_saved<Design>(bytes) catch _ { return false }
  true
}
