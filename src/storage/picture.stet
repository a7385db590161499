// Writes a design's picture in the working folder, over any file but a design.
import cores
import file_details
import io
import json
import ../design { Design }
import ../export
import ./design_file { DesignFile }
import ./working_folder { draft_name, longest_direct_name }

pub table WouldReplace | message: LogLine {
  own_file             | "the picture would replace the design's own file"
  another_design       | "the picture would replace another design"
}

pub WouldReplace is Shown {
  fn text(self) -> LogLine { @message }
}

// Writes NAME.svg in the working folder. Returns the picture's name. `wait` is as for a save.
pub fn save(file: DesignFile, design: Design, wait: Duration = forever) -> Text {
  name = file.name() + ".svg"
  picture: Path = "./{name}"

  // `is_within` is for a design whose folder would have the picture's name, and isn't made yet.
  if io.is_same_file(picture, file.path) or io.is_within(file.path, picture) {
    fail WouldReplace.own_file
  }

  // This spares the wait for a drawing, and gives the better reason if the design is read-only.
  // `save_picture` looks again, and reports a file that can't be read.
  refuse_design(file_details.open_regular_file(picture).read_all()) catch io.Error(_) {}

  // Drawing can take longer than a signal leaves for the last save, so a signal gives it up.
  drawing =
    cores.compute(() => Frozen.of(export.svg(design))) else fail io.error(picture, :canceled)
  save_picture(name, drawing.value, wait)
  name
}

// The file is looked at as it's replaced, since a design may be saved there during an export.
fn save_picture(name: Str, drawing: Str, wait: Duration) {
  picture: Path = "./{name}"
  if name.size <= longest_direct_name {
    return io.update(picture, wait: wait, found => {
      if found is some(there) { refuse_design(there) }
      copy drawing.bytes
    })
  }

  // A rename would replace a link, or a file that may not be written, and `io.update` doesn't.
  if file_details.metadata(picture, false)?.kind == :link { fail io.error(picture, :denied) }
  draft: Path = "./{draft_name("svg")}"
  io.stage(picture, drawing, at: draft)
  {
    io.rename_new(draft, picture) catch io.Error { reason: :exists, .. } {
      refuse_design(io.open_to_write(picture, create: false).read_all())
      io.rename(draft, picture)
    }
  } catch e {
    as_cleanup(() => io.remove(draft))
    fail e
  }
}

fn refuse_design(bytes: [u8]) {
  _ = json.decode_saved<Design>(bytes) catch _ { return }
  fail WouldReplace.another_design
}
