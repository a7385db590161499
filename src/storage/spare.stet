// Writes a design that its own file can't take to a new file in the working folder.
import io
import ../design { Design }
import ./design_file { DesignFile }
import ./working_folder

const ending = ".unsaved.json"

// Takes the first name that's free, and returns it.
pub fn save(file: DesignFile, design: Design) -> Text {
  // A spare never replaces anything, and removes only a file that it has just made.
  claim never uses files except [io.save_new, io.rename_new, io.remove]
  claim before io.rename_new(draft, _, _) { io.save_new(path: draft) returned _ }
  claim before io.remove(draft, _) {
    io.save_new(path: draft) returned _ and io.rename_new(from: draft) failed
  }

  claim if succeeds { working_folder.save_new returned _ }

  (name, text) = (file.name(), design.to_json())
  var number = 1
  loop {
    spare: Text = if number == 1 { "{name}{ending}" } else { "{name}.{number}{ending}" }
    working_folder.save_new(spare, ending, text) catch io.Error { reason: :exists, .. } {
      number += 1
      continue
    }

    return spare
  }
}
