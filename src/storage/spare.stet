// Writes a design that its own file can't take to a new file in the working folder.
import io
import ../design { Design }
import ./design_file { DesignFile }
import ./working_folder { draft_name, longest_direct_name }

// Takes the first name that's free, and returns it.
pub fn save(file: DesignFile, design: Design) -> Text {
  // A spare never replaces anything, and removes only a file that it has just made.
  claim never uses files except [io.save_new, io.rename_new, io.remove]
  claim before io.rename_new(draft, _, _) { io.save_new(path: draft) returned _ }
  claim before io.remove(draft, _) {
    io.save_new(path: draft) returned _ and io.rename_new(from: draft) failed
  }

  claim if succeeds { save_new_spare returned _ }

  (name, text) = (file.name(), design.to_json())
  var number = 1
  loop {
    spare: Text = if number == 1 { "{name}.unsaved.json" } else { "{name}.{number}.unsaved.json" }
    save_new_spare(spare, text) catch io.Error { reason: :exists, .. } {
      number += 1
      continue
    }

    return spare
  }
}

// Fails with `exists` if the name is taken.
fn save_new_spare(name: Str, text: Str) {
  claim if succeeds {
    if name.size <= longest_direct_name { io.save_new returned _ } else { io.rename_new returned _ }
  }

  if name.size <= longest_direct_name { return io.save_new("./{name}", text) }
  draft: Path = "./{draft_name("unsaved.json")}"
  io.save_new(draft, text)
  io.rename_new(draft, "./{name}") catch e {
    io.remove(draft)
    fail io.error("./{name}", e.reason)
  }
}
