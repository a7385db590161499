// Writes files in the working folder, under any name that the disk allows.
//
// A save goes through a hidden file, which is named after the first bytes of the real one. If that
// cuts the name's ending off, the limits in package.stet deny it. So a file with a long name is
// written as a *draft*, which has a short name with the same ending, and is then renamed.
import clock
import file_details
import io

const longest_direct_name = 222

// Fails with `exists` if the name is taken.
pub fn save_new(name: Str, ending: Str, text: Str) {
  claim if succeeds {
    if name.size <= longest_direct_name { io.save_new returned _ } else { io.rename_new returned _ }
  }

  path: Path = "./{name}"
  draft = draft_for(name, ending) else return io.save_new(path, text)
  io.save_new(draft, text)
  rename_draft(draft, path, on_failure: e => fail io.error(path, e.reason))
}

// Replaces a file that has the name, unless `check` fails on its bytes. `wait` is how long to wait
// for another window that's writing it.
pub fn save_over<E>(
  name: Str,
  ending: Str,
  text: Str,
  wait: Duration,
  check: readonly fn([u8]) fails E,
) {
  path: Path = "./{name}"
  draft = draft_for(name, ending) else return io.update(path, wait: wait, found => {
    if found is some(there) { check(there) }
    copy text.bytes
  })

  // A rename would replace a link, or a file that may not be written, and `io.update` doesn't.
  if file_details.metadata(path, false)?.kind == :link { fail io.error(path, :denied) }
  io.stage(path, text, at: draft)
  rename_draft(draft, path, on_failure: e => {
    if e.reason is not :exists { fail e }
    check(io.open_to_write(path, create: false).read_all())
    io.rename(draft, path)
  })
}

// Returns none if the name is short enough to need no draft.
fn draft_for(name: Str, ending: Str) -> Path? {
  require name.ends_with(ending)
  claim (result is none) == (name.size <= longest_direct_name)

  if name.size <= longest_direct_name { return none }
  draft_name: Text = "draft-{clock.random_id(Int.max_value())}{ending}"
  "./{draft_name}"
}

// This replaces nothing, though `on_failure` may. If that fails too, the draft is removed.
fn rename_draft<E>(draft: Path, path: Path, on_failure: fn(io.Error) fails E) {
  io.rename_new(draft, path) catch e {
    on_failure(e) catch problem {
      // A signal cancels the task, and `io.remove` then does nothing outside a cleanup.
      as_cleanup(() => io.remove(draft))
      fail problem
    }
  }
}
