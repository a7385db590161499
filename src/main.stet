// Runs the editor on the terminal until the designer quits, and saves her work as she goes.
import cli
import io
import screen_io { ScreenIo }
import sockets
import tasks
import terminal
import extra/term_ui as ui
import ./app { App }
import ./storage/design_file { DesignFile }
import ./storage/picture
import ./storage/spare
import ./view

// Designs a race circuit from straights, bends and ramps, and keeps it in FILE. Press ? for the
// keys.
data Options { file: cli.File }

Options is cli.Cli { file as "FILE" }

// How long the program has to finish after a signal such as SIGTERM.
const time_to_stop = 5s
const save_delay = 300ms

// How long a save waits for another window's, which may be stuck. While editing, that has to leave
// time for keys before the next try. At the end, it has to leave time for a spare.
const wait_while_editing = save_delay / 2
const wait_at_end = time_to_stop / 2

// An export isn't tried again, so it waits longer for its turn, though the screen stands still.
const wait_to_export = 2s

data State { app: App, file: DesignFile }

fn State.needs_saving(self) -> Bool { @file.needs_saving(@app.editor.design) }

// Editing goes on after a failure, and the save is tried again.
fn State.save(edit self) {
  @app.save_warning = none
  @file.save(@app.editor.design, wait_while_editing) catch e {
    @app.save_warning = "Not saved: {e}"
  }
}

fn autosave(edit state: State) {
  if state.needs_saving() and ui.every("save", save_delay) { state.save() }
}

fn export_if_asked(edit state: State) {
  if not replace(edit state.app.wants_export, false) { return }

  // Until the design's file exists, the export can't tell whether it's the picture's by another
  // name.
  if state.needs_saving() { state.save() }
  design = state.app.editor.design.value
  state.app.notice = ("Exported {picture.save(state.file, design, wait_to_export)}") catch e {
    "Not exported: {e}"
  }

  // After a signal, the keys that were typed behind the export could use up the time to stop.
  if tasks.is_canceled() { ui.quit() }
}

// Takes over the terminal, runs the view until it ends, and then puts the terminal back.
fn run_on_screen(edit state: State) -> ui.Ending {
  // No key uses Alt, so a key that quickly follows Esc isn't lost.
  options = ui.Options { uses_alt: false }
  (ending, _) = terminal.full_screen(time_to_stop, screen => with ScreenIo = screen.io() {
    ui.run(edit state, options, (edit draft, edit provider) => with ui.View = edit provider {
      view.show(edit draft.app)
      autosave(edit draft)
      export_if_asked(edit draft)
    })
  })

  ending
}

// Returns false if the design's own file can't take it. It then goes to a spare, or failing that to
// the terminal.
fn keep_work(edit state: State) -> Bool {
  claim if result { DesignFile.save_last returned _ }
  claim if not result { spare.save returned _ or Console.print called }
  claim before spare.save(_, kept) {
    DesignFile.save_last failed and kept == old state.app.editor.design.value
  }

  claim before Console.print(_) { spare.save failed }

  design = state.app.editor.design
  state.file.save_last(design, wait_at_end) catch problem {
    name = spare.save(state.file, design.value) catch e {
      Console.print(design.to_json())
      Log.line("circuit: can't save the design, so it's printed above: {problem}")
      Log.line("circuit: can't write a spare either: {e}")
      return false
    }

    Log.line("circuit: can't save the design, so it's in {name}: {problem}")
    return false
  }

  true
}

// Returns the exit code.
fn run_to_end(edit state: State) -> u8 {
  exit_code: u8 = match run_on_screen(edit state) {
    :quit => 0
    :interrupted => 130  // as a shell reports Ctrl-C
  } catch e {
    io.report(1, "circuit: can't use the terminal: {e}")
  }

  if as_cleanup(() => keep_work(edit state)) { exit_code } else { 1 }
}

fn main() -> u8 {
  options = cli.read<Options>("circuit") catch e { return cli.report(e) }
  file = DesignFile.open(options.file.path()) catch e {
    return io.report(1, "circuit: can't read the design: {e}")
  }

  var state = State { app: App.new(file.design.value), file }

  // The screen only catches signals while it's open, and one may also come during the last save.
  (exit_code, received) =
    sockets.until_signal([:hup, :int, :quit, :term], time_to_stop, () => run_to_end(edit state))

  // If a signal stopped the program, it exits by that signal once main has returned.
  if received is some(signal) { Signals.exit_with_signal(signal) }
  exit_code
}
