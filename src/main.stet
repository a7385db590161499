// Runs the editor on the terminal until the designer quits, and saves her work as she goes.
import cli
import io
import screen_io { ScreenIo }
import terminal
import extra/term_ui as ui
import ./app { App }
import ./storage { DesignFile }
import ./view

// Designs a race circuit from straights, bends and ramps, and keeps it in FILE. Press ? for the
// keys.
data Options { file: cli.File }

Options is cli.Cli { file as "FILE" }

// How long the program has to finish after a signal such as SIGTERM.
const time_to_stop = 5s
const save_delay = 300ms

data State { app: App, file: DesignFile }

fn State.needs_saving(self) -> Bool { @file.needs_saving(@app.editor.design) }

// Editing goes on after a failure, and the save is tried again.
fn State.save(edit self) {
  @app.save_warning = none
  @file.save(@app.editor.design) catch e { @app.save_warning = "Not saved: {e}" }
}

fn autosave(edit state: State) {
  if state.needs_saving() and ui.every("save", save_delay) { state.save() }
}

fn export_if_asked(edit state: State) {
  if not replace(edit state.app.wants_export, false) { return }

  // Until the design's file exists, the export can't tell whether it's the picture's by another
  // name.
  if state.needs_saving() { state.save() }
  state.app.notice = ("Exported {state.file.export(state.app.editor.design.value)}") catch e {
    "Not exported: {e}"
  }
}

// Takes over the terminal, runs the view until it ends, and then puts the terminal back.
fn run_on_screen(edit state: State) -> ui.Ending {
  // No key uses Alt, so a key that quickly follows Esc isn't lost.
  options = ui.Options { uses_alt: false }
  (ending, received) = terminal.full_screen(time_to_stop, screen => with ScreenIo = screen.io() {
    ui.run(edit state, options, (edit draft, edit provider) => with ui.View = edit provider {
      view.show(edit draft.app)
      autosave(edit draft)
      export_if_asked(edit draft)
    })
  })

  // If a signal stopped the program, it exits by that signal once main has returned.
  if received is some(signal) { Signals.exit_with_signal(signal) }
  ending
}

fn main() -> u8 {
  options = cli.read<Options>("circuit") catch e { return cli.report(e) }
  file = DesignFile.open(options.file.path()) catch e {
    return io.report(1, "circuit: can't read the design: {e}")
  }

  var state = State { app: App.new(file.design.value), file }
  exit_code: u8 = match run_on_screen(edit state) {
    :quit => 0
    :interrupted => 130  // as a shell reports Ctrl-C
  } catch e {
    io.report(1, "circuit: can't use the terminal: {e}")
  }

  design = state.app.editor.design
  if state.needs_saving() {
    state.file.save(design) catch e {
      Console.print(design.to_json())
      return io.report(1, "circuit: can't save the design, so it's printed above: {e}")
    }
  }

  exit_code
}
