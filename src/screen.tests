// Presses a designer's keys, and reads back her 80 by 24 screen.
import extra/term_ui as ui
import extra/tui
import ./app { App }
import ./design { Design }
import ./view

pub const up_key = "\x1b[A"
pub const shift_up_key = "\x1b[1;2A"
pub const shift_down_key = "\x1b[1;2B"
pub const end_key = "\x1b[F"
pub const delete_key = "\x1b[3~"
pub const backspace_key = "\x7f"
pub const escape_key = "\x1b"

// A Session runs the view with no terminal.
pub fn render(edit session: ui.Session, edit app: App) -> tui.Frame {
  session.render((edit provider) => with ui.View = edit provider { view.show(edit app) })
}

pub data Outcome { app: App, frame: tui.Frame, has_quit: Bool }

pub fn after(design: Design, keys: Str, save_warning: Str? = none) -> Outcome {
  var app = App { ..App.new(design), save_warning }, session = ui.Session.new((80, 24))
  session.send_keys(keys, uses_alt: false)
  frame = render(edit session, edit app)
  Outcome { app, frame, has_quit: session.has_quit() }
}

// The same, in a new design.
pub fn typing(keys: Str) -> Outcome { after(Design {}, keys) }

pub fn Outcome.text(self) -> Text { @frame.text() }

pub fn Outcome.says(self, text: Str) -> Bool { @text().contains(text) }

// The lines of the list on the left, with their indents and without the scroll bar.
pub fn Outcome.list(self) -> List<Text> {
  // The sequence's panel keeps its last line for the selection's place and height.
  end = if @says("╭ Sequence") { 13 } else { 14 }
  @text().lines()[1..end].map(line => line.split_text("│").list()[1].trim_suffix("┃").trim_end())
}

// The titles in that list, without the columns to their right.
pub fn Outcome.titles(self) -> List<Text> {
  @list()
    .filter(line => not line.is_empty())
    .map(line => line.char_list().first_items(21).map(char => "{char}").join("").trim_end())
}
