// Presses a designer's keys, and reads back her 80 by 24 screen.
import extra/term_ui as ui
import extra/tui
import ./app { App }
import ./design { Design }
import ./view

pub data Outcome { app: App, frame: tui.Frame }

pub fn after(design: Design, keys: Str) -> Outcome {
  var app = App.new(design), session = ui.Session.new((80, 24))
  session.send_keys(keys, uses_alt: false)
  frame = session.render((edit provider) => with ui.View = edit provider { view.show(edit app) })
  Outcome { app, frame }
}

pub fn Outcome.says(self, text: Str) -> Bool { @frame.text().contains(text) }

// The lines in the panel on the left, without its scroll bar.
pub fn Outcome.list(self) -> List<Text> {
  @frame.text().lines()[1..14].map(line => line.split_text("│").list()[1].trim_suffix("┃").trim())
}
