// What the screen shows, and what each key does.
import extra/term_ui as ui
import ./app { App }
import ./outline { Outline }
import ./piece { Piece }

const piece_keys: List<(Char, Piece)> = [
  ('s', :straight(2)),
  ('l', :bend(:left, :medium)),
  ('r', :bend(:right, :medium)),
  ('u', :ramp(:up, 2)),
  ('d', :ramp(:down, 2)),
]

pub fn show(edit app: App) {
  ui.panel(
    "Sequence",
    height: :fill,
    () => for piece in app.editor.survey.pieces { ui.label(piece.label()) },
  )
  ui.label(app.editor.survey.closure_text())
  for (key, piece) in piece_keys {
    if ui.is_pressed(:char(key)) {
      app.editor.apply(:add(Outline.of([piece]))) catch _ { panic("adding is never refused") }
    }
  }

  if ui.is_pressed(:char('q')) { ui.quit() }
}
