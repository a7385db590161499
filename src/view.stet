// What the screen shows, and what each key does.
import extra/term_ui as ui
import ./app { App }
import ./piece { Piece }
import ./pose

const piece_keys: List<(Char, Piece)> = [
  ('s', :straight(2)),
  ('l', :bend(:left, :medium)),
  ('r', :bend(:right, :medium)),
  ('u', :ramp(:up, 2)),
  ('d', :ramp(:down, 2)),
]

pub fn show(edit app: App) {
  ui.panel("Sequence", height: :fill, () => for piece in app.pieces { ui.label(piece.label()) })
  ui.label(closure_text(app.pieces))
  for (key, piece) in piece_keys {
    if ui.is_pressed(:char(key)) { app.add(piece) }
  }

  if ui.is_pressed(:char('q')) { ui.quit() }
}

fn closure_text(pieces: [Piece]) -> Text {
  if pieces.is_empty() { return "No track yet" }
  if pose.is_closed(pieces) { return "Closed" }
  "Open: the start is {pose.start.after_all(pieces).gap_text()}"
}
