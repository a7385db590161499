// What the parts of the screen have in common.
import extra/term_ui as ui
import extra/tui { Style }

// The width of the panel on the left.
pub const list_width = 37

pub const muted = Style { dim: true }
pub const alarm = Style { color: :red, bold: true }

// A list in which k and j move the selection too.
pub fn selectable(name: Str, count: Size, selected: Size, item: fn(Size)) -> Size {
  at = ui.list(name, count, selected, item: item)
  if ui.is_pressed(:char('k')) and at > 0 { return at - 1 }
  if ui.is_pressed(:char('j')) and at + 1 < count { return at + 1 }
  at
}
