// Draws the list of the runs or the fits that are being compared.
import extra/term_ui as ui
import extra/tui { Style }
import ./comparison { Comparison }
import ./fit_search { Fit }
import ./outline { NewLength, Outline }
import ./run_search { Run }
import ./widgets { alarm, selectable }

pub fn show(edit comparison: Comparison) {
  comparison.select(selectable("offers", comparison.offers.size, comparison.selected, at => {
    match comparison.offers[at] {
      :run(run) => show_run(run)
      :fit(fit) => show_fit(fit, comparison.design.outline)
    }
  }))
}

fn show_run(run: Run) {
  ui.row(() => {
    size = run.pieces.size.with_noun("piece", "pieces")
    ui.label("{size}, {run.meters} m", style: Style { bold: true }, width: :fill)
    if run.has_clash { ui.label("X too low", style: alarm) }
  })

  ui.column(padding: (2, 0), () => ui.text(run.pieces.map(piece => piece.label()).join(", ")))
}

fn show_fit(fit: Fit, outline: Outline) {
  ui.row(() => {
    ui.label("•")
    ui.with_size(height: :fit, (columns, _) => {
      for new_length in fit.new_lengths { show_new_length(new_length, outline, columns) }
      if fit.has_clash { ui.label("X too low", style: alarm) }
    })
  })
}

// As in "Piece 4: straight 80→200 m". A long name gets a line to itself, so that it never hides the
// lengths.
fn show_new_length(new_length: NewLength, outline: Outline, columns: Size) {
  :piece(piece) = outline.rows[new_length.row].entry else panic("a fit only changes pieces")
  (name, change) = (piece_name(outline, new_length.row), piece.new_length_label(new_length.length))
  line = "{name}: {change}"
  if tui.display_width(line) <= columns { return ui.label(line) }
  ui.label("{name}:")
  ui.label("  {change}")
}

// A piece goes by the name of its innermost section, or else by its number.
fn piece_name(outline: Outline, row: Size) -> Text {
  if outline.parent(row) is some(outer) and outline.rows[outer].entry is :section(section) {
    return section.name
  }

  "Piece {outline.pieces_of(row).first + 1}"
}
