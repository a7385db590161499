// Choosing among the fits that would close the circuit, with a preview of the selected one.
import ./design { Design }
import ./fit_search { Fit, is_fit }
import ./outline { Resize, pieces_in, resized }
import ./survey { Survey }

pub type Fitting {
  pub readonly design: Frozen<Design>,
  pub readonly offers: List<Fit>,
  pub readonly selected: Size,
  // The circuit that the selected fit makes.
  pub readonly preview: Frozen<Survey>,
}
  claim every offer in @offers { is_fit(@design.outline.rows, offer.resizes) }
  claim @selected < @offers.size

// Returns none if there's nothing to offer.
pub fn Fitting.of(take design: Frozen<Design>) -> Fitting? {
  claim match result {
    some(fitting) => fitting.design == old design
    none => every fit: List<Resize> { not is_fit(old design.outline.rows, fit) }
  }

  offers = fit_search.offers(design.outline)
  preview = preview_of(design.value, try offers.first())
  Fitting { design, offers, selected: 0, preview }
}

pub fn Fitting.select(edit self, at: Size) {
  if at == @selected { return }
  @selected = at
  @preview = preview_of(@design.value, @offers[at])
}

// Returns a range for each of the preview's pieces that the selected fit changes.
pub fn Fitting.changed_pieces(self) -> List<(Size, Size)> {
  @offers[@selected].resizes.map(resize => @design.outline.pieces_of(resize.row))
}

// Returns a name for the piece and what happens to it, as in ("Piece 4", "straight 80→200 m").
pub fn Fitting.describe(self, resize: Resize) -> (Text, Text) {
  outline = @design.outline
  :piece(piece) = outline.rows[resize.row].entry else panic("a fit only changes pieces")
  change = piece.resize_label(resize.length)
  if outline.parent(resize.row) is some(outer) and outline.rows[outer].entry is :section(section) {
    return (section.name, change)
  }

  (position, _) = outline.pieces_of(resize.row)
  ("Piece {position + 1}", change)
}

fn preview_of(design: Design, fit: Fit) -> Frozen<Survey> {
  pieces = pieces_in(resized(design.outline.rows, fit.resizes))
  Frozen.of(Survey.of(pieces, design.car, design.start))
}
