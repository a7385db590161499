// Choosing among the fits that would close the circuit, with a preview of the selected one.
import ./design { Design }
import ./fit_search { Fit, is_fit }
import ./outline { NewLength, fitted, pieces_in }
import ./ranges { PieceRange }
import ./survey { Survey }

pub type Fitting {
  pub readonly design: Frozen<Design>,
  pub readonly offers: List<Fit>,
  pub readonly selected: Size,
  // The circuit that the selected fit makes.
  pub readonly preview: Frozen<Survey>,
}
  claim every offer in @offers { is_fit(@design.outline.rows, offer.new_lengths) }
  claim @selected < @offers.size

// Returns none if there's nothing to offer.
pub fn Fitting.of(take design: Frozen<Design>) -> Fitting? {
  claim match result {
    some(fitting) => fitting.design == old design
    none => every fit: List<NewLength> { not is_fit(old design.outline.rows, fit) }
  }

  offers = fit_search.offers(design.outline)
  preview = preview_of(design.value, try offers.first())
  Fitting { design, offers, selected: 0, preview }
}

pub fn Fitting.select(edit self, at: Size) {
  if at == @selected { return }
  @selected = at
  @preview = preview_of(@design.value, @offers[at])
}

// Returns a range for each of the preview's pieces that the selected fit changes.
pub fn Fitting.changed_pieces(self) -> List<PieceRange> {
  @offers[@selected].new_lengths.map(new_length => @design.outline.pieces_of(new_length.row))
}

// Returns a name for the piece and what happens to it, as in ("Piece 4", "straight 80→200 m").
pub fn Fitting.describe(self, new_length: NewLength) -> (Text, Text) {
  outline = @design.outline
  :piece(piece) = outline.rows[new_length.row].entry else panic("a fit only changes pieces")
  change = piece.new_length_label(new_length.length)
  if outline.parent(new_length.row) is some(outer)
      and outline.rows[outer].entry is :section(section) {
    return (section.name, change)
  }

  ("Piece {outline.pieces_of(new_length.row).first + 1}", change)
}

fn preview_of(design: Design, fit: Fit) -> Frozen<Survey> {
  pieces = pieces_in(fitted(design.outline.rows, fit.new_lengths))
  Frozen.of(Survey.of(pieces, design.car, design.start))
}
