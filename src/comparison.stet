// Choosing among the runs or the fits that a search has found, with a preview of the selected one.
import ./design { Design }
import ./editor { Change }
import ./fit_search { Fit, is_fit }
import ./outline { NewLength, Outline, fitted, pieces_in }
import ./ranges { PieceRange }
import ./run_search { Run }
import ./survey { Survey }

// A way to close the circuit.
pub type Offer = run(Run) | fit(Fit)

// The edit that takes this offer.
pub fn Offer.change(self) -> Change {
  match self {
    :run(run) => :append(Outline.section("Closing run", run.pieces))
    :fit(fit) => :fit(fit.new_lengths)
  }
}

pub type Comparison {
  pub readonly design: Frozen<Design>,
  pub readonly offers: List<Offer>,
  pub readonly selected: Size,
  // The circuit that the selected offer makes.
  pub readonly preview: Frozen<Survey>,
}
  claim every offer in @offers {
    if offer is :fit(fit) { is_fit(@design.outline.rows, fit.new_lengths) }
  }
  claim @selected < @offers.size

// Each of these returns none if there's nothing to offer.
pub fn Comparison.of_runs(take design: Frozen<Design>) -> Comparison? {
  offers = run_search.offers(design.pieces()).map(run => Offer.run(run))
  Comparison.among(design, offers)
}

pub fn Comparison.of_fits(take design: Frozen<Design>) -> Comparison? {
  claim match result {
    some(comparison) => comparison.has_fits_of(old design.value)
    none => every fit: List<NewLength> { not is_fit(old design.outline.rows, fit) }
  }

  offers = fit_search.offers(design.outline).map(fit => Offer.fit(fit))
  Comparison.among(design, offers)
}

fn Comparison.among(take design: Frozen<Design>, take offers: List<Offer>) -> Comparison? {
  proved require every offer in offers {
    if offer is :fit(fit) { is_fit(design.outline.rows, fit.new_lengths) }
  }

  preview = preview_of(design.value, try offers.first())
  Comparison { design, offers, selected: 0, preview }
}

pub spec fn Comparison.has_fits_of(self, design: Design) -> Bool {
  @design.value == design and every offer in @offers { offer is :fit(_) }
}

pub fn Comparison.selected_offer(self) -> read Offer { @offers[@selected] }

pub fn Comparison.select(edit self, at: Size) {
  if at == @selected { return }
  @selected = at
  @preview = preview_of(@design.value, @offers[at])
}

// The preview's pieces that the selected offer adds or changes.
pub fn Comparison.changed_pieces(self) -> List<PieceRange> {
  end = @preview.pieces.size
  match @selected_offer() {
    :run(run) => [PieceRange { first: end - run.pieces.size, end }]
    :fit(fit) => fit.new_lengths.map(new_length => @design.outline.pieces_of(new_length.row))
  }
}

fn preview_of(design: Design, offer: Offer) -> Frozen<Survey> {
  pieces = match offer {
    :run(run) => design.pieces() + run.pieces
    :fit(fit) => pieces_in(fitted(design.outline.rows, fit.new_lengths))
  }

  Frozen.of(Survey.of(pieces, design.car, design.start))
}
