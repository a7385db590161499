// Choosing among the runs that would close the circuit, with a preview of the selected one.
import ./ranges { PieceRange }
import ./run_search { Run }
import ./survey { Survey }

pub type Closing {
  track: Frozen<Survey>,
  pub readonly offers: List<Run>,
  pub readonly selected: Size,
  // The track with the selected run added.
  pub readonly preview: Frozen<Survey>,
}

// Returns none if there's nothing to offer.
pub fn Closing.of(take track: Frozen<Survey>) -> Closing? {
  offers = run_search.offers(track.pieces)
  preview = preview_of(track.value, try offers.first())
  Closing { track, offers, selected: 0, preview }
}

pub fn Closing.select(edit self, at: Size) {
  if at == @selected { return }
  @selected = at
  @preview = preview_of(@track.value, @offers[at])
}

// The range of the preview's pieces that are new.
pub fn Closing.added_pieces(self) -> PieceRange {
  PieceRange { first: @track.pieces.size, end: @preview.pieces.size }
}

fn preview_of(track: Survey, offer: Run) -> Frozen<Survey> {
  Frozen.of(Survey.of(track.pieces + offer.pieces, track.car, track.start))
}
