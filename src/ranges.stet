// A part of the track, counted in pieces or in steps. Each runs from `first` to just before `end`.

pub data PieceRange { first: Size, end: Size }
pub data StepRange { first: Size, end: Size }

pub fn StepRange.is_empty(self) -> Bool { @first == @end }

pub fn StepRange.has(self, step: Size) -> Bool { @first <= step < @end }

pub fn StepRange.overlaps(self, other: StepRange) -> Bool {
  max(@first, other.first) < min(@end, other.end)
}
