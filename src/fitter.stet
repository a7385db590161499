// Finds ways to close a circuit by changing the lengths of a few of its straights and ramps.
//
// A new length slides all the road after it without turning it. So each one shifts the road's end
// by a fixed amount, whatever the others do, and a fit is a few whose shifts add up to the gap.
// There are only 588 different shifts, however long the track is, and the search goes through
// those.
import ./crossing
import ./outline { Outline, Resize, pieces_in, resized }
import ./piece { Length, Piece, max_length }
import ./pose { Pose }

const max_changes = 3
const max_offers = 5

// Only the first few pieces that can make a shift are tried. A fit that uses a later one is beaten
// by five that use one of these in its place, even if its other changes have taken two of them.
const pieces_per_shift = max_offers + max_changes - 1

// `resizes` are in lap order. `has_clash` means that the circuit that they make has a crossing
// without enough headroom, old or new.
pub data Fit { resizes: List<Resize>, has_clash: Bool }

// In squares and levels.
data Shift { x: Int, y: Int, level: Int }

fn Shift.between(from: Pose, to: Pose) -> Shift {
  Shift { x: to.x - from.x, y: to.y - from.y, level: to.level - from.level }
}

fn Shift.minus(self, other: Shift) -> Shift {
  Shift { x: @x - other.x, y: @y - other.y, level: @level - other.level }
}

// Returns the best of the fits that change the fewest pieces. Those with a clash come last.
pub fn offers(outline: Outline) -> List<Fit> {
  fits = best(outline, candidates(outline))
    .map(resizes => Fit { resizes, has_clash: has_clash(outline, resizes) })
  fits.sorted_by(fit => fit.has_clash)
}

fn has_clash(outline: Outline, resizes: [Resize]) -> Bool {
  tiles = crossing.tiles(pose.start, pieces_in(resized(outline.rows, resizes)))
  crossing.find(tiles).has(:clash)
}

// Picks the best few, each with a different set of pieces.
fn best(outline: Outline, fits: [List<Resize>]) -> List<List<Resize>> {
  var found = List<List<Resize>>()
  for fit in fits.sorted_by(each => rank(outline, each)) {
    if found.size == max_offers { break }
    if found.all(other => rows_of(other) != rows_of(fit)) { found.push(fit) }
  }

  found
}

fn rows_of(fit: [Resize]) -> List<Size> { fit.map(resize => resize.row) }

// The least change is best, then the earliest pieces, and then the shortest.
fn rank(outline: Outline, fit: [Resize]) -> (Int, List<Size>, List<Length>) {
  change = fit.sum(resize => {
    length = outline.rows[resize.row].length() else panic("only a straight or a ramp is resized")
    (resize.length - length).abs()
  })

  (change, rows_of(fit), fit.map(resize => resize.length))
}

// Returns fits that change as few pieces as any can, in no order. The best five are among them.
fn candidates(outline: Outline) -> List<List<Resize>> {
  end = pose.start.after_all(pieces_in(outline.rows))
  if end.heading != pose.start.heading { return [] }
  by_shift = resizes_by_shift(outline)
  for count in 1..=max_changes {
    found = combinations(by_shift, Shift.between(end, pose.start), count)
    if not found.is_empty() { return found }
  }

  []
}

// Returns the first few resizes that make each shift, of those that no lock forbids.
fn resizes_by_shift(outline: Outline) -> Map<Shift, List<Resize>> {
  var by_shift = Map<Shift, List<Resize>>(), joint = pose.start
  is_covered = outline.covered_by_locks()
  for at, row in outline.rows {
    :piece(piece) = row.entry else continue
    if not is_covered[at] and piece.length() is some(own) {
      for length in 1..=max_length {
        if length == own { continue }
        edit resizes = by_shift.get_or_insert(shift_of(joint, piece, length), [])
        if resizes.size < pieces_per_shift { resizes.push(Resize { row: at, length }) }
      }
    }

    joint = joint.after(piece)
  }

  by_shift
}

fn shift_of(joint: Pose, piece: Piece, length: Length) -> Shift {
  Shift.between(joint.after(piece), joint.after(piece.with_length(length)))
}

// Returns every way to shift the end by `gap` with resizes of `count` pieces, each in lap order.
fn combinations(by_shift: Map<Shift, List<Resize>>, gap: Shift, count: Int) -> List<List<Resize>> {
  var found = List<List<Resize>>()
  if count == 1 {
    for only in by_shift.get(gap) else return [] { found.push([only]) }
    return found
  }

  for shift, resizes in by_shift {
    for earlier in combinations(by_shift, gap.minus(shift), count - 1) {
      for last in resizes {
        if earlier.all(resize => resize.row < last.row) { found.push(earlier + [last]) }
      }
    }
  }

  found
}
