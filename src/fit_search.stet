// Finds ways to close a circuit by changing the lengths of a few of its straights and ramps.
//
// A new length slides all the road after it without turning it. So each one shifts the road's end
// by a fixed amount, whatever the others do, and a fit is a few whose shifts add up to the gap.
// There are only 588 different shifts, however long the track is, and the search goes through
// those.
import ./crossing
import ./outline {
  NewLength, Outline, Row, fitted, is_covered, pieces_in, same_but_for_length, with_length,
  with_lengths,
}
import ./piece { Length, Piece, max_length }
import ./pose { Place, Pose, road_end }

part proofs/fit_search

const max_changes = 3
const max_offers = 5

// Only the first few pieces that can make a shift are tried. A fit that uses a later one is beaten
// by five that use one of these in its place, even if its other changes have taken two of them.
const pieces_per_shift = max_offers + max_changes - 1

// `new_lengths` are in lap order. `has_clash` means that the circuit that they make has a crossing
// without enough headroom, old or new.
pub data Fit { new_lengths: List<NewLength>, has_clash: Bool }

// In squares and levels.
data Shift { x: Int, y: Int, level: Int }

fn Shift.between(from: Pose, to: Pose) -> Shift {
  Shift { x: to.x - from.x, y: to.y - from.y, level: to.level - from.level }
}

fn Shift.minus(self, other: Shift) -> Shift {
  Shift { x: @x - other.x, y: @y - other.y, level: @level - other.level }
}

type ByShift = Map<Shift, List<NewLength>>

spec fn track_of(rows: [Row]) -> [Piece] {
  rows.filter_map(row => if row.entry is :piece(piece) { piece } else { none })
}

spec fn end_of(rows: [Row]) -> Place { road_end(track_of(rows)) }

// It gives a different length to a straight or a ramp that no lock covers.
spec fn is_allowed(rows: [Row], new_length: NewLength) -> Bool {
  rows.get(new_length.row)?.entry is some(:piece(:straight(own) | :ramp(_, own)))
    and own != new_length.length
    and not is_covered(rows, new_length.row)
}

spec fn are_in_lap_order(new_lengths: [NewLength]) -> Bool {
  every j in 0..new_lengths.size {
    every i in 0..j { new_lengths[i].row < new_lengths[j].row }
  }
}

pub spec fn is_fit(rows: [Row], new_lengths: [NewLength]) -> Bool {
  1 <= new_lengths.size <= 3
    and are_in_lap_order(new_lengths)
    and (every new_length in new_lengths { is_allowed(rows, new_length) })
    and end_of(with_lengths(rows, new_lengths)) == road_end([])
}

// No fit closes an empty track, or one that ends heading the wrong way.
pub proof fn fit_needs_heading(rows: [Row], fit: [NewLength]) {
  require is_fit(rows, fit)
  claim track_of(rows).size > 0 and end_of(rows).heading == :east

  slides_add(rows, fit)
}

// Returns the best of the fits that change the fewest pieces. Those with a clash come last.
pub fn offers(outline: Outline) -> List<Fit> {
  claim every offer in result { is_fit(outline.rows, offer.new_lengths) }

  // Taking an offer never leaves the circuit open, or changes a locked row or more than a length.
  claim every offer in result {
    after = with_lengths(outline.rows, offer.new_lengths)
    track_of(after).size > 0
      and end_of(after) == road_end([])
      and after.size == outline.rows.size
      and every at, row in outline.rows {
        if is_covered(outline.rows, at) {
          after[at] == row
        } else {
          same_but_for_length(row, after[at])
        }
      }
  }

  // If there's any fit, there's an offer, and no offer changes more pieces than that fit does.
  claim every fit: List<NewLength> {
    if is_fit(outline.rows, fit) {
      result.size > 0 and every offer in result { offer.new_lengths.size <= fit.size }
    }
  }

  fits = best(outline, candidates(outline))
    .map(new_lengths => Fit { new_lengths, has_clash: has_clash(outline, new_lengths) })
  fits.sorted_by(fit => fit.has_clash)
}

fn has_clash(outline: Outline, new_lengths: [NewLength]) -> Bool {
  tiles = crossing.tiles(pose.start, pieces_in(fitted(outline.rows, new_lengths)))
  crossing.find(tiles).has(:clash)
}

// Picks the best few, each with a different set of pieces.
fn best(outline: Outline, fits: [List<NewLength>]) -> List<List<NewLength>> {
  claim result.is_empty() == fits.is_empty() and every fit in result { fits.has(fit) }

  var found = List<List<NewLength>>()
  for fit in fits.sorted_by(each => rank(outline, each)) {
    if found.size == max_offers { break }
    if found.all(other => rows_of(other) != rows_of(fit)) { found.push(fit) }
  }

  found
}

fn rows_of(fit: [NewLength]) -> List<Size> { fit.map(new_length => new_length.row) }

// The least change is best, then the earliest pieces, and then the shortest.
fn rank(outline: Outline, fit: [NewLength]) -> (Int, List<Size>, List<Length>) {
  change = fit.sum(new_length => {
    length =
      outline.rows[new_length.row].length() else panic("only a straight or a ramp has a length")
    (new_length.length - length).abs()
  })

  (change, rows_of(fit), fit.map(new_length => new_length.length))
}

// Returns fits that change as few pieces as any can, in no order. The best five are among them.
fn candidates(outline: Outline) -> List<List<NewLength>> {
  spec rows = outline.rows
  claim every found in result { is_fit(rows, found) } by { slides_add(rows, found) }
  claim every fit: List<NewLength> {
    if is_fit(rows, fit) {
      result.size > 0 and every found in result { found.size <= fit.size }
    }
  }

  end = pose.start.after_all(pieces_in(outline.rows))
  gap = Shift.between(end, pose.start)
  prove end.place() == end_of(rows)
  prove every fit: List<NewLength> {
    if is_fit(rows, fit) {
      end.heading == :east and total_slide(rows, fit) == gap.offset()
    }
  } by {
    slides_add(rows, fit)
  }

  if end.heading != pose.start.heading { return [] }
  by_shift = lengths_by_shift(outline)
  for count in 1..max_changes + 1 {
    invariant every fit: List<NewLength> {
      if is_fit(rows, fit) { fit.size >= count }
    }

    found = combinations(by_shift, gap, count, proof_only(rows))
    prove every fit: List<NewLength> {
      if is_fit(rows, fit) and fit.size == count { found.size > 0 }
    } by {
      is_in_reach(by_shift, rows, fit)
    }

    if not found.is_empty() { return found }
  }

  []
}

// Returns the first few new lengths that make each shift, of those that no lock forbids.
fn lengths_by_shift(outline: Outline) -> ByShift {
  spec rows = outline.rows
  claim is_sound(result, rows) and is_filled_to(result, rows, rows.size, 1)

  var by_shift = Map<Shift, List<NewLength>>(), joint = pose.start
  covered = outline.covered_by_locks()
  for at, row in outline.rows {
    invariant joint.place() == end_of(rows[..at])

    proof one_more_row(rows, at)
    :piece(piece) = row.entry else continue
    if not covered[at] {
      add_lengths(edit by_shift, at, piece, joint, proof_only(rows))
    }

    joint = joint.after(piece)
  }

  by_shift
}

// Adds the new lengths of the piece in row `at`, which begins at `joint`.
fn add_lengths(
  edit by_shift: ByShift,
  at: Size,
  piece: Piece,
  joint: Pose,
  rows: ProofOnly<List<Row>>,
) {
  proved require at < rows.size and rows[at].entry == :piece(piece) and not is_covered(rows, at)
  proved require joint.heading == end_of(rows[..at]).heading
  proved require is_sound(by_shift, rows) and is_filled_to(by_shift, rows, at, 1)
  claim is_sound(by_shift, rows) and is_filled_to(by_shift, rows, at + 1, 1)

  own = piece.length() else return
  for length in 1..max_length + 1 {
    invariant is_sound(by_shift, rows)
    invariant is_filled_to(by_shift, rows, at, length)

    if length == own { continue }
    new_length = NewLength { row: at, length }
    shift = Shift.between(joint.after(piece), joint.after(piece.with_length(length)))
    prove is_allowed(rows, new_length) and slide(rows, new_length) == shift.offset()
    prove every other: NewLength {
      if other.row == at and slide(rows, other) == shift.offset() { other == new_length }
    }

    edit new_lengths = by_shift.get_or_insert(shift, [])
    prove every other in new_lengths { other.row < at }
    if new_lengths.size < pieces_per_shift { new_lengths.push(new_length) }
  }
}

// Returns every way to shift the end by `gap` with new lengths of `count` pieces, each in lap
// order.
fn combinations(
  by_shift: ByShift,
  gap: Shift,
  count: Int,
  rows: ProofOnly<List<Row>>,
) -> List<List<NewLength>> {
  proved require count >= 1 and is_sound(by_shift, rows)
  claim every fit in result { is_combination(by_shift, rows, gap.offset(), count, fit) }
  claim every fit: List<NewLength> {
    if is_combination(by_shift, rows, gap.offset(), count, fit) { result.has(fit) }
  }

  if count == 1 { return extended([[]], by_shift.get(gap) else return []) }

  var found = List<List<NewLength>>()
  for shift, new_lengths in by_shift {
    invariant every fit: List<NewLength> {
      every done, _ in by_shift {
        if not _rest.has(done)
            and is_combination(by_shift, rows, gap.offset(), count, fit)
            and slide(rows, fit[count - 1]) == done.offset() {
          found.has(fit)
        }
      }
    }

    shorter = combinations(by_shift, gap.minus(shift), count - 1, rows)
    found.append(extended(shorter, new_lengths))
  }

  found
}

// Returns each way to follow one of the `shorter` lists with a new length of a later piece.
fn extended(shorter: [List<NewLength>], new_lengths: [NewLength]) -> List<List<NewLength>> {
  claim every fit: List<NewLength> {
    result.has(fit)
      == (fit.last() is some(last)
        and new_lengths.has(last)
        and shorter.has(fit[..fit.size - 1])
        and every new_length in fit[..fit.size - 1] { new_length.row < last.row })
  }

  shorter.flat_map(
    earlier => new_lengths
      .filter(last => earlier.all(new_length => new_length.row < last.row))
      .map(last => earlier + [last])
  )
}
