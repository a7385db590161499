part of fit_search

// The proof has two halves. New lengths close the circuit just when their shifts add up to the gap,
// and a new length that the search doesn't try can be swapped for one that it does.

spec data Offset { x: Int, y: Int, level: Int }

spec fn Shift.offset(self) -> Offset { Offset { x: @x, y: @y, level: @level } }

// How far a new length moves the road's end.
spec fn slide(rows: [Row], new_length: NewLength) -> Offset {
  opaque
  :piece(piece) = rows.get(new_length.row)?.entry else return Offset { x: 0, y: 0, level: 0 }
  (ahead, rise) = match piece {
    :straight(length) => (new_length.length - length, 0)
    :ramp(slope, length) => (new_length.length - length, (new_length.length - length) * slope.sign)
    :bend(_, _) => (0, 0)
  }

  heading = end_of(rows[..new_length.row]).heading
  Offset { x: ahead * heading.x, y: ahead * heading.y, level: rise }
}

spec fn total_slide(rows: [Row], new_lengths: [NewLength]) -> Offset {
  last = new_lengths.last() else return Offset { x: 0, y: 0, level: 0 }
  (earlier, own) = (total_slide(rows, new_lengths[..new_lengths.size - 1]), slide(rows, last))
  Offset { x: earlier.x + own.x, y: earlier.y + own.y, level: earlier.level + own.level }
}

spec fn moved(place: Place, offset: Offset) -> Place {
  Place {
    east: place.east + 40 * offset.x,
    north: place.north + 40 * offset.y,
    up: place.up + 3 * offset.level,
    heading: place.heading,
  }
}

// A new length moves each joint after it by the same amount, and turns none.
proof fn one_slides(rows: [Row], new_length: NewLength, count: Int) {
  require 0 <= count <= rows.size
  claim end_of(with_length(rows, new_length)[..count])
    == if count > new_length.row {
      moved(end_of(rows[..count]), slide(rows, new_length))
    } else {
      end_of(rows[..count])
    }

  if count > 0 {
    one_slides(rows, new_length, count - 1)
    one_more_row(rows, count - 1)
    one_more_row(with_length(rows, new_length), count - 1)
  }
}

proof fn one_more_row(rows: [Row], at: Int) {
  require 0 <= at < rows.size
  claim track_of(rows[..at + 1])
    == if rows[at].entry is :piece(piece) {
      track_of(rows[..at]) + [piece]
    } else {
      track_of(rows[..at])
    }
}

proof fn slides_add(rows: [Row], new_lengths: [NewLength]) {
  require are_in_lap_order(new_lengths)
  claim end_of(with_lengths(rows, new_lengths))
    == moved(end_of(rows), total_slide(rows, new_lengths))
  claim every count in 0..rows.size {
    end_of(with_lengths(rows, new_lengths)[..count]).heading == end_of(rows[..count]).heading
  }

  if new_lengths.last() is some(last) {
    earlier = new_lengths[..new_lengths.size - 1]
    between = with_lengths(rows, earlier)
    slides_add(rows, earlier)
    one_slides(between, last, rows.size)
    prove slide(between, last) == slide(rows, last)
    prove every count in 0..rows.size {
      end_of(with_length(between, last)[..count]).heading == end_of(between[..count]).heading
    }
  }
}

// Each new length in the Map is allowed, and is under the shift that it makes.
spec fn is_sound(by_shift: ByShift, rows: [Row]) -> Bool {
  every shift, new_lengths in by_shift {
    are_in_lap_order(new_lengths) and every new_length in new_lengths {
      is_allowed(rows, new_length) and slide(rows, new_length) == shift.offset()
    }
  }
}

spec fn is_listed(by_shift: ByShift, new_length: NewLength) -> Bool {
  any _, new_lengths in by_shift { new_lengths.has(new_length) }
}

// The Map has this new length, or else three others that make the same shift.
spec fn is_stood_for(by_shift: ByShift, rows: [Row], new_length: NewLength) -> Bool {
  any shift, new_lengths in by_shift {
    slide(rows, new_length) == shift.offset()
      and (new_lengths.has(new_length) or new_lengths.size >= 3)
  }
}

// The Map stands for each allowed new length that comes before this row and length, and has no
// others.
spec fn is_filled_to(by_shift: ByShift, rows: [Row], row: Int, length: Int) -> Bool {
  (every _, new_lengths in by_shift {
    every new_length in new_lengths { comes_before(new_length, row, length) }
  })
    and every new_length: NewLength {
      if is_allowed(rows, new_length) and comes_before(new_length, row, length) {
        is_stood_for(by_shift, rows, new_length)
      }
    }
}

spec fn comes_before(new_length: NewLength, row: Int, length: Int) -> Bool {
  new_length.row < row or (new_length.row == row and new_length.length < length)
}

spec fn is_combination(
  by_shift: ByShift,
  rows: [Row],
  gap: Offset,
  count: Int,
  new_lengths: [NewLength],
) -> Bool {
  new_lengths.size == count
    and are_in_lap_order(new_lengths)
    and total_slide(rows, new_lengths) == gap
    and every new_length in new_lengths { is_listed(by_shift, new_length) }
}

// A new length in the Map that makes the same shift as this one, and is in neither of two other
// rows.
spec fn stand_in(
  by_shift: ByShift,
  rows: [Row],
  new_length: NewLength,
  taken: Int,
  also_taken: Int,
) -> NewLength {
  opaque

  claim if is_sound(by_shift, rows)
      and is_stood_for(by_shift, rows, new_length)
      and new_length.row != taken
      and new_length.row != also_taken {
    is_listed(by_shift, result)
      and slide(rows, result) == slide(rows, new_length)
      and result.row != taken
      and result.row != also_taken
  }

  shift = by_shift.keys().first_where(key => key.offset() == slide(rows, new_length))
    else return new_length
  others = by_shift.get(shift) else return new_length
  others.first_where(other => other.row != taken and other.row != also_taken) else new_length
}

// Any fit has one of the same size among the combinations that the search tries.
proof fn is_in_reach(by_shift: ByShift, rows: [Row], fit: [NewLength]) {
  require is_sound(by_shift, rows), is_filled_to(by_shift, rows, rows.size, 1), is_fit(rows, fit)
  claim any other: List<NewLength> {
    is_combination(by_shift, rows, total_slide(rows, fit), fit.size, other)
  }

  (second_row, third_row) = (
    if fit.size > 1 { Int(fit[1].row) } else { -1 },
    if fit.size > 2 { Int(fit[2].row) } else { -1 },
  )
  gap = total_slide(rows, fit)
  a = stand_in(by_shift, rows, fit[0], second_row, third_row)
  if fit.size == 1 {
    prove is_combination(by_shift, rows, gap, 1, [a])
    return
  }

  b = stand_in(by_shift, rows, fit[1], a.row, third_row)
  (low, high) = if a.row < b.row { (a, b) } else { (b, a) }
  if fit.size == 2 {
    prove is_combination(by_shift, rows, gap, 2, [low, high])
    return
  }

  c = stand_in(by_shift, rows, fit[2], a.row, b.row)
  three = if c.row < low.row {
    [c, low, high]
  } else if c.row < high.row {
    [low, c, high]
  } else {
    [low, high, c]
  }

  total_of_three(rows, fit)
  total_of_three(rows, three)
  prove is_combination(by_shift, rows, gap, 3, three)
}

proof fn total_of_three(rows: [Row], three: [NewLength]) {
  require three.size == 3

  spec (a, b, c) = (slide(rows, three[0]), slide(rows, three[1]), slide(rows, three[2]))
  claim total_slide(rows, three)
    == Offset { x: a.x + b.x + c.x, y: a.y + b.y + c.y, level: a.level + b.level + c.level }
}
