part of fit_search

// The proof has two halves. Resizes close the circuit just when their shifts add up to the gap, and
// a resize that the search doesn't try can be swapped for one that it does.

spec data Offset { x: Int, y: Int, level: Int }

spec fn Shift.offset(self) -> Offset { Offset { x: @x, y: @y, level: @level } }

// How far a resize moves the road's end.
spec fn slide(rows: [Row], resize: Resize) -> Offset {
  opaque
  :piece(piece) = rows.get(resize.row)?.entry else return Offset { x: 0, y: 0, level: 0 }
  (ahead, rise) = match piece {
    :straight(length) => (resize.length - length, 0)
    :ramp(slope, length) => (resize.length - length, (resize.length - length) * slope.sign)
    :bend(_, _) => (0, 0)
  }

  heading = end_of(rows[..resize.row]).heading
  Offset { x: ahead * heading.x, y: ahead * heading.y, level: rise }
}

spec fn total_slide(rows: [Row], resizes: [Resize]) -> Offset {
  last = resizes.last() else return Offset { x: 0, y: 0, level: 0 }
  (earlier, own) = (total_slide(rows, resizes[..resizes.size - 1]), slide(rows, last))
  Offset { x: earlier.x + own.x, y: earlier.y + own.y, level: earlier.level + own.level }
}

spec fn moved(place: Place, offset: Offset) -> Place {
  Place {
    east: place.east + 40 * offset.x,
    north: place.north + 40 * offset.y,
    up: place.up + 3 * offset.level,
    heading: place.heading,
  }
}

// A resize moves each joint after it by the same amount, and turns none.
proof fn one_slides(rows: [Row], resize: Resize, count: Int) {
  require 0 <= count <= rows.size
  claim end_of(with_length(rows, resize)[..count])
    == if count > resize.row {
      moved(end_of(rows[..count]), slide(rows, resize))
    } else {
      end_of(rows[..count])
    }

  if count > 0 {
    one_slides(rows, resize, count - 1)
    one_more_row(rows, count - 1)
    one_more_row(with_length(rows, resize), count - 1)
  }
}

proof fn one_more_row(rows: [Row], at: Int) {
  require 0 <= at < rows.size
  claim track_of(rows[..at + 1])
    == if rows[at].entry is :piece(piece) {
      track_of(rows[..at]) + [piece]
    } else {
      track_of(rows[..at])
    }
}

proof fn slides_add(rows: [Row], resizes: [Resize]) {
  require are_in_lap_order(resizes)
  claim end_of(with_lengths(rows, resizes)) == moved(end_of(rows), total_slide(rows, resizes))
  claim every count in 0..rows.size {
    end_of(with_lengths(rows, resizes)[..count]).heading == end_of(rows[..count]).heading
  }

  if resizes.last() is some(last) {
    earlier = resizes[..resizes.size - 1]
    between = with_lengths(rows, earlier)
    slides_add(rows, earlier)
    one_slides(between, last, rows.size)
    prove slide(between, last) == slide(rows, last)
    prove every count in 0..rows.size {
      end_of(with_length(between, last)[..count]).heading == end_of(between[..count]).heading
    }
  }
}

// Each resize in the Map is allowed, and is under the shift that it makes.
spec fn is_sound(by_shift: ByShift, rows: [Row]) -> Bool {
  every shift, resizes in by_shift {
    are_in_lap_order(resizes) and every resize in resizes {
      is_allowed(rows, resize) and slide(rows, resize) == shift.offset()
    }
  }
}

spec fn is_listed(by_shift: ByShift, resize: Resize) -> Bool {
  any _, resizes in by_shift { resizes.has(resize) }
}

// The Map has this resize, or else three others that make the same shift.
spec fn is_stood_for(by_shift: ByShift, rows: [Row], resize: Resize) -> Bool {
  any shift, resizes in by_shift {
    slide(rows, resize) == shift.offset() and (resizes.has(resize) or resizes.size >= 3)
  }
}

// The Map stands for each allowed resize that comes before this row and length, and has no others.
spec fn is_filled_to(by_shift: ByShift, rows: [Row], row: Int, length: Int) -> Bool {
  (every _, resizes in by_shift {
    every resize in resizes { comes_before(resize, row, length) }
  })
    and every resize: Resize {
      if is_allowed(rows, resize) and comes_before(resize, row, length) {
        is_stood_for(by_shift, rows, resize)
      }
    }
}

spec fn comes_before(resize: Resize, row: Int, length: Int) -> Bool {
  resize.row < row or (resize.row == row and resize.length < length)
}

spec fn is_combination(
  by_shift: ByShift,
  rows: [Row],
  gap: Offset,
  count: Int,
  resizes: [Resize],
) -> Bool {
  resizes.size == count
    and are_in_lap_order(resizes)
    and total_slide(rows, resizes) == gap
    and every resize in resizes { is_listed(by_shift, resize) }
}

// A resize in the Map that makes the same shift as this one, and is in neither of two other rows.
spec fn stand_in(
  by_shift: ByShift,
  rows: [Row],
  resize: Resize,
  taken: Int,
  also_taken: Int,
) -> Resize {
  opaque

  claim if is_sound(by_shift, rows)
      and is_stood_for(by_shift, rows, resize)
      and resize.row != taken
      and resize.row != also_taken {
    is_listed(by_shift, result)
      and slide(rows, result) == slide(rows, resize)
      and result.row != taken
      and result.row != also_taken
  }

  shift = by_shift.keys().first_where(key => key.offset() == slide(rows, resize)) else return resize
  others = by_shift.get(shift) else return resize
  others.first_where(other => other.row != taken and other.row != also_taken) else resize
}

// Any fit has one of the same size among the combinations that the search tries.
proof fn is_in_reach(by_shift: ByShift, rows: [Row], fit: [Resize]) {
  require is_sound(by_shift, rows), is_filled_to(by_shift, rows, rows.size, 1), is_fit(rows, fit)
  claim any other: List<Resize> {
    is_combination(by_shift, rows, total_slide(rows, fit), fit.size, other)
  }

  (second_row, third_row) = (
    if fit.size > 1 { Int(fit[1].row) } else { -1 },
    if fit.size > 2 { Int(fit[2].row) } else { -1 },
  )
  gap = total_slide(rows, fit)
  a = stand_in(by_shift, rows, fit[0], second_row, third_row)
  if fit.size == 1 {
    prove is_combination(by_shift, rows, gap, 1, [a])
    return
  }

  b = stand_in(by_shift, rows, fit[1], a.row, third_row)
  (low, high) = if a.row < b.row { (a, b) } else { (b, a) }
  if fit.size == 2 {
    prove is_combination(by_shift, rows, gap, 2, [low, high])
    return
  }

  c = stand_in(by_shift, rows, fit[2], a.row, b.row)
  three = if c.row < low.row {
    [c, low, high]
  } else if c.row < high.row {
    [low, c, high]
  } else {
    [low, high, c]
  }

  total_of_three(rows, fit)
  total_of_three(rows, three)
  prove is_combination(by_shift, rows, gap, 3, three)
}

proof fn total_of_three(rows: [Row], three: [Resize]) {
  require three.size == 3

  spec (a, b, c) = (slide(rows, three[0]), slide(rows, three[1]), slide(rows, three[2]))
  claim total_slide(rows, three)
    == Offset { x: a.x + b.x + c.x, y: a.y + b.y + c.y, level: a.level + b.level + c.level }
}
