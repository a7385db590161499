part of outline

proof fn swap_keeps_sections(rows: [Row], first: Int, middle: Int, end: Int) {
  require are_neighbors(rows, first, middle) and is_block(rows, middle, end)

  spec after = rows[..first] + rows[middle..end] + rows[first..middle] + rows[end..]
  claim is_swap(rows, after, first, middle, end)

  prove every inner in 0..rows.size {
    every outer in 0..rows.size {
      is_inside(after, moved(inner, first, middle, end), moved(outer, first, middle, end))
        == is_inside(rows, inner, outer)
    }
  } by {
    swap_keeps_section(rows, after, first, middle, end, inner, outer)
  }
}

proof fn swap_keeps_section(
  rows: [Row],
  after: [Row],
  first: Int,
  middle: Int,
  end: Int,
  inner: Int,
  outer: Int,
) {
  require are_neighbors(rows, first, middle) and is_block(rows, middle, end)
  require 0 <= inner < rows.size and 0 <= outer < rows.size
  require after == rows[..first] + rows[middle..end] + rows[first..middle] + rows[end..]
  claim is_inside(after, moved(inner, first, middle, end), moved(outer, first, middle, end))
    == is_inside(rows, inner, outer)

  prove every k in 0..rows.size { after[moved(k, first, middle, end)] == rows[k] }
  prove every k in 0..rows.size { after[k] == rows[moved(k, first, first + end - middle, end)] }
}
