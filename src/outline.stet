// The track as its designer thinks of it: pieces inside named sections, which can nest.
//
// It's kept as it's shown, as rows with depths. A row's *block* is that row and all that's inside
// it.
import json { Json }
import ./piece { Length, Piece }
import ./ranges { PieceRange }

pub data Section { name: Text, is_folded: Bool = false }
pub type Entry = piece(Piece) | section(Section)

// A lock keeps fits away from the row's whole block.
pub data Row { depth: Size, entry: Entry, is_locked: Bool = false }

// The length that a fit gives to the straight or the ramp in a row.
pub data NewLength { row: Size, length: Length }

pub type Outline { pub readonly rows: List<Row> = [] }
  where is_well_nested(rows), "a row is deeper than the section above it allows"

pub Outline is Json

// A row can be one deeper than a section's heading just above it, but no deeper than a piece.
spec fn deepest_at(rows: [Row], at: Int) -> Int {
  above = rows.get(at - 1) else return 0
  if above.entry is :section(_) { above.depth + 1 } else { above.depth }
}

spec fn nests(rows: [Row]) -> Bool {
  every at in 0..rows.size { rows[at].depth <= deepest_at(rows, at) }
}

fn is_well_nested(rows: [Row]) -> Bool {
  claim result == nests(rows)

  var deepest = 0
  for row in rows {
    if row.depth > deepest { return false }
    deepest = if row.entry is :section(_) { row.depth + 1 } else { row.depth }
  }

  true
}

fn Outline.of_rows(take rows: List<Row>) -> Outline {
  // allow(slow-guard): each edit is one key press, and copies the rows anyway.
  Outline { rows }
}

pub fn Outline.of(pieces: [Piece]) -> Outline {
  Outline.of_rows(pieces.map(piece => Row { depth: 0, entry: :piece(piece) }))
}

// The section starts folded, so that the next piece is added after it.
pub fn Outline.section(name: Str, pieces: [Piece]) -> Outline {
  heading = Row { depth: 0, entry: :section(Section { name, is_folded: true }) }
  Outline.of_rows([heading] + indented(Outline.of(pieces).rows, 1))
}

pub fn pieces_in(rows: [Row]) -> List<Piece> {
  rows.filter_map(row => if row.entry is :piece(piece) { piece } else { none })
}

// The row at `inner` is in the section whose heading is at `outer`, however deeply.
pub spec fn is_inside(rows: [Row], inner: Int, outer: Int) -> Bool {
  0 <= outer < inner < rows.size
    and every k in outer + 1..inner + 1 { rows[k].depth > rows[outer].depth }
}

// The rows from `first` up to `end` are one whole block.
pub spec fn is_block(rows: [Row], first: Int, end: Int) -> Bool {
  0 <= first < end <= rows.size
    and (every k in first + 1..end { rows[k].depth > rows[first].depth })
    and (end == rows.size or rows[end].depth <= rows[first].depth)
}

// The blocks at `first` and `second` are neighbors in the same section.
spec fn are_neighbors(rows: [Row], first: Int, second: Int) -> Bool {
  is_block(rows, first, second) and second < rows.size and rows[first].depth == rows[second].depth
}

// Where a row ends up if those from `first` to `middle` change places with those from there to
// `end`.
spec fn moved(at: Int, first: Int, middle: Int, end: Int) -> Int {
  if first <= at < middle {
    at + end - middle
  } else if middle <= at < end {
    at + first - middle
  } else {
    at
  }
}

// Two neighboring blocks have changed places whole, and every row is in just the sections that it
// was in.
pub spec fn is_swap(before: [Row], after: [Row], first: Int, middle: Int, end: Int) -> Bool {
  are_neighbors(before, first, middle)
    and is_block(before, middle, end)
    and after == before[..first] + before[middle..end] + before[first..middle] + before[end..]
    and every inner in 0..before.size {
      every outer in 0..before.size {
        is_inside(after, moved(inner, first, middle, end), moved(outer, first, middle, end))
          == is_inside(before, inner, outer)
      }
    }
}

// The block from `first` to `middle` has gone whole to `to`, just after the rest of its `section`.
// It has left that one section, and no other row has joined or left any.
pub spec fn is_move_out(
  before: [Row],
  after: [Row],
  section: Int,
  first: Int,
  middle: Int,
  to: Int,
) -> Bool {
  end = to + middle - first
  section < first < middle <= end
    and is_block(before, section, end)
    and after.size == before.size
    and every inner in 0..before.size {
      after[moved(inner, first, middle, end)].entry == before[inner].entry
        and every outer in 0..before.size {
          is_inside(after, moved(inner, first, middle, end), moved(outer, first, middle, end))
            == (is_inside(before, inner, outer)
              and not (first <= inner < middle and outer == section))
        }
    }
}

// Leaving aside the one heading that's added at `at`, each row is in the same sections in both.
spec fn nest_alike(without: [Row], with_heading: [Row], at: Int) -> Bool {
  every inner in 0..without.size {
    every outer in 0..without.size {
      is_inside(
        with_heading,
        if inner < at { inner } else { inner + 1 },
        if outer < at { outer } else { outer + 1 },
      ) == is_inside(without, inner, outer)
    }
  }
}

// Returns the position after the block that begins at `at`.
pub fn Outline.block_end(self, at: Size) -> Size {
  require at < @rows.size
  claim at < result <= @rows.size
  claim is_block(@rows, at, result)

  var end = at + 1
  while end < @rows.size and @rows[end].depth > @rows[at].depth { end += 1 }
  end
}

// Returns the pieces in a row's block.
pub fn Outline.pieces_of(self, at: Size) -> PieceRange {
  first = @rows[..at].count(row => row.entry is :piece(_))
  count = @rows[at..@block_end(at)].count(row => row.entry is :piece(_))
  PieceRange { first, end: first + count }
}

pub fn Outline.parent(self, at: Size) -> Size? {
  require at < @rows.size
  claim match result {
    some(outer) => is_inside(@rows, at, outer)
      and @rows[outer].depth + 1 == @rows[at].depth
      and every k in outer + 1..at { @rows[k].depth >= @rows[at].depth }
    none => @rows[at].depth == 0
  }

  @rows[..at].find_last_where(row => row.depth < @rows[at].depth)
}

fn Outline.previous_sibling(self, at: Size) -> Size? {
  above = try @rows[..at].find_last_where(row => row.depth <= @rows[at].depth)
  if @rows[above].depth == @rows[at].depth { above } else { none }
}

fn indented(rows: [Row], change: Int) -> List<Row> {
  claim entries(result) == entries(rows)

  rows.map(row => Row { ..row, depth: row.depth + change })
}

// Adds rows at the top of the section at `at` if that's unfolded, and otherwise after the block
// there. Returns the position of the first.
pub fn Outline.add_below(edit self, at: Size, more: Outline) -> Size {
  row = @rows.get(at) else return @append(more)
  if row.entry is :section(section) and not section.is_folded {
    return @insert(at + 1, indented(more.rows, row.depth + 1))
  }

  @insert(@block_end(at), indented(more.rows, row.depth))
}

pub fn Outline.append(edit self, more: Outline) -> Size { @insert(@rows.size, more.rows) }

pub fn Outline.duplicate(edit self, at: Size) -> Size {
  end = @block_end(at)
  @insert(end, copy @rows[at..end])
}

fn Outline.insert(edit self, at: Size, rows: [Row]) -> Size {
  self = Outline.of_rows(@rows[..at] + rows + @rows[at..])
  at
}

pub fn Outline.remove(edit self, at: Size) {
  self = Outline.of_rows(@rows[..at] + @rows[@block_end(at)..])
}

// How many times a piece is in the rows.
pub spec fn copies(rows: [Row], piece: Piece) -> Int {
  entries(rows).count(entry => entry == :piece(piece))
}

spec fn entries(rows: [Row]) -> [Entry] { rows.map(row => row.entry) }

// Exchanges the rows from `first` to `middle` with those from there to `end`.
fn exchanged(rows: [Row], first: Size, middle: Size, end: Size) -> List<Row> {
  require first <= middle <= end <= rows.size
  claim is_permutation(entries(result), entries(rows))
  claim result == rows[..first] + rows[middle..end] + rows[first..middle] + rows[end..]

  rows[..first] + rows[middle..end] + rows[first..middle] + rows[end..]
}

fn with_indent(rows: [Row], first: Size, end: Size, change: Int) -> List<Row> {
  require first <= end <= rows.size
  claim entries(result) == entries(rows)
  claim result.size == rows.size and every k in 0..rows.size {
    result[k].depth == rows[k].depth + if first <= k < end { change } else { 0 }
  }

  rows[..first] + indented(rows[first..end], change) + rows[end..]
}

// The four moves return the block's new position, or none if it has nowhere to go.
pub fn Outline.move_up(edit self, at: Size) -> Size? {
  claim is_permutation(entries(@rows), entries(old @rows))

  claim match result {
    some(above) => is_swap(old @rows, @rows, above, at, (old self).block_end(at))
    none => self == old self and every above in 0..at { not are_neighbors(@rows, above, at) }
  }

  above = try @previous_sibling(at)
  self = Outline.of_rows(exchanged(@rows, above, at, @block_end(at)))
  above
}

pub fn Outline.move_down(edit self, at: Size) -> Size? {
  claim is_permutation(entries(@rows), entries(old @rows))

  spec next = (old self).block_end(at)
  claim match result {
    some(to) => is_swap(old @rows, @rows, at, next, next + to - at)
    none => self == old self and not are_neighbors(@rows, at, next)
  }

  below = @block_end(at)
  if @rows.get(below)?.depth != @rows[at].depth { return none }
  end = @block_end(below)
  self = Outline.of_rows(exchanged(@rows, at, below, end))
  at + end - below
}

// Makes the block the last thing in the section above it.
pub fn Outline.move_in(edit self, at: Size) -> Size? {
  claim entries(@rows) == entries(old @rows)
  claim (result is not none) == any above in 0..at {
    are_neighbors(old @rows, above, at) and (old @rows)[above].entry is :section(_)
  }

  // The block joins that one section, and no other row joins or leaves any.
  spec end = (old self).block_end(at)
  claim match result {
    some(to) => to == at and every inner in 0..@rows.size {
      every outer in 0..@rows.size {
        is_inside(@rows, inner, outer)
          == (is_inside(old @rows, inner, outer)
            or (at <= inner < end and are_neighbors(old @rows, outer, at)))
      }
    }
    none => self == old self
  }

  if @rows[try @previous_sibling(at)].entry is not :section(_) { return none }
  self = Outline.of_rows(with_indent(@rows, at, @block_end(at), 1))
  at
}

// Takes the block out of its section, and puts it just after that.
pub fn Outline.move_out(edit self, at: Size) -> Size? {
  claim is_permutation(entries(@rows), entries(old @rows))

  claim (result is none) == ((old @rows)[at].depth == 0)
  claim match result {
    some(to) => (old self).parent(at) is some(section)
      and is_move_out(old @rows, @rows, section, at, (old self).block_end(at), to)
    none => self == old self
  }

  section_end = @block_end(try @parent(at))
  end = @block_end(at)
  self = Outline.of_rows(exchanged(with_indent(@rows, at, end, -1), at, end, section_end))
  at + section_end - end
}

// Puts a new section around the block.
pub fn Outline.group(edit self, at: Size, name: Str) {
  claim entries(@rows)
    == entries(old @rows)[..at] + [:section(Section { name })] + entries(old @rows)[at..]
  claim is_block(@rows, at, (old self).block_end(at) + 1)
    and @rows[at].depth == (old @rows)[at].depth
  claim nest_alike(old @rows, @rows, at)

  var rows = with_indent(@rows, at, @block_end(at), 1)
  heading = Row { depth: @rows[at].depth, entry: :section(Section { name }), is_locked: false }
  rows.insert(at, heading)
  self = Outline.of_rows(rows)
}

// Removes a section's heading, and keeps what was inside. Its lock passes to the rows that were
// directly in it.
pub fn Outline.ungroup(edit self, at: Size) {
  require @rows[at].entry is :section(_)
  claim entries(@rows) == entries(old @rows)[..at] + entries(old @rows)[at + 1..]
  claim nest_alike(@rows, old @rows, at)

  (heading, end) = (@rows[at], @block_end(at))
  var rows = with_indent(@rows, at + 1, end, -1)
  for edit row in rows[at + 1..end] {
    if heading.is_locked and row.depth == heading.depth { row.is_locked = true }
  }

  rows.remove(at)
  self = Outline.of_rows(rows)
}

// Each piece in the block at `at` is mirrored, and all else is as it was.
pub spec fn is_mirroring(before: [Row], after: [Row], at: Int) -> Bool {
  after.size == before.size and every k, row in before {
    if (k == at or is_inside(before, k, at)) and row.entry is :piece(piece) {
      after[k] == Row { ..row, entry: :piece(piece.mirrored()) }
    } else {
      after[k] == row
    }
  }
}

pub fn Outline.mirror(edit self, at: Size) {
  claim is_mirroring(old @rows, @rows, at)

  var rows = copy @rows
  for edit row in rows[at..@block_end(at)] {
    if row.entry is :piece(piece) { row.entry = :piece(piece.mirrored()) }
  }

  self = Outline.of_rows(rows)
}

// Replaces a piece with a piece, or a section's heading with a heading.
pub fn Outline.replace(edit self, at: Size, take entry: Entry) {
  require (entry is :piece(_)) == (@rows[at].entry is :piece(_))

  var rows = copy @rows
  rows[at].entry = entry
  self = Outline.of_rows(rows)
}

pub fn Outline.toggle_lock(edit self, at: Size) {
  var rows = copy @rows
  rows[at].is_locked = not rows[at].is_locked
  self = Outline.of_rows(rows)
}

// The row, or a section around it, is locked.
pub spec fn is_covered(rows: [Row], at: Int) -> Bool {
  any lock, row in rows { row.is_locked and (lock == at or is_inside(rows, at, lock)) }
}

// Says of each row whether a lock covers it.
pub fn Outline.covered_by_locks(self) -> List<Bool> {
  claim result.size == @rows.size
    and every at in 0..@rows.size { result[at] == is_covered(@rows, at) }

  var covered = List<Bool>(), locked_until: Size = 0
  for at, row in @rows {
    invariant locked_until == 0 or any lock in 0..at {
      @rows[lock].is_locked and is_block(@rows, lock, locked_until)
    }

    invariant every lock in 0..at {
      every k in locked_until..@rows.size {
        not (@rows[lock].is_locked and is_inside(@rows, k, lock))
      }
    }

    if row.is_locked and at >= locked_until { locked_until = @block_end(at) }
    covered.push(at < locked_until)
  }

  covered
}

// Only a straight or a ramp has one.
pub fn Row.length(self) -> Length? {
  if @entry is :piece(piece) { piece.length() } else { none }
}

pub spec fn with_length(rows: [Row], new_length: NewLength) -> [Row] {
  :piece(piece) = rows.get(new_length.row)?.entry else return rows
  row = Row { ..rows[new_length.row], entry: :piece(piece.with_length(new_length.length)) }
  rows[..new_length.row] + [row] + rows[new_length.row + 1..]
}

pub spec fn with_lengths(rows: [Row], new_lengths: [NewLength]) -> [Row] {
  claim result.size == rows.size
  claim every at, row in rows {
    result[at] == row or any new_length in new_lengths { new_length.row == at }
  }

  claim every at, row in rows { same_but_for_length(row, result[at]) }

  last = new_lengths.last() else return rows
  with_length(with_lengths(rows, new_lengths[..new_lengths.size - 1]), last)
}

pub spec fn same_but_for_length(a: Row, b: Row) -> Bool {
  a == Row { ..b, entry: a.entry } and match (a.entry, b.entry) {
    (:piece(:straight(_)), :piece(:straight(_))) => true
    (:piece(:ramp(before, _)), :piece(:ramp(after, _))) => before == after
    else => a.entry == b.entry
  }
}

// Returns the rows with a fit's lengths.
pub fn fitted(rows: [Row], new_lengths: [NewLength]) -> List<Row> {
  claim result == with_lengths(rows, new_lengths)

  var changed = copy rows
  for done, new_length in new_lengths {
    invariant changed == with_lengths(rows, new_lengths[..done])

    :piece(piece) = changed[new_length.row].entry else panic("a section has no length")
    changed[new_length.row].entry = :piece(piece.with_length(new_length.length))
  }

  changed
}

pub fn Outline.set_lengths(edit self, new_lengths: [NewLength]) {
  self = Outline.of_rows(fitted(@rows, new_lengths))
}

// Returns the positions of the rows that aren't inside a folded section.
pub fn Outline.visible_rows(self) -> List<Size> {
  var visible = List<Size>(), at: Size = 0
  while at < @rows.size {
    visible.push(at)
    is_folded = @rows[at].entry is :section(section) and section.is_folded
    at = if is_folded { @block_end(at) } else { at + 1 }
  }

  visible
}

// The rows differ in nothing but which sections are folded.
pub spec fn same_but_for_folds(a: [Row], b: [Row]) -> Bool {
  a.size == b.size and every k in 0..a.size { unfolded(a[k]) == unfolded(b[k]) }
}

spec fn unfolded(row: Row) -> Row {
  :section(section) = row.entry else return row
  Row { ..row, entry: :section(Section { ..section, is_folded: false }) }
}

// Unfolds each section that this row is in.
pub fn Outline.unfold_around(edit self, at: Size) {
  claim same_but_for_folds(@rows, old @rows)
  claim every piece: Piece { copies(@rows, piece) == copies(old @rows, piece) }

  var inner = at
  while @parent(inner) is some(outer) {
    if @rows[outer].entry is :section(section) and section.is_folded {
      @replace(outer, :section(Section { ..section, is_folded: false }))
    }

    inner = outer
  }
}
