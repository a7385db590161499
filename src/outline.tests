import ./pose { Pose, start }
import ./samples { Sketch, built, left, right }

// Reads a row from each word, with a dot for each level of depth. A number is a straight, < and >
// are bends, and anything else is a section, which is folded if it ends in +. A final * locks it.
fn parsed(text: Str) -> Outline {
  Outline {
    rows: text.words().map(word => {
      name = word.trim_chars(".").trim_suffix("*")
      Row { depth: word.count("."), entry: parsed_entry(name), is_locked: word.ends_with("*") }
    }),
  }
}

fn parsed_entry(word: Str) -> Entry {
  if word.to_int() is some(length) { return :piece(:straight(length)) }
  match word {
    "<" => :piece(left)
    ">" => :piece(right)
    else => :section(Section { name: word.trim_suffix("+"), is_folded: word.ends_with("+") })
  }
}

test "a section moves with all that's in it, past a whole neighbor" {
  var outline = parsed("A .1 .B ..2 C .3 4")
  expect outline.move_down(0) == 2 and outline == parsed("C .3 A .1 .B ..2 4")
  expect outline.move_up(2) == 0 and outline == parsed("A .1 .B ..2 C .3 4")
}

test "reordering stays inside a section" {
  var outline = parsed("1 A .2 .3 4")
  expect outline.move_up(0) is none and outline.move_up(2) is none
  expect outline.move_down(3) is none and outline.move_down(4) is none
  expect outline == parsed("1 A .2 .3 4")
}

test "a block goes into the section above it, and comes out below" {
  var outline = parsed("A .1 B .2 3")
  expect outline.move_in(0) is none and outline.move_out(0) is none
  expect outline.move_in(2) == 2 and outline == parsed("A .1 .B ..2 3")
  expect outline.move_out(1) == 3 and outline == parsed("A .B ..2 1 3")
  expect outline.move_in(4) is none
}

test "ungrouping undoes grouping" {
  var outline = parsed("1 A .2 3")
  outline.group(1, "B")
  expect outline == parsed("1 B .A ..2 3")
  outline.ungroup(1)
  expect outline == parsed("1 A .2 3")
}

test "dissolving a locked section locks just the rows that were directly in it" {
  var outline = parsed("A .B* ..1 ..C ...2 ..3* .4 5")
  outline.ungroup(1)
  expect outline == parsed("A .1* .C* ..2 .3* .4 5")
  outline.ungroup(0)
  expect outline == parsed("1* C* .2 3* 4 5")
}

test "new rows go inside an open section, and after a folded one" {
  var outline = parsed("")
  expect outline.add_below(0, parsed("A .1 B+ .2")) == 0
  expect outline.add_below(2, parsed("3")) == 4
  expect outline.add_below(0, parsed("4")) == 1
  expect outline.add_below(2, parsed("C .5")) == 3
  expect outline == parsed("A .4 .1 .C ..5 B+ .2 3")
}

test "a whole block is copied, mirrored or removed" {
  var outline = parsed("A .< .B ..> ..1 <")
  expect outline.duplicate(0) == 5
  outline.mirror(5)
  expect outline == parsed("A .< .B ..> ..1 A .> .B ..< ..1 <")
  outline.remove(0)
  expect outline == parsed("A .> .B ..< ..1 <")
}

test "a mirrored section ends at the mirror image of its old end" (sketch: Sketch) {
  var outline = Outline.section("A", built(sketch))
  end = start.after_all(pieces_in(outline.rows))
  outline.mirror(0)
  mirrored = start.after_all(pieces_in(outline.rows))
  expect mirrored == Pose { ..end, y: -end.y, heading: mirrored.heading }
  expect (mirrored.heading.x, mirrored.heading.y) == (end.heading.x, -end.heading.y)
}

test "a folded section hides its rows until one is needed" {
  var outline = parsed("A+ .B+ ..1 .C+ ..2 3")
  expect outline.visible_rows() == [0, 5]
  outline.unfold_around(2)
  expect outline.visible_rows() == [0, 1, 2, 3, 5]
}
