import ./piece { Piece }
import ./samples { ShortPiece, built, design_of, left, right }
import ./tree

fn editing(pieces: [Piece]) -> Editor { Editor.new(design_of(pieces)) }

test "an edit swings everything after it" {
  var editor = editing([left, :straight(3)])
  expect (editor.survey.end.x, editor.survey.end.y) == (0, 4)
  editor.apply(:mirror)
  expect (editor.survey.end.x, editor.survey.end.y) == (0, -4)
  editor.apply(:move_down)
  expect editor.survey.pieces == [:straight(3), right] and editor.selected == 1
}

test "sizes stop at both ends" {
  (piece, change) = each(
    (left, -1),
    (Piece.bend(:left, :sweeping), 1),
    (Piece.straight(1), -1),
    (Piece.ramp(:up, 50), 1),
  )
  var editor = editing([piece])
  expect editor.apply(:resize(change)) fails Refusal.no_such_size
  editor.apply(:resize(-change))
  expect editor.survey.pieces != [piece]
}

test "a new edit ends what could be redone" {
  var editor = editing([left])
  editor.apply(:duplicate)
  editor.undo()
  editor.apply(:mirror)
  expect editor.redo() fails Refusal.nothing_to_redo
}

test "mirroring a straight isn't a step to undo" {
  var editor = editing([:straight(1)])
  editor.apply(:mirror)
  expect editor.undo() fails Refusal.nothing_to_undo
}

test "a piece can be moved on past one that's just like it" {
  var editor = editing([left, left, :straight(1)])
  editor.apply(:move_down)
  expect editor.selected == 1 and editor.past.is_empty()
  editor.apply(:move_down)
  expect editor.survey.pieces == [left, :straight(1), left] and editor.selected == 2
}

type Action =
  | add(ShortPiece)
  | add_section(ShortPiece)
  | change(u8)
  | select(u8)
  | fold
  | undo
  | redo

type Actions = List<Action> where it.size <= 60

const changes: List<Change> = [
  :next_car,
  :switch_start,
  :append(Outline.of([left])),
  :duplicate,
  :remove,
  :move_up,
  :move_down,
  :move_in,
  :move_out,
  :group("G"),
  :ungroup,
  :rename("R"),
  :mirror,
  :resize(1),
  :resize(-1),
  :toggle_lock,
]

fn act(edit editor: Editor, action: Action) {
  visible = editor.design.outline.visible_rows()
  match action {
    :add(short) => editor.apply(:add(Outline.of(built([short]))))
    :add_section(short) => editor.apply(:add(Outline.section("S", built([short, short]))))
    :change(choice) => editor.apply(changes[choice % changes.size])
    :select(choice) => if visible.size > 0 { editor.select(visible[choice % visible.size]) }
    :fold => editor.toggle_fold()
    :undo => editor.undo()
    :redo => editor.redo()
  }
}

test "the selection stays in sight, and a refusal changes nothing" (actions: Actions) {
  var editor = editing([])
  for action in actions {
    before = copy editor
    act(edit editor, action) catch _ { expect editor == before }
    visible = editor.design.outline.visible_rows()
    expect if visible.is_empty() { editor.selected == 0 } else { visible.has(editor.selected) }
  }
}

test "every edit can be undone and redone" (actions: Actions) {
  var editor = editing([])
  for action in actions {
    before = copy editor.design.value
    act(edit editor, action) catch _ { continue }
    after = copy editor.design.value
    if action is :fold | :undo | :redo or after == before { continue }
    editor.undo()
    expect editor.design.value == before
    editor.redo()
    expect editor.design.value == after
  }

  for _ in 0..editor.past.size { editor.undo() }
  expect editor.design.value == Design {}
}

// Adds a piece, begins a section that may be folded, ends the latest section, or presses L on the
// latest row.
type Line = piece(ShortPiece) | begin(Bool) | end | lock
type Lines = List<Line> where it.size <= 20

fn nested(lines: [Line]) -> Design {
  var outline = Outline.of([]), depth = 0
  for number, line in lines {
    if line is :end {
      depth = max(depth - 1, 0)
      continue
    }

    if line is :lock {
      if outline.rows.size > 0 { outline.toggle_lock(outline.rows.size - 1) }
      continue
    }

    at = outline.append(
      if line is :piece(short) { Outline.of(built([short])) } else { Outline.section("", []) }
    )
    for _ in 0..depth { _ = outline.move_in(at) }
    if line is :begin(is_folded) {
      outline.replace(at, :section(Section { name: "{number}", is_folded }))
      depth += 1
    }
  }

  Design { outline }
}

fn expect_as_in_tree(edit editor: Editor, change: Change) {
  var model = tree.from_rows(editor.design.outline.rows, editor.selected)
  var is_accepted = true
  editor.apply(change) catch _ { is_accepted = false }
  expect is_accepted == tree.apply(edit model, change)

  expected = tree.to_rows(model)
  expect editor.design.outline.rows == expected.map(pair => pair.0)
  if expected.find_where(pair => pair.1) is some(selected) { expect editor.selected == selected }
}

test "each change at each row does what it does to a tree" (lines: Lines) {
  design = nested(lines)
  for change in changes + [:add(Outline.section("S", [left, right]))] {
    for row in design.outline.visible_rows() {
      var editor = Editor.new(design)
      editor.select(row)
      expect_as_in_tree(edit editor, change)
    }
  }
}

test "so does each change in a session" (lines: Lines, actions: Actions) {
  var editor = Editor.new(nested(lines))
  for action in actions {
    if action is :change(choice) {
      expect_as_in_tree(edit editor, changes[choice % changes.size])
    } else {
      act(edit editor, action) catch _ {}
    }
  }
}
