part of editor

// Whatever the edit, undo brings back the design from before it, and redo the one from after.
//
// Nothing calls this: it's here for its claim. The claims on `apply`, `undo` and `redo` each say
// what one call does to the history, and this proves that together they do what the designer
// expects.
pub fn can_be_undone(take editor: Editor, change: Change) -> Bool {
  claim result

  before = editor.design
  editor.apply(change) catch _ { return editor.design == before }
  after = editor.design
  if after == before { return true }
  editor.undo() catch _ { return false }
  if editor.design != before { return false }
  editor.redo() catch _ { return false }
  editor.design == after
}
