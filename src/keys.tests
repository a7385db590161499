import ./samples { sample }
import ./screen { after, backspace_key, delete_key, escape_key, typing }

test "= works like +, and Delete like x" {
  deleted = typing("s==l{delete_key}")
  expect deleted.titles() == ["straight 160 m"]
    and deleted.says("\nOpen: the start is 160 m west\n")
  expect typing("s==l{delete_key}z")
    .says("\nOpen: the start is 220 m west, 60 m south, 90° right\n")
}

test "a key that's refused changes only the bottom line" {
  (before, key, reason) = each(
    ("s", "K", "It can't move further in its section. Press < to take it out."),
    ("s", ">", "There's no section just above it. Press g to make one."),
    ("s", "<", "It isn't inside a section."),
    ("s", "n", "Select a section for that."),
    ("s", "f", "Select a section for that."),
    ("s", "G", "Select a section for that."),
    ("h", "+", "Select a piece for that."),
    ("s-", "-", "There's no such size of this piece."),
    ("s", "Z", "There's nothing to redo."),
  )
  refused = typing(before + key)
  expect refused.text().lines()[23] == reason
  expect refused.frame.runs()[..23] == typing(before).frame.runs()[..23]
}

test "the help ignores other keys, and q closes it without quitting" {
  closed = after(sample(), "?sxv{each("q", "?", escape_key)}")
  expect not closed.has_quit and closed.frame.runs() == after(sample(), "").frame.runs()
  expect after(sample(), "?qq").has_quit
}

test "a name is trimmed, and a blank one doesn't replace it" {
  naming = "sg  Back straight  \r"
  expect typing(naming).titles() == ["▾ Back straight", "  straight 80 m"]
  expect typing(naming).app.editor.design.to_json().contains(`"name":"Back straight"`)

  blanking = "{naming}n{backspace_key.repeat(13)}\r"
  expect typing(blanking).says("Rename the section")
  expect typing("{blanking}{escape_key}").text() == typing(naming).text()
  expect typing("{blanking}{escape_key}z").titles() == ["straight 80 m"]
}

test "undo puts the folds back as they were before an edit, and redo as they were left" {
  unfolded: List<Text> = ["▾ Hairpin", "  tight left", "  tight left"]
  expect typing("hvf").titles() == unfolded
  expect typing("hvfz").titles() == ["▸ Hairpin"] and typing("hvfz").says("touring car")
  expect typing("hvfzZ").titles() == unfolded and typing("hvfzZ").says("formula car")
}
