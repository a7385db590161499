// Fits and locks as the designer meets them, by her keys and on an 80 by 24 screen.
import json
import ./design { Design }
import ./fit_search
import ./map
import ./outline { Outline }
import ./samples { sample }
import ./screen { Outcome, after, escape_key, typing }

// Each offer, with its lines joined by commas.
fn Outcome.offers(self) -> List<Text> {
  lines = @list().map(line => line.trim()).join("\n")
  lines.split_text("•").list()[1..].map(offer => offer.trim().replace("\n", ", "))
}

test "a widened bend is made up for by two straights" {
  expect after(sample(), "jjj+F").offers() == [
    "Pit straight: straight 560→520 m, Turn one: straight 80→40 m",
    "Pit straight: straight 560→520 m, The bridge: straight 360→400 m",
    "Pit straight: straight 560→520 m, Last corner: straight 120→80 m",
    "Turn one: straight 80→40 m, Lake bend: straight 40→80 m",
    "Turn one: straight 80→40 m, Back straight: straight 240→280 m",
  ]

  fitted = after(sample(), "jjj+F\rF")
  expect fitted.says("\nClosed\n")
    and fitted.says("2,862 m")
    and fitted.says("The circuit is already closed.")
  expect fitted.app.editor.survey.pieces.size == 20 and fitted.app.editor.selected == 3
}

test "a fit can be declined, or undone in one step" {
  expect after(sample(), "jjj+Fj{each(escape_key, "q", "\rz")}").text()
    == after(sample(), "jjj+").text()
}

test "the selected fit is the one that's previewed and applied" {
  expect after(sample(), "jjj+Fjjjj").says("With this fit: Closed\ntouring car: 2,942 m")
  expect after(sample(), "jjj+Fjjjj\r").says("\nClosed\ntouring car: 2,942 m")
}

test "a fit reaches into a folded section, and leaves names, folds, locks and the selection" {
  (fitted, by_hand) = (after(sample(), "fjj+LF\r"), after(sample(), "j-kfjj+Lj-k"))
  expect fitted.app.editor.design == by_hand.app.editor.design
  expect fitted.text() == by_hand.text()
}

fn Outcome.highlighted_cells(self) -> Set<(Int, Int)> {
  var cells = Set<(Int, Int)>()
  for row, runs in @frame.runs() {
    for column, style in runs.flat_map(run => List.filled(run.text.char_count(), run.style)) {
      if style.background == map.selection_background { cells.add((row, column)) }
    }
  }

  cells
}

test "the map and the chart highlight just the changed pieces" {
  pit_straight = after(sample(), "jjj+Fj\rkk").highlighted_cells()
  bridge = after(sample(), "jjj+Fj\r{"j".repeat(10)}").highlighted_cells()
  expect pit_straight.size > 0 and bridge.size > 0
  expect after(sample(), "jjj+Fj").highlighted_cells() == pit_straight.union(bridge)
}

test "each of the sample's 35 one-step resizes has a fit of one or two other pieces" {
  var count = 0
  for at, row in sample().outline.rows {
    :piece(piece) = row.entry else continue
    for step in [-1, 1] {
      var outline = sample().outline
      outline.replace(at, :piece(piece.resized(step) else continue))
      outline.toggle_lock(at)
      expect fit_search.offers(outline)[0].new_lengths.size <= 2
      count += 1
    }
  }

  expect count == 35
}

test "a piece is named by its innermost section, or else numbered among the pieces" {
  expect typing("u+lslsldlF").offers() == ["Piece 1: ramp up 9→6 m"]
  expect typing("u+LlslsldlF").offers()
    == ["Piece 3: straight 80→120 m, Piece 5: straight 80→120 m, Piece 7: ramp down 6→9 m"]
  expect typing("s+gIn\rgOut\rfhshF").offers()
    == ["In: straight 120→80 m", "Piece 4: straight 80→120 m"]
}

test "a long name never hides the lengths" {
  offers = typing("s+g{each("Long", "鈴鹿").repeat(200)}\rfhshF").offers()
  expect offers.size == 2 and offers[0].ends_with("…, straight 120→80 m")
}

test "a fit without headroom says so, and can be taken" {
  keys = "sl-sl-l-s-r-r-sl-l-sl-F"
  expect typing(keys).offers() == [
    "Piece 9: straight 80→40 m",
    "Piece 12: straight 80→120 m",
    "Piece 3: straight 80→40 m, X too low",
    "Piece 6: straight 40→80 m, X too low",
  ]
  expect typing("{keys}jj\r").says("\nClosed\nX no headroom in 2 squares")
}

test "it says why there's no fit, and changes nothing" {
  (design, keys, reason) = each(
    (Design {}, "", "There's no track yet."),
    (Design { outline: Outline.section("Empty", []) }, "", "There's no track yet."),
    (sample(), "", "The circuit is already closed."),
    (sample(), "jjjm", "Lengths can't fix the heading."),
    (Design {}, "sssslls++Lll", "No fit of up to three pieces closes it."),
  )
  refused = after(design, "{keys}F")
  expect refused.says(reason) and refused.app.editor == after(design, keys).app.editor
}

test "a locked piece can be resized by hand, until no fit can match it" {
  keys = "s{"+".repeat(47)}Ls-LllsllF"
  expect typing(keys).offers() == ["Piece 5: straight 80→2000 m"]
  expect typing("{keys}qkkkkkk+F").says("No fit of up to three pieces closes it.")
}

fn Outcome.locked_rows(self) -> List<Text> {
  @list().filter(line => line.contains("*")).map(line => line.cut('*').0.trim())
}

test "locked pieces and sections are left alone, even after the design is opened again" {
  all = after(sample(), "j+F").offers()
  expect all == [
    "Pit straight: straight 600→560 m",
    "Lake bend: straight 40→80 m",
    "Back straight: straight 240→280 m",
    "Last corner: straight 80→40 m",
    "Last corner: straight 200→160 m",
  ]
  expect after(sample(), "j+F{escape_key}LF").offers() == all[1..]

  saved = after(sample(), "j+LFq{"j".repeat(22)}L").app.editor.design.to_json()
  reopened = json.decode_saved<Design>(saved)
  expect after(reopened, "").locked_rows() == ["straight 600 m"]
  expect after(reopened, "j".repeat(28)).locked_rows() == ["▾ Last corner"]
  expect after(reopened, "F").offers() == all[1..3]
}

test "a section's lock covers what's in it at the time" {
  (first, back) = ("Piece 1: straight 200→80 m", "Piece 4: straight 80→200 m")
  (keys, locked, offers) = each(
    ("", "▾ A", back),
    ("G", "straight 200 m", back),
    ("Gzj<", "▾ A", "{first}; {back}"),
    ("Gzj<jjjLy", "▾ A; straight 80 m; straight 80 m", "Piece 1: straight 200→160 m"),
  )
  design = typing("s+++llsllkkkkkgA\rL").app.editor.design.value
  expect after(design, keys).locked_rows().join("; ") == locked
  expect after(design, "{keys}F").offers().join("; ") == offers
}

test "locking leaves the circuit as it is" {
  locked = after(sample(), each("L", "LzZ"))
  expect locked.locked_rows() == ["▾ Pit straight"]
    and locked.says("\nClosed\ntouring car: 2,880 m")
  expect after(sample(), "Lz").locked_rows() == []
}

test "the bottom line has room for F" {
  expect after(sample(), "").says("F fit  e export  ? keys  q quit")
}
