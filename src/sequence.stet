// Draws the list of the design's sections and pieces.
import extra/term_ui as ui
import extra/tui { Style }
import ./editor { Editor }
import ./outline { Row }
import ./piece { level_meters }
import ./pose
import ./ranges { PieceRange, StepRange }
import ./speed
import ./survey { Survey }
import ./widgets { alarm, list_width, muted, selectable }

const row_width = list_width - 3  // The borders and the scroll bar take the rest.

pub fn show(edit editor: Editor) {
  visible = editor.design.outline.visible_rows()
  if visible.is_empty() {
    return ui.text("Press s for a straight, l or r for a bend, and u or d for a ramp.")
  }

  before = visible.find(editor.selected) else panic("the selection is never folded away")
  after = selectable("rows", visible.size, before, at => row_content(editor, visible[at]).show())
  editor.select(visible[after])
  ui.label(selection_text(editor), style: muted)
}

// The map is flat, so this is where heights are read.
fn selection_text(editor: Editor) -> Text {
  survey = editor.survey.value
  pieces = editor.selected_pieces()
  steps = survey.steps_of(pieces)
  entry = pose.start.after_all(survey.pieces[..pieces.first]).level * level_meters
  exit = pose.start.after_all(survey.pieces[..pieces.end]).level * level_meters
  "{survey.meters_to(steps.first)}–{survey.meters_to(steps.end)} m, height {entry}→{exit} m"
}

// What a row says. Its title goes on the left, and its details on the right.
data RowContent { title: Text, details: List<Detail>, is_section: Bool }
data Detail { text: Text, style: Style = Style {} }

fn row_content(editor: Editor, at: Size) -> RowContent {
  row = editor.design.outline.rows[at]
  RowContent {
    title: row_title(row),
    details: row_details(row, editor.design.outline.pieces_of(at), editor.survey.value),
    is_section: row.entry is :section(_),
  }
}

fn RowContent.width(self) -> Int {
  tui.display_width(@title) + @details.sum(detail => 1 + tui.display_width(detail.text))
}

// A section's name may be cut short, but a piece's description takes a line to itself instead.
fn RowContent.show(self) {
  if @is_section or @width() <= row_width {
    ui.row(gap: 1, () => {
      ui.label(@title, style: Style { bold: @is_section }, width: :fill)
      @show_details()
    })
  } else {
    ui.label(@title)
    ui.row(gap: 1, () => {
      ui.spacer()
      @show_details()
    })
  }
}

fn RowContent.show_details(self) {
  for detail in @details { ui.label(detail.text, style: detail.style) }
}

fn row_details(row: Row, pieces: PieceRange, survey: Survey) -> List<Detail> {
  steps = survey.steps_of(pieces)
  var details = List<Detail>()
  if row.is_locked {
    details.push(Detail { text: "*", style: Style { color: :cyan, bold: true } })
  }

  if survey.has_clash_in(pieces) { details.push(Detail { text: "X", style: alarm }) }
  if survey.has_braking_in(steps) {
    details.push(Detail { text: "brake", style: Style { color: :red } })
  }

  details.push(Detail { text: speed_change(survey, steps).pad_start(7) })
  details
}

// Past this depth a row shows its depth as a number, which leaves room for its title.
const deepest_indent = 4

fn row_title(row: Row) -> Text {
  indent = if row.depth > deepest_indent {
    "{row.depth}› ".pad_start(2 * deepest_indent + 2)
  } else {
    "  ".repeat(row.depth)
  }

  match row.entry {
    :piece(piece) => "{indent}{piece.label()}"
    :section(section) => "{indent}{if section.is_folded { "▸" } else { "▾" }} {section.name}"
  }
}

// The speeds on entering and leaving a range of steps, in km/h.
fn speed_change(survey: Survey, steps: StepRange) -> Text {
  if steps.is_empty() { return "" }
  entry = speed.km_per_hour(survey.squared_speeds[steps.first])
  exit =
    speed.km_per_hour(survey.squared_speeds[speed.next(steps.end - 1, survey.squared_speeds.size)])
  "{entry}→{"{exit}".pad_end(3)}"
}
