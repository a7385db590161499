// What the screen shows.
import extra/term_ui as ui
import extra/tui { Style }
import ./app { App }
import ./chart
import ./closing { Closing }
import ./editor { Editor }
import ./fitting { Fitting }
import ./keys { Command }
import ./map
import ./outline { Row }
import ./piece { level_meters }
import ./pose
import ./ranges { PieceRange, StepRange }
import ./speed
import ./survey { Survey }

const list_width = 37
const row_width = list_width - 3  // The borders and the scroll bar take the rest.
const muted = Style { dim: true }
const alarm = Style { color: :red, bold: true }

pub fn show(edit app: App) {
  ui.intercept_keys(_ => {
    app.notice.clear()
    false
  })

  match app.dialog {
    some(:closing(_)) => closing_screen(edit app)
    some(:fitting(_)) => fitting_screen(edit app)
    else => editing_screen(edit app)
  }

  if app.save_warning is some(warning) { ui.label(warning, style: alarm) }
  match app.dialog {
    none | some(:closing(_)) | some(:fitting(_)) => {}
    some(:help) => help_dialog(edit app)
    some(:new_section) => name_dialog(edit app, "Name the new section")
    some(:rename) => name_dialog(edit app, "Rename the section")
  }
}

fn editing_screen(edit app: App) {
  panels(
    app.editor.survey,
    [app.editor.selected_pieces()],
    "Sequence",
    () => sequence(edit app.editor),
  )
  status(app.editor.survey.value, "")
  if app.notice.is_empty() {
    ui.label(
      "slrud add  +- size  JK move  m mirror  c close  F fit  e export  ? keys  q quit",
      style: muted,
    )
  } else {
    ui.label(app.notice, style: Style { color: :yellow })
  }

  keys.handle(edit app)
}

fn closing_screen(edit app: App) {
  some(:closing(closing)) = edit app.dialog else panic("the caller checked")
  panels(
    closing.preview,
    [closing.added_pieces()],
    "Runs that close it",
    () => offer_list(edit closing),
  )
  status(closing.preview.value, "With this run: ")
  ui.label("↑↓ compare  Enter add this run  Esc cancel", style: muted)
  if ui.is_pressed(:enter) { app.accept_offer() }
  if ui.is_pressed(:escape) or ui.is_pressed(:char('q')) { app.dialog = none }
}

fn fitting_screen(edit app: App) {
  some(:fitting(fitting)) = edit app.dialog else panic("the caller checked")
  panels(
    fitting.preview,
    fitting.changed_pieces(),
    "Fits that close it",
    () => fit_list(edit fitting),
  )
  status(fitting.preview.value, "With this fit: ")
  ui.label("↑↓ compare  Enter apply this fit  Esc cancel", style: muted)
  if ui.is_pressed(:enter) { app.accept_fit() }
  if ui.is_pressed(:escape) or ui.is_pressed(:char('q')) { app.dialog = none }
}

// Puts a list beside the map and above the chart.
fn panels(take survey: Frozen<Survey>, highlighted: [PieceRange], title: Str, list: fn()) {
  steps = highlighted.map(pieces => survey.steps_of(pieces))
  ui.row(height: :fill, () => {
    ui.panel(title, width: :fixed(list_width), list)
    ui.panel("Map", width: :fill, () => {
      ui.canvas((edit frame) => map.draw(edit frame, survey.value, steps))
      ui.styled_text(map.legend(), wraps: false)
    })
  })

  fastest = speed.km_per_hour(survey.squared_speeds.max() else 0)
  ui.panel("Speed, up to {fastest} km/h{survey.start_suffix()}", height: :percent(25), () => {
    ui.canvas((edit frame) => chart.draw(edit frame, survey.value, steps))
  })
}

// A list in which k and j move the selection too.
fn selectable(name: Str, count: Size, selected: Size, item: fn(Size)) -> Size {
  at = ui.list(name, count, selected, item: item)
  if ui.is_pressed(:char('k')) and at > 0 { return at - 1 }
  if ui.is_pressed(:char('j')) and at + 1 < count { return at + 1 }
  at
}

fn offer_list(edit closing: Closing) {
  closing.select(selectable("offers", closing.offers.size, closing.selected, at => {
    offer = closing.offers[at]
    ui.row(() => {
      size = offer.pieces.size.with_noun("piece", "pieces")
      ui.label("{size}, {offer.meters} m", style: Style { bold: true }, width: :fill)
      if offer.has_clash { ui.label("X too low", style: alarm) }
    })

    ui.column(padding: (2, 0), () => ui.text(offer.pieces.map(piece => piece.label()).join(", ")))
  }))
}

// A bullet begins each fit.
fn fit_list(edit fitting: Fitting) {
  fitting.select(selectable("fits", fitting.offers.size, fitting.selected, at => {
    fit = fitting.offers[at]
    ui.row(() => {
      ui.label("•")
      ui.with_size(height: :fit, (columns, _) => {
        for new_length in fit.new_lengths {
          (name, change) = fitting.describe(new_length)
          change_lines(name, change, columns)
        }

        if fit.has_clash { ui.label("X too low", style: alarm) }
      })
    })
  }))
}

// A long name gets a line to itself, so that it never hides the lengths.
fn change_lines(name: Str, change: Str, columns: Size) {
  line = "{name}: {change}"
  if tui.display_width(line) <= columns { return ui.label(line) }
  ui.label("{name}:")
  ui.label("  {change}")
}

fn sequence(edit editor: Editor) {
  visible = editor.design.outline.visible_rows()
  if visible.is_empty() {
    return ui.text("Press s for a straight, l or r for a bend, and u or d for a ramp.")
  }

  before = visible.find(editor.selected) else panic("the selection is never folded away")
  after = selectable("rows", visible.size, before, at => sequence_row(editor, visible[at]))
  editor.select(visible[after])
  ui.label(selection_text(editor), style: muted)
}

// The map is flat, so this is where heights are read.
fn selection_text(editor: Editor) -> Text {
  survey = editor.survey.value
  pieces = editor.selected_pieces()
  steps = survey.steps_of(pieces)
  entry = pose.start.after_all(survey.pieces[..pieces.first]).level * level_meters
  exit = pose.start.after_all(survey.pieces[..pieces.end]).level * level_meters
  "{survey.meters_to(steps.first)}–{survey.meters_to(steps.end)} m, height {entry}→{exit} m"
}

fn sequence_row(editor: Editor, at: Size) {
  row = editor.design.outline.rows[at]
  survey = editor.survey.value
  pieces = editor.design.outline.pieces_of(at)
  steps = survey.steps_of(pieces)
  var details = List<(Text, Style)>()
  if row.is_locked { details.push(("*", Style { color: :cyan, bold: true })) }
  if survey.has_clash_in(pieces) { details.push(("X", alarm)) }
  if survey.has_braking_in(steps) { details.push(("brake", Style { color: :red })) }
  details.push((speed_change(survey, steps).pad_start(7), Style {}))

  // A section's name may be cut short, but a piece's description takes a line to itself instead.
  title = row_title(row)
  width = tui.display_width(title) + details.sum(detail => 1 + tui.display_width(detail.0))
  takes_two_lines = row.entry is :piece(_) and width > row_width
  if takes_two_lines { ui.label(title) }
  ui.row(gap: 1, () => {
    style = Style { bold: row.entry is :section(_) }
    ui.label(if takes_two_lines { "" } else { title }, style: style, width: :fill)
    for detail in details { ui.label(detail.0, style: detail.1) }
  })
}

// Past this depth a row shows its depth as a number, which leaves room for its title.
const deepest_indent = 4

fn row_title(row: Row) -> Text {
  indent = if row.depth > deepest_indent {
    "{row.depth}› ".pad_start(2 * deepest_indent + 2)
  } else {
    "  ".repeat(row.depth)
  }

  match row.entry {
    :piece(piece) => "{indent}{piece.label()}"
    :section(section) => "{indent}{if section.is_folded { "▸" } else { "▾" }} {section.name}"
  }
}

// The speeds on entering and leaving a range of steps, in km/h.
fn speed_change(survey: Survey, steps: StepRange) -> Text {
  if steps.is_empty() { return "" }
  entry = speed.km_per_hour(survey.squared_speeds[steps.first])
  exit =
    speed.km_per_hour(survey.squared_speeds[speed.next(steps.end - 1, survey.squared_speeds.size)])
  "{entry}→{"{exit}".pad_end(3)}"
}

fn status(survey: Survey, prefix: Str) {
  color: tui.Color = if survey.is_closed { :green } else { :yellow }
  ui.label("{prefix}{survey.closure_text()}", style: Style { color, bold: true })
  ui.row(gap: 2, () => {
    if survey.clash_text() is some(clashes) { ui.label("X {clashes}", style: alarm) }
    ui.label("{survey.car.name} car: {survey.lap_text()}", width: :fill)
  })
}

fn name_dialog(edit app: App, title: Str) {
  ui.dialog("name", title, () => {
    if ui.text_input("name", edit app.typed_name, placeholder: "Back straight") {
      app.accept_name()
    }

    if ui.is_pressed(:escape) { app.dialog = none }
    ui.label("Enter accepts, Esc cancels", style: muted)
  })
}

fn help_dialog(edit app: App) {
  ui.dialog("help", "Keys", width: :fixed(70), () => {
    ui.row(
      () => for commands in Command.all.chunks(Command.all.size.ceil_div(2)) {
        ui.column(
          width: :fill,
          () => for command in commands { ui.label(" {command.key}  {command.title}") },
        )
      }
    )

    ui.separator()
    ui.text(
      "↑ ↓ or k j select a row. A change to a section applies to all that's in it. Rows show km/h on the way in and out. Esc closes this."
    )
    if ui.is_pressed(:escape) or ui.is_pressed(:char('?')) or ui.is_pressed(:char('q')) {
      app.dialog = none
    }
  })
}
