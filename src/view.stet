// What the screen shows.
import extra/term_ui as ui
import extra/tui { Style }
import ./app { App }
import ./chart
import ./comparison { Offer }
import ./keys { Command }
import ./map
import ./offer_list
import ./ranges { PieceRange }
import ./sequence
import ./speed
import ./survey { Survey }
import ./widgets { alarm, list_width, muted }

pub fn show(edit app: App) {
  ui.intercept_keys(_ => {
    app.notice.clear()
    false
  })

  if app.comparison is none { editing_screen(edit app) } else { comparison_screen(edit app) }
  if app.save_warning is some(warning) { ui.label(warning, style: alarm) }
  match app.dialog {
    none => {}
    some(:help) => help_dialog(edit app)
    some(:new_section) => name_dialog(edit app, "Name the new section")
    some(:rename) => name_dialog(edit app, "Rename the section")
  }
}

fn editing_screen(edit app: App) {
  panels(
    app.editor.survey,
    [app.editor.selected_pieces()],
    "Sequence",
    () => sequence.show(edit app.editor),
  )
  status(app.editor.survey.value, "")
  if app.notice.is_empty() {
    ui.label(
      "slrud add  +- size  JK move  m mirror  c close  F fit  e export  ? keys  q quit",
      style: muted,
    )
  } else {
    ui.label(app.notice, style: Style { color: :yellow })
  }

  keys.handle(edit app)
}

data Wording { title: Text, noun: Text, verb: Text }

fn wording_for(offer: Offer) -> Wording {
  match offer {
    :run(_) => Wording { title: "Runs that close it", noun: "run", verb: "add" }
    :fit(_) => Wording { title: "Fits that close it", noun: "fit", verb: "apply" }
  }
}

fn comparison_screen(edit app: App) {
  some(comparison) = edit app.comparison else panic("the caller checked")
  Wording { title, noun, verb } = wording_for(comparison.selected_offer())
  panels(
    comparison.preview,
    comparison.changed_pieces(),
    title,
    () => offer_list.show(edit comparison),
  )
  status(comparison.preview.value, "With this {noun}: ")
  ui.label("↑↓ compare  Enter {verb} this {noun}  Esc cancel", style: muted)
  if ui.is_pressed(:enter) { app.accept_offer() }
  if ui.is_pressed(:escape) or ui.is_pressed(:char('q')) { app.comparison = none }
}

// Puts a list beside the map and above the chart.
fn panels(take survey: Frozen<Survey>, highlighted: [PieceRange], title: Str, list: fn()) {
  steps = highlighted.map(pieces => survey.steps_of(pieces))
  ui.row(height: :fill, () => {
    ui.panel(title, width: :fixed(list_width), list)
    ui.panel("Map", width: :fill, () => {
      ui.canvas((edit frame) => map.draw(edit frame, survey.value, steps))
      ui.styled_text(map.legend(), wraps: false)
    })
  })

  fastest = speed.km_per_hour(survey.squared_speeds.max() else 0)
  ui.panel("Speed, up to {fastest} km/h{survey.start_suffix()}", height: :percent(25), () => {
    ui.canvas((edit frame) => chart.draw(edit frame, survey.value, steps))
  })
}

fn status(survey: Survey, prefix: Str) {
  color: tui.Color = if survey.is_closed { :green } else { :yellow }
  ui.label("{prefix}{survey.closure_text()}", style: Style { color, bold: true })
  ui.row(gap: 2, () => {
    if survey.clash_text() is some(clashes) { ui.label("X {clashes}", style: alarm) }
    ui.label("{survey.car.name} car: {survey.lap_text()}", width: :fill)
  })
}

fn name_dialog(edit app: App, title: Str) {
  ui.dialog("name", title, () => {
    if ui.text_input("name", edit app.typed_name, placeholder: "Back straight") {
      app.accept_name()
    }

    if ui.is_pressed(:escape) { app.dialog = none }
    ui.label("Enter accepts, Esc cancels", style: muted)
  })
}

fn help_dialog(edit app: App) {
  ui.dialog("help", "Keys", width: :fixed(70), () => {
    ui.row(
      () => for commands in Command.all.chunks(Command.all.size.ceil_div(2)) {
        ui.column(
          width: :fill,
          () => for command in commands { ui.label(" {command.key}  {command.title}") },
        )
      }
    )

    ui.separator()
    ui.text(
      "↑ ↓ or k j select a row. A change to a section applies to all that's in it. Rows show km/h on the way in and out. Esc closes this."
    )
    if ui.is_pressed(:escape) or ui.is_pressed(:char('?')) or ui.is_pressed(:char('q')) {
      app.dialog = none
    }
  })
}
