// The state of the interface: the editor, and whatever is being said or asked.
import unicode
import ./closing { Closing }
import ./design { Design }
import ./editor { Change, Editor, Refusal }
import ./fit_search
import ./fitting { Fitting }
import ./outline { NewLength, Outline }
import ./pose

pub type Dialog = help | new_section | rename | closing(Closing) | fitting(Fitting)

pub data App {
  editor: Editor,
  dialog: Dialog? = none,
  typed_name: Text = "",
  // This is shown until the next key.
  notice: Text = "",
  // This is shown until a save succeeds.
  save_warning: Text? = none,
  // The view has no files, so it leaves this for main.
  wants_export: Bool = false,
}

pub fn App.new(take design: Design) -> App { App { editor: Editor.new(design) } }

pub fn App.apply(edit self, change: Change) {
  @editor.apply(change) catch refusal { @notice = refusal.message }
}

pub fn App.switch_start(edit self) {
  @apply(:switch_start)
  @notice = match @editor.design.start {
    :standing => "Standing start, while the track is open."
    :rolling => "Rolling start, while the track is open."
  }
}

pub fn App.ask_for_section(edit self) {
  if @editor.selected_row() is none { fail Refusal.empty }
  @typed_name = ""
  @dialog = :new_section
}

pub fn App.ask_for_new_name(edit self) {
  :section(section) = @editor.selected_row()?.entry else fail Refusal.needs_section
  @typed_name = section.name
  @dialog = :rename
}

// A blank name leaves the question open.
pub fn App.accept_name(edit self) {
  name: Text = unicode.trim(@typed_name)
  if name.is_empty() { return }
  @apply(if @dialog is some(:rename) { :rename(name) } else { :group(name) })
  @dialog = none
}

pub fn App.offer_to_close(edit self) {
  if @editor.survey.pieces.is_empty() { fail Refusal.empty }
  if @editor.survey.is_closed { fail Refusal.already_closed }
  @dialog = :closing(Closing.of(@editor.survey) else fail Refusal.too_far)
}

pub fn App.accept_offer(edit self) {
  some(:closing(closing)) = @dialog.take() else panic("only the offers' panel accepts one")
  @apply(:append(Outline.section("Closing run", closing.offers[closing.selected].pieces)))
}

pub fn App.offer_to_fit(edit self) {
  // An open track is only refused if it has no fit.
  spec rows = old @editor.design.outline.rows
  claim every fit: List<NewLength> {
    if fit_search.is_fit(rows, fit) { succeeds or @editor.survey.is_closed }
  } by {
    fit_search.fit_needs_heading(rows, fit)
  }

  claim identical(@editor, old @editor)
  claim if succeeds {
    @dialog is some(:fitting(fitting)) and fitting.design == @editor.design
  }

  if @editor.survey.pieces.is_empty() { fail Refusal.empty }
  if @editor.survey.is_closed { fail Refusal.already_closed }
  if @editor.survey.end.heading != pose.start.heading { fail Refusal.wrong_heading }
  @dialog = :fitting(Fitting.of(@editor.design) else fail Refusal.no_fit)
}

pub fn App.accept_fit(edit self) {
  some(:fitting(fitting)) = @dialog.take() else panic("only the fits' panel accepts one")
  @apply(:fit(fitting.offers[fitting.selected].new_lengths))
}

pub fn App.ask_to_export(edit self) {
  if @editor.survey.pieces.is_empty() { fail Refusal.empty }
  @wants_export = true
}
