// The state of the interface: the editor, and whatever is being said or asked.
import unicode
import ./comparison { Comparison }
import ./design { Design }
import ./editor { Change, Editor, Refusal }
import ./fit_search
import ./outline { NewLength }
import ./pose

// These pop up over the editor's screen.
pub type Dialog = help | new_section | rename

pub data App {
  editor: Editor,
  // While there's one, its screen takes the place of the editor's.
  comparison: Comparison? = none,
  dialog: Dialog? = none,
  typed_name: Text = "",
  // This is shown until the next key.
  notice: Text = "",
  // This is shown until a save succeeds.
  save_warning: Text? = none,
  // The view has no files, so it leaves this for main.
  wants_export: Bool = false,
}

pub fn App.new(take design: Design) -> App { App { editor: Editor.new(design) } }

pub fn App.apply(edit self, change: Change) {
  @editor.apply(change) catch refusal { @notice = refusal.message }
}

pub fn App.switch_start(edit self) {
  @apply(:switch_start)
  @notice = match @editor.design.start {
    :standing => "Standing start, while the track is open."
    :rolling => "Rolling start, while the track is open."
  }
}

pub fn App.ask_for_section(edit self) {
  if @editor.selected_row() is none { fail Refusal.empty }
  @typed_name = ""
  @dialog = :new_section
}

pub fn App.ask_for_new_name(edit self) {
  :section(section) = @editor.selected_row()?.entry else fail Refusal.needs_section
  @typed_name = section.name
  @dialog = :rename
}

// A blank name leaves the question open.
pub fn App.accept_name(edit self) {
  name: Text = unicode.trim(@typed_name)
  if name.is_empty() { return }
  @apply(if @dialog is some(:rename) { :rename(name) } else { :group(name) })
  @dialog = none
}

pub fn App.offer_runs(edit self) {
  if @editor.survey.pieces.is_empty() { fail Refusal.empty }
  if @editor.survey.is_closed { fail Refusal.already_closed }
  @comparison = Comparison.of_runs(@editor.design) else fail Refusal.too_far
}

pub fn App.offer_fits(edit self) {
  // An open track is only refused if it has no fit.
  spec rows = old @editor.design.outline.rows
  claim every fit: List<NewLength> {
    if fit_search.is_fit(rows, fit) { succeeds or @editor.survey.is_closed }
  } by {
    fit_search.fit_needs_heading(rows, fit)
  }

  claim identical(@editor, old @editor)
  claim if succeeds {
    @comparison is some(comparison) and comparison.has_fits_of(@editor.design.value)
  }

  if @editor.survey.pieces.is_empty() { fail Refusal.empty }
  if @editor.survey.is_closed { fail Refusal.already_closed }
  if @editor.survey.end.heading != pose.start.heading { fail Refusal.wrong_heading }
  @comparison = Comparison.of_fits(@editor.design) else fail Refusal.no_fit
}

pub fn App.accept_offer(edit self) {
  comparison = @comparison.take() else panic("only a comparison's screen accepts an offer")
  @apply(comparison.selected_offer().change())
}

pub fn App.ask_to_export(edit self) {
  if @editor.survey.pieces.is_empty() { fail Refusal.empty }
  @wants_export = true
}
