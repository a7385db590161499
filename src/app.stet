// The state of the interface: the editor, and whatever is being said or asked.
import unicode
import ./design { Design }
import ./editor { Change, Editor, Refusal }

pub type Dialog = help | new_section | rename

pub data App {
  editor: Editor,
  dialog: Dialog? = none,
  typed_name: Text = "",
  // This is shown until the next key.
  notice: Text = "",
}

pub fn App.new(take design: Design) -> App { App { editor: Editor.new(design) } }

pub fn App.apply(edit self, change: Change) {
  @editor.apply(change) catch refusal { @notice = refusal.message }
}

pub fn App.ask_for_section(edit self) {
  if @editor.selected_row() is none { fail Refusal.empty }
  @typed_name = ""
  @dialog = :new_section
}

pub fn App.ask_for_new_name(edit self) {
  :section(section) = @editor.selected_row()?.entry else fail Refusal.needs_section
  @typed_name = section.name
  @dialog = :rename
}

// A blank name leaves the question open.
pub fn App.accept_name(edit self) {
  name: Text = unicode.trim(@typed_name)
  if name.is_empty() { return }
  @apply(if @dialog == :rename { :rename(name) } else { :group(name) })
  @dialog = none
}
