// What each key does. The help is made from the same table.
import extra/term_ui as ui
import ./app { App }
import ./outline { Outline }
import ./piece { Piece }

pub table Command | key: Char | title: Str {
  straight        | 's'       | "add a straight"
  left            | 'l'       | "add a left bend"
  right           | 'r'       | "add a right bend"
  ramp_up         | 'u'       | "add a ramp up"
  ramp_down       | 'd'       | "add a ramp down"
  hairpin         | 'h'       | "add a hairpin"
  chicane         | 'i'       | "add a chicane"
  grow            | '+'       | "longer or wider"
  shrink          | '-'       | "shorter or tighter"
  mirror          | 'm'       | "mirror"
  duplicate       | 'y'       | "duplicate"
  remove          | 'x'       | "delete"
  move_up         | 'K'       | "move up"
  move_down       | 'J'       | "move down"
  move_in         | '>'       | "move into the section above"
  move_out        | '<'       | "move out of its section"
  group           | 'g'       | "put in a new section"
  ungroup         | 'G'       | "dissolve a section"
  rename          | 'n'       | "rename a section"
  fold            | 'f'       | "fold or unfold a section"
  undo            | 'z'       | "undo"
  redo            | 'Z'       | "redo"
  close           | 'c'       | "offer runs that close it"
  fit             | 'F'       | "offer lengths that close it"
  lock            | 'L'       | "lock or unlock against fits"
  car             | 'v'       | "try another car"
  start           | 'R'       | "standing or rolling start"
  export          | 'e'       | "export a picture"
  help            | '?'       | "show these keys"
  quit            | 'q'       | "quit"
}

const tight_left = Piece.bend(:left, :tight)
const tight_right = Piece.bend(:right, :tight)

pub fn handle(edit app: App) {
  command = pressed() else return
  run(edit app, command) catch refusal { app.notice = refusal.message }
}

// Every key has to be asked about in every pass, so this doesn't stop at the first.
fn pressed() -> Command? {
  var found: Command? = none
  for command in Command.all {
    if ui.is_pressed(:char(command.key)) { found = command }
  }

  if ui.is_pressed(:up, mods: :shift) { found = :move_up }
  if ui.is_pressed(:down, mods: :shift) { found = :move_down }
  if ui.is_pressed(:char('=')) { found = :grow }
  if ui.is_pressed(:delete) { found = :remove }
  found
}

fn run(edit app: App, command: Command) {
  match command {
    :straight => app.apply(:add(Outline.of([:straight(2)])))
    :left => app.apply(:add(Outline.of([:bend(:left, :medium)])))
    :right => app.apply(:add(Outline.of([:bend(:right, :medium)])))
    :ramp_up => app.apply(:add(Outline.of([:ramp(:up, 2)])))
    :ramp_down => app.apply(:add(Outline.of([:ramp(:down, 2)])))
    :hairpin => app.apply(:add(Outline.section("Hairpin", [tight_left, tight_left])))
    :chicane => app.apply(:add(Outline.section("Chicane", [tight_left, tight_right])))
    :grow => app.apply(:resize(1))
    :shrink => app.apply(:resize(-1))
    :mirror => app.apply(:mirror)
    :duplicate => app.apply(:duplicate)
    :remove => app.apply(:remove)
    :move_up => app.apply(:move_up)
    :move_down => app.apply(:move_down)
    :move_in => app.apply(:move_in)
    :move_out => app.apply(:move_out)
    :group => app.ask_for_section()
    :ungroup => app.apply(:ungroup)
    :rename => app.ask_for_new_name()
    :fold => app.editor.toggle_fold()
    :undo => app.editor.undo()
    :redo => app.editor.redo()
    :close => app.offer_runs()
    :fit => app.offer_fits()
    :lock => app.apply(:toggle_lock)
    :car => app.apply(:next_car)
    :start => app.switch_start()
    :export => app.ask_to_export()
    :help => app.dialog = :help
    :quit => ui.quit()
  }
}
