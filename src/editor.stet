// A design while it's being edited, with its selection and its history. There are no ports here.
import ./design { Design }
import ./outline {
  NewLength, Outline, Row, Section, copies, is_mirroring, same_but_for_folds, with_lengths,
}
import ./piece { Piece }
import ./ranges { PieceRange }
import ./speed { Car }
import ./survey { Survey }

part proofs/editor

// Most changes apply to the selected row, and to all that's inside it.
pub type Change =
  | add(Outline)
  | append(Outline)
  | next_car
  | switch_start
  | duplicate
  | remove
  | move_up
  | move_down
  | move_in
  | move_out
  | group(Text)
  | ungroup
  | rename(Text)
  | mirror
  | resize(Int)  // By so many sizes, up or down.
  | toggle_lock
  | fit(List<NewLength>)

pub table Refusal | message: Str {
  empty           | "There's no track yet."
  at_edge         | "It can't move further in its section. Press < to take it out."
  no_section      | "There's no section just above it. Press g to make one."
  not_nested      | "It isn't inside a section."
  needs_section   | "Select a section for that."
  needs_piece     | "Select a piece for that."
  no_such_size    | "There's no such size of this piece."
  already_closed  | "The circuit is already closed."
  too_far         | "The start is too far away for a short run."
  wrong_heading   | "Lengths can't fix the heading."
  no_fit          | "No fit of up to three pieces closes it."
  nothing_to_undo | "There's nothing to undo."
  nothing_to_redo | "There's nothing to redo."
}

// `selected` is a row's position, or 0 if there are no rows.
data Version { design: Design, selected: Size }

// The screen copies its state at each key, so the large parts are Frozen.
pub type Editor {
  pub readonly design: Frozen<Design>,
  pub readonly selected: Size,
  pub readonly survey: Frozen<Survey>,
  past: List<Frozen<Version>> = [],
  future: List<Frozen<Version>> = [],
}
  // What's drawn is never out of date.
  claim @survey.pieces == @design.pieces() and @survey.car == @design.car
  claim @survey.start == @design.start
  // Nothing but a fold changes the design without leaving the old one a single undo or redo away.
  claim every method except [show] {
    (same_but_for_folds(@design.outline.rows, old @design.outline.rows)
        and @design.car == old @design.car
        and @design.start == old @design.start)
      or @earlier().last() == old @design.value
      or @later().last() == old @design.value
  }

// The designs that undo goes back through, and that redo goes on to. The nearest of each is last.
spec fn Editor.earlier(self) -> [Design] { @past.map(version => version.design) }
spec fn Editor.later(self) -> [Design] { @future.map(version => version.design) }

pub fn Editor.new(take design: Design) -> Editor {
  survey = design.survey()
  Editor { design: Frozen.of(design), selected: 0, survey: Frozen.of(survey) }
}

pub fn Editor.selected_row(self) -> Row? { @design.outline.rows.get(@selected) }

pub fn Editor.select(edit self, row: Size) {
  require row < @design.outline.rows.size
  claim identical(self, Editor { ..old self, selected: row })

  @selected = row
}

pub fn Editor.selected_pieces(self) -> PieceRange {
  if @design.outline.rows.is_empty() { return PieceRange { first: 0, end: 0 } }
  @design.outline.pieces_of(@selected)
}

pub fn Editor.apply(edit self, change: Change) {
  // An edit keeps the design that it replaces. One that's refused or changes nothing isn't a step.
  claim if fails { identical(self, old self) }
  claim if @design == old @design {
    identical(self, Editor { ..old self, selected: @selected })
  } else {
    succeeds and @earlier() == (old self).earlier() + [old @design.value] and @later().is_empty()
  }

  // Reordering and nesting never lose, add or change a piece.
  claim if change is :move_up | :move_down | :move_in | :move_out | :group(_) | :ungroup {
    every piece: Piece {
      copies(@design.outline.rows, piece) == copies(old @design.outline.rows, piece)
    }
  }

  claim if succeeds and change is :mirror {
    is_mirroring(old @design.outline.rows, @design.outline.rows, old @selected)
  }

  claim if succeeds and change is :fit(new_lengths) {
    @design.outline.rows == with_lengths(old @design.outline.rows, new_lengths)
      and @design.car == old @design.car
      and @design.start == old @design.start
      and @selected == old @selected
  }

  var version = @version()
  version.apply(change)

  // A row can pass one that's just like it, and then only the selection moves.
  if version.design == @design.value {
    @selected = version.selected
    return
  }

  @past.push(Frozen.of(@version()))
  @future.clear()
  @show(version)
}

// Folding changes no piece, so it isn't a step in the history.
pub fn Editor.toggle_fold(edit self) {
  claim @earlier() == (old self).earlier() and @later() == (old self).later()

  :section(section) = @selected_row()?.entry else fail Refusal.needs_section
  var version = @version()
  version.design.outline.replace(@selected, :section(Section {
    ..section,
    is_folded: not section.is_folded,
  }))

  @show(version)
}

pub fn Editor.undo(edit self) {
  claim fails == (old self).earlier().is_empty()
  claim if fails { identical(self, old self) }
  claim if succeeds {
    (old self).earlier() == @earlier() + [@design.value]
      and @later() == (old self).later() + [old @design.value]
  }

  earlier = @past.pop() else fail Refusal.nothing_to_undo
  @future.push(Frozen.of(@version()))
  @show(earlier.value)
}

pub fn Editor.redo(edit self) {
  claim fails == (old self).later().is_empty()
  claim if fails { identical(self, old self) }
  claim if succeeds {
    (old self).later() == @later() + [@design.value]
      and @earlier() == (old self).earlier() + [old @design.value]
  }

  later = @future.pop() else fail Refusal.nothing_to_redo
  @past.push(Frozen.of(@version()))
  @show(later.value)
}

fn Editor.version(self) -> Version { Version { design: @design.value, selected: @selected } }

fn Editor.show(edit self, take version: Version) {
  @survey = Frozen.of(version.design.survey())
  @selected = version.selected
  @design = Frozen.of(version.design)
}

fn Version.apply(edit self, change: Change) {
  edit outline = @design.outline
  at = @selected
  if outline.rows.is_empty() and change is not :add(_) | :append(_) | :next_car | :switch_start {
    fail Refusal.empty
  }

  match change {
    :add(more) => @selected = outline.add_below(at, more)
    :append(more) => @selected = outline.append(more)
    :next_car => @design.car = Car.all[(Int(@design.car) + 1) % Car.all.size]
    :switch_start => @design.start = if @design.start == :standing { :rolling } else { :standing }
    :duplicate => @selected = outline.duplicate(at)
    :remove => {
      outline.remove(at)
      @selected = outline.visible_rows().last_where(row => row <= at) else 0
    }
    :move_up => @selected = outline.move_up(at) else fail Refusal.at_edge
    :move_down => @selected = outline.move_down(at) else fail Refusal.at_edge
    :move_in => {
      @selected = outline.move_in(at) else fail Refusal.no_section
      outline.unfold_around(@selected)
    }
    :move_out => @selected = outline.move_out(at) else fail Refusal.not_nested
    :group(name) => outline.group(at, name)
    :ungroup => {
      if outline.rows[at].entry is not :section(_) { fail Refusal.needs_section }
      outline.ungroup(at)
      @selected = outline.visible_rows().last_where(row => row <= at) else 0
    }
    :rename(name) => {
      :section(section) = outline.rows[at].entry else fail Refusal.needs_section
      outline.replace(at, :section(Section { ..section, name }))
    }
    :mirror => outline.mirror(at)
    :resize(sizes) => {
      :piece(piece) = outline.rows[at].entry else fail Refusal.needs_piece
      outline.replace(at, :piece(piece.resized(sizes) else fail Refusal.no_such_size))
    }
    :toggle_lock => outline.toggle_lock(at)
    :fit(new_lengths) => outline.set_lengths(new_lengths)
  }
}
