// A model of editing, in which a section really holds what's in it. It calls none of Outline's
// edits.
import ./editor { Change }
import ./outline { Entry, Row, Section }
import ./piece { Curve, Piece }

pub data Node {
  entry: Entry,
  inside: List<Node> = [],
  is_selected: Bool = false,
  is_locked: Bool = false,
}

pub fn from_rows(rows: [Row], selected: Int) -> List<Node> {
  var top = List<Node>()
  for at, row in rows {
    node = Node { entry: row.entry, is_selected: at == selected, is_locked: row.is_locked }
    add_last(edit top, row.depth, node)
  }

  top
}

fn add_last(edit nodes: List<Node>, depth: Int, take node: Node) {
  if depth == 0 { return nodes.push(node) }
  add_last(edit nodes[nodes.size - 1].inside, depth - 1, node)
}

// Returns each row, and whether it's selected.
pub fn to_rows(nodes: [Node], depth: Size = 0) -> List<(Row, Bool)> {
  var rows = List<(Row, Bool)>()
  for node in nodes {
    rows.push((Row { depth, entry: node.entry, is_locked: node.is_locked }, node.is_selected))
    rows.append(to_rows(node.inside, depth + 1))
  }

  rows
}

// Returns false if the change should be refused.
pub fn apply(edit top: List<Node>, change: Change) -> Bool {
  match change {
    :next_car | :switch_start => {}
    :append(more) => {
      top = from_rows(to_rows(top).map(pair => pair.0), -1)
      top.append(from_rows(more.rows, 0))
    }
    :add(more) if top.is_empty() => top = from_rows(more.rows, 0)
    else => return apply_within(edit top, change)
  }

  true
}

fn apply_within(edit nodes: List<Node>, change: Change) -> Bool {
  for at in 0..nodes.size {
    if nodes[at].is_selected { return apply_to(edit nodes, at, change) }
    if change is :move_out and nodes[at].inside.find_where(it => it.is_selected) is some(child) {
      leaving = nodes[at].inside.remove(child)
      nodes.insert(at + 1, leaving)
      return true
    }

    if apply_within(edit nodes[at].inside, change) { return true }
  }

  false
}

fn apply_to(edit nodes: List<Node>, at: Size, change: Change) -> Bool {
  node = copy nodes[at]
  match (change, node.entry) {
    (:add(more), entry) => {
      nodes[at].is_selected = false
      if entry is :section(section) and not section.is_folded {
        nodes[at].inside = from_rows(more.rows, 0) + node.inside
      } else {
        nodes = nodes[..at + 1] + from_rows(more.rows, 0) + nodes[at + 1..]
      }
    }
    (:duplicate, _) => nodes.insert(at, Node { ..node, is_selected: false })
    (:remove, _) => _ = nodes.remove(at)
    (:move_up, _) if at > 0 => nodes.swap(at - 1, at)
    (:move_down, _) if at + 1 < nodes.size => nodes.swap(at, at + 1)
    (:move_in, _) if at > 0 and nodes[at - 1].entry is :section(section) => {
      nodes[at - 1].entry = :section(Section { ..section, is_folded: false })
      nodes[at - 1].inside.push(node)
      _ = nodes.remove(at)
    }
    (:group(name), _) => {
      inside: List<Node> = [Node { ..node, is_selected: false }]
      nodes[at] = Node { entry: :section(Section { name }), inside, is_selected: true }
    }
    (:ungroup, :section(_)) => {
      freed = node.inside.map(it => Node { ..it, is_locked: it.is_locked or node.is_locked })
      nodes = nodes[..at] + freed + nodes[at + 1..]
    }
    (:rename(name), :section(section)) => nodes[at].entry = :section(Section { ..section, name })
    (:toggle_lock, _) => nodes[at].is_locked = not node.is_locked
    (:mirror, _) => mirror(edit nodes[at])
    (:resize(sizes), :piece(part)) =>
      nodes[at].entry = :piece(resized(part, sizes) else return false)
    else => return false
  }

  true
}

fn mirror(edit node: Node) {
  if node.entry is :piece(:bend(side, curve)) {
    node.entry = :piece(:bend(if side == :left { :right } else { :left }, curve))
  }

  for edit child in node.inside { mirror(edit child) }
}

fn resized(part: Piece, sizes: Int) -> Piece? {
  curves = [Curve.tight, :medium, :fast, :sweeping]
  match part {
    :straight(length) if 1 <= length + sizes <= 50 => Piece.straight(length + sizes)
    :ramp(slope, length) if 1 <= length + sizes <= 50 => Piece.ramp(slope, length + sizes)
    :bend(side, curve) => Piece.bend(side, try curves.get((try curves.find(curve)) + sizes))
    else => none
  }
}
