// The state of the editor, and what the designer can do to it.
import ./piece { Piece }

pub type App { pub readonly pieces: List<Piece> = [] }

pub fn App.new() -> App { App {} }

pub fn App.add(edit self, piece: Piece) { @pieces.push(piece) }
