// What a designer makes.
import ./outline { Outline, pieces_in }
import ./piece { Piece }
import ./speed { Car }

pub data Design { car: Car = :touring, outline: Outline = Outline.of([]) }

pub fn Design.pieces(self) -> List<Piece> { pieces_in(@outline.rows) }
