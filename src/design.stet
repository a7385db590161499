// What a designer makes, which is also what her file holds.
import json { Json }
import ./outline { Outline, pieces_in }
import ./piece { Piece }
import ./speed { Car, Start }
import ./survey { Survey }

pub data Design { car: Car = :touring, start: Start = :standing, outline: Outline = Outline.of([]) }

pub Design is Json { is_saved = true }

pub fn Design.to_json(self) -> Text { json.encode(self) + "\n" }

pub fn Design.pieces(self) -> List<Piece> { pieces_in(@outline.rows) }

pub fn Design.survey(self) -> Survey { Survey.of(@pieces(), @car, @start) }
