# Notes

## Open questions
SPEC.md is a short brief, so these were decided here. The owner may want them otherwise.
- **How large is the grid, and how much headroom is enough?** A square is 40 m, a ramp rises 3 m in each square, and a crossing needs 6 m. Every bend is a right angle.
- **What is a crossing?** Any grid square that the road's center line passes through twice. That errs on the side of marking: two wide bends that share a square are marked even if they don't touch, and a ramp fills its square from its foot to its top.
- **What is the speed on a track that isn't closed?** The car starts from rest, and stops where the road ends. A closed circuit gets a flying lap.

## Rules that must always hold
1. My circuit is called closed only when its end meets its start exactly, in position, heading and height.
2. Every crossing without enough headroom is marked.
3. The estimated speed never exceeds a bend's limit.
4. The estimate never needs harder braking than the car has, even across the start line.
5. A run of pieces that I'm offered really closes the circuit.
6. Reordering and nesting never lose or change a piece.
7. My work isn't lost: an edit can be undone, and a file that the program can't read, or that someone else changed, is never overwritten.
