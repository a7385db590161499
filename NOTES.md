# Notes

## Open questions
None.

## Rules that must always hold
1. My circuit is called closed only when its end meets its start exactly, in position, heading and height. An open one always names what is off, and its gap is the true distance from the end of my road to the start line, whichever way the road ends up heading.
2. Every crossing without enough headroom is marked with an X. I can see the start and every passing place wherever there's room, and none of them hides an X.
3. The estimated speed never exceeds a bend's limit, or needs harder braking than the car has, even across the start line.
4. A closed circuit's lap is the same whichever start is chosen.
5. A run or a fit that I'm offered really closes the circuit. A fit changes nothing but the lengths of straights and ramps that no lock covers, and if any fit exists, I'm offered one.
6. Reordering and nesting never lose or change a piece.
7. No work is lost, whether it's mine or anyone else's.
   - An edit can be undone.
   - When the program ends after I've changed a design, even by a signal during an export, that design is in its own file or in the spare that the message names, so long as either can be written.
   - Keeping my work never overwrites a file that the program can't read, a file that someone else or another window changed, or an earlier spare. An export never replaces a design.

## Other rules
These add to SPEC.md and README.md.

### The track
- A square of the grid is 40 m, and a ramp rises 3 m in each square. A straight or a ramp is 1 to 50 squares long. Every bend is a right angle, with a radius of 20 m (tight), 60 m (medium), 100 m (fast) or 140 m (sweeping).
- The track starts at height 0, heading east, and may go below that height.
- A crossing is any square that the road's center line passes through twice, even for two wide bends that don't touch.
- The gap is measured on the ground, from the middle of the road's far end to the middle of the start line: the two ends of the map's dotted line. It can be an odd multiple of 20 m. The screen and the picture both give it as east or west, north or south, height and then the turn, and leave out a part that's zero.

### Editing
- A new piece goes below the selection: first inside an unfolded section, or after a folded one. Hairpins, chicanes and closing runs arrive folded.
- Moving up or down swaps two neighbors in one section. Moving in or out crosses just one section, and moving out puts the row just after it, which changes the road unless the row was the last. A move is refused only if there's nowhere to go. The selection follows the row, even past an identical one.
- Making or dissolving a section keeps the pieces' order, and the other sections that they're in.
- The car, the start, locks and folds are saved with the design. A file that gives no start has a standing one.
- Changing the car, the start or a lock is a step to undo, but an edit that leaves the design as it was isn't. Undoing an edit puts the folds back as they were before it.
- A piece's row is never cut short on a terminal of 80 by 24 or more. If it doesn't fit on one line, its lock, X, braking and speeds go on a second. A section's row keeps to one line, and its name may be cut short.

### Runs, fits and locks
- While runs or fits are being compared, the editing keys do nothing, and nor do `v` and `R`.
- A run is added at the end as a section. The search doesn't try every run: it puts ramps first or last, and makes only small detours, so a run that's built by hand may have fewer pieces, or avoid a clash.
- A fit reaches into folded sections, and leaves the selection where it was.
- The best fit adds and takes off the fewest squares. In a tie, it's the one whose first changed piece comes earlier in the lap, then its second, then its third. For the same pieces, it's the one that leaves the first shorter, then the second. Each set of pieces is offered once, with its best lengths.
- A fit says "X too low" if its circuit has any crossing without headroom, old or new.
- An offer writes lengths as the rows do, with no comma, as in "straight 80→2000 m". A name that leaves no room for the lengths gets a line to itself, and is cut short if it's wider than the list.
- A lock stops nothing but fits. It stays with its row through every edit, and a duplicate has the same locks. New rows start unlocked, even a section that's put around a locked row.
- A section's lock covers what's in it at the time, however deep. Only the section's own row shows `*`, and `L` on a row inside changes only that row's lock. Dissolving a locked section locks each row that was directly in it.

### Speed and passing
- The cars' figures are made up, and are in src/speed.stet.
- A likely passing place is a braking zone that follows at least 200 m at full throttle and sheds at least 30% of the speed, going by the km/h that are shown. The stop at the end of an open track isn't one.
- A bend that's taken flat out, as the kart takes fast and sweeping ones, counts as full throttle.
- Nothing before an open track's start line counts toward its distance, its time or the run before a passing place. Braking that's under way there is a zone that begins at the line, so it's never a passing place.
- With a rolling start, an open track's chart title and picture say "rolling start". The status line never does, and a design with no pieces isn't an open track.

### Marks
- An X never moves, and Xs may overlap each other. The start gives way to an X. A passing place gives way to an X, the start, an earlier passing place, and the map's arrow at an open road's end. An X or the start covers that arrow.
- A mark that moves never pushes out one that needn't. The start gets the first choice of room, and then the passing places in their order. The counts and the captions have every passing place, even one that had no room.
- On the map, a mark that moves covers a B or an = only if no cell around it is without a mark. In the picture, a badge gives way if the two would overlap at all, and has a thin line to its true place.

### Files
- A new file isn't created until the first change. A file has changed if its bytes have, even if another window only carried on from this one's design.
- While "Not saved" is showing, there's something to save, even if the edit has since been undone.
- The last save comes however the program ends: by `q`, Ctrl-C, a closed terminal or a signal. If it fails, the closing message says why and names the spare, and the program exits with 1, or by the signal.
- A window that has saved anything, even a fold, looks at the file once more as it ends. If the file is gone, the design is saved there again. If it has changed, or can't be read or saved again, it's left alone, and the design goes to a spare. A window that has saved nothing, and has nothing to save, writes nothing and ends quietly.
- A spare takes the first free name of NAME.unsaved.json, NAME.2.unsaved.json and so on. A name is taken if anything is there, even a link that leads nowhere.
- NAME loses a final `.json` in any mix of capitals, and no other ending. So monza.v1 exports to monza.v1.svg.
- An export saves the design first, and is also refused if NAME.svg is the design's own file or a link. A picture that's already the same may keep its date. An open track can be exported, and its picture says that it's open. The picture names only the outermost sections, and only those that hold a piece.
- A save fails as busy if another window is stuck halfway through its own. It waits 150 ms for that while editing, and 2.5 s at the end. An export waits 2 s for a window that's writing NAME.svg.
- A picture or a spare whose name has over 222 bytes is first written as draft-NUMBER.svg or draft-NUMBER.unsaved.json, which a kill or a crash can leave behind.
- The program catches SIGHUP, SIGINT, SIGQUIT and SIGTERM, and their 5 s apply even if it was already making its last save. An export is then given up unless it's all but done, and any earlier picture stays as it was. Keys that are still waiting behind the export are dropped.
- A link in the working folder that leads out of it can't be opened as a design if the link's name ends in .svg or .unsaved.json.
