# Notes

## Open questions
None.

## Rules that must always hold
1. My circuit is called closed only when its end meets its start exactly, in position, heading and height. An open one always names what is off, and its gap is the true distance from the end of my road to the start line, whichever way the road ends up heading.
2. Every crossing without enough headroom is marked with an X. I can see the start and every passing place wherever there's room, and none of them hides an X.
3. The estimated speed never exceeds a bend's limit, or needs harder braking than the car has, even across the start line.
4. A closed circuit's lap is the same whichever start is chosen.
5. A run or a fit that I'm offered really closes the circuit. A fit changes nothing but the lengths of straights and ramps that no lock covers, and if any fit exists, I'm offered one.
6. Reordering and nesting never lose or change a piece.
7. No work is lost, whether it's mine or anyone else's.
   - An edit can be undone.
   - When the program ends after I've changed a design, even by a signal during an export, that design is in its own file or in the spare that the message names, so long as either can be written.
   - Keeping my work never overwrites a file that the program can't read, a file that someone else or another window changed, or an earlier spare. An export never replaces a design.

## Other rules
- A square of the grid is 40 m, a ramp rises 3 m in each square, and a crossing needs 6 m of headroom. Every bend is a right angle.
- A crossing is any grid square that the road's center line passes through twice. That errs on the side of marking: two wide bends that share a square are marked even if they don't touch, and a ramp fills its square from its foot to its top. So a ramp exactly 6 m above another is marked.
- On an open track, the car stops where the road ends. A standing start is from rest. A closed circuit gets a flying lap.
- A rolling start crosses the line at racing pace, or below it when a bend or the road's end needs that. The car has then braked before the line: the touring car shows 58→58 if the first piece is a tight bend, and 151→0 on a lone straight of 80 m.
- Nothing before an open track's start line counts. Braking that's under way there is a zone that begins at the line, with no run before it, so it's never a passing place.
- A design with no pieces isn't an open track, so its chart doesn't say "rolling start". The status line never does.
- Like `v`, `R` does nothing while runs or fits are being compared.
- The track starts at height 0, heading east, and may go below that height.
- The gap is measured on the ground, from the middle of the road's far end to the middle of the start line: the two ends of the map's dotted line. It can be an odd multiple of 20 m. It's given as east or west, north or south, height and then the turn, and a part that's zero is left out. The screen and the picture give the same gap.
- A straight or a ramp is 1 to 50 squares long. Bends have a radius of 20 m (tight), 60 m (medium), 100 m (fast) or 140 m (sweeping).
- A new piece goes below the selection: first inside an unfolded section, or after a folded one. Hairpins, chicanes and closing runs arrive folded.
- Moving up or down stays inside a section. Moving out puts the row just after its section, which changes the road unless it was the last.
- The selection follows a row that's moved, even past an identical one. An edit that leaves the design as it was isn't a step to undo.
- A piece's row is never cut short on a terminal of 80 by 24 or more. If it doesn't fit on one line, its lock, X, braking and speeds go on a second. A section's row keeps to one line, and its name may be cut short.
- Mirroring swaps left and right, and leaves ramps alone.
- Folding is saved, but isn't a step to undo. Undoing an edit puts the folds back as they were before it. The undo history lasts until the program ends.
- A closing run has at most 4 bends and 12 pieces, and is added at the end as a section. Up to 5 are offered, each with different bends: the fewest pieces first, and then the shortest. Runs that add a clash are offered, with a warning, only if the search finds no others.
- A run is always offered if the road ends within 1 km of the start line each way, and within 100 m of its height. The search doesn't try every run: it puts ramps first or last, and makes only small detours, so a run that's built by hand may have fewer pieces, or avoid a clash.
- A fit changes the lengths of one, two or three straights or ramps, even in folded sections. Only those that change as few pieces as any fit can are offered, even if they're all too low.
- The best fit adds and takes off the fewest squares. In a tie, it's the one whose first changed piece comes earlier in the lap, then its second, then its third. For the same pieces, it's the one that leaves the first shorter, then the second.
- Each set of pieces is offered once, with its best lengths. The best five are taken before headroom is looked at. Those whose circuit has a crossing without it, old or new, then go last.
- An offer writes lengths as the rows do, with no comma, as in "straight 80→2000 m". A name that leaves no room for the lengths gets a line to itself, and is cut short if it's wider than the list.
- A lock stays with its row through every edit, and a duplicate has the same locks. New rows start unlocked, even a section that's put around a locked row.
- A section's lock covers what's in it at the time. Only the section's own row shows `*`, and `L` on a row inside changes only that row's lock. Dissolving a locked section locks each row that was directly in it.
- The cars' figures are made up, and are in src/speed.stet. Slopes change braking and acceleration, and cornering doesn't reduce either.
- A likely passing place is a braking zone that follows at least 200 m at full throttle and sheds at least 30% of the speed, going by the km/h that are shown. The stop at the end of an open track isn't one.
- A bend only interrupts full throttle where the tires' limit holds the car's speed steady. The kart takes fast and sweeping bends flat out, so they count toward its run, and are green.
- A mark that moves never pushes out one that needn't. The start gets the first choice of room, and then the passing places in their order. On the map, it covers a B or an = only if no cell around it is without a mark. An X or the start still covers the arrow at an open road's end, and Xs may overlap each other.
- An export saves the design first, and is refused if NAME.svg is the design's own file, another design or a link. So it is if that file can't be read, since it may be a design. A picture that's already the same may keep its date. An open track can be exported, and its picture says that it's open. The picture names only the outermost sections.
- A new file isn't created until the first change. If a save fails, or finds that something else has changed the file, a warning stays on the screen and the save is tried again.
- While "Not saved" is showing, there's something to save, even if the edit has since been undone. So that window still writes a spare if its last save fails.
- A file has changed if its bytes have. So a window that saved writes a spare at the end even if another window only carried on from its design.
- A save fails as busy if another window is stuck halfway through its own. It waits 150 ms for that while editing, and 2.5 s at the end. An export waits 2 s for a window that's writing NAME.svg.
- A spare's name is taken if anything is there, even a link that leads nowhere.
- A picture or a spare whose name has over 222 bytes is first written as draft-NUMBER.svg or draft-NUMBER.unsaved.json, which a kill or a crash can leave behind.
- The signals that the program catches are SIGHUP, SIGINT, SIGQUIT and SIGTERM. After one, it has 5 s to finish, even if it was already making its last save. An export is given up unless it's all but done, and any earlier picture then stays as it was. Keys that are still waiting behind the export are dropped.
- A link in the working folder that leads out of it can't be opened as a design if the link's name ends in .svg or .unsaved.json.
