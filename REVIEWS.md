# Reviews

## 2027-01-07, at c840258
I found no wrong answer, no panic and no lost work beyond what NOTES.md already names. There's one very small bug, and four known gaps for the owner to decide.

### What I tried
All of it was on the built program, in a terminal.
- **Answers.** 200 random tracks with any car and either start, each again after a closing run, and 167 again after a lock and a fit. The gap, closing, squares that are too low, the time and the passing places all matched a separate model in Python.
- **Keys.** 25 random runs of 60 edits gave the same file and screen whether typed at once or key by key. I also tried pasting, the mouse, and terminals from 1 by 1 to 300 by 100.
- **Text.** Section names with markup, control characters, emoji or 5,000 letters. Files that are empty, cut short, doubled, badly nested or another program's are refused. File names with odd characters work.
- **Saving.** Two windows on one file, a file cut short or moved while open, a missing folder, a picture that's a link, and piping the program into itself. Each caught signal, and Ctrl-Z followed by `fg`, `kill`, `exit` or a closed terminal, left the work in its file or a spare. I couldn't try a file without write permission, as I ran as root.
- **Size.** On 10,000 pieces, `R` and `c` took under a second, `F` up to 2.2 s and `e` up to 5.4 s. Sections nested 3,000 deep work.

### Bugs
1. **A design whose NAME is 219 or 220 bytes long can't be exported.** Few will ever meet this, and nothing is lost.
   - Input: start a design named with 220 `x`s and `.json`, and type `se`.
   - Right answer: NAME.svg is written, as README.md says. That's a legal file name, NOTES.md gives no such reason to refuse, and the other lengths from 214 to 231 export, as does 250.
   - What it did: it said "Not exported", and wrote no picture. After `q`, the terminal showed "Limits: denied a write to …, which package.stet doesn't list".

### Known gaps, for the owner to decide
README.md or NOTES.md names each of these, so none counts as a bug.
1. **Should an export replace a file that it didn't write?** `e` on t.json replaced an existing t.svg without asking, even when that file held another design. A picture that was touched up by hand, or that of old/t.json, goes the same way, and `z` can't bring it back.
2. **Should a fit with headroom be offered ahead of five without?** With every bend tight, take: left, left, five straights of 40 m, right, left, straight 160 m, left, left, straight 160 m, right, left, straight 240 m. `F` offers five fits, and all say "X too low". Yet making piece 10 40 m longer, which is just as small a change, closes it with no clash. Nothing tells the designer that such a fit exists.
3. **May a signal during a long export lose unsaved work?** I opened 30,000 pieces, replaced the file from outside, and pressed `v`, so that "Not saved" showed. Then I pressed `e` and sent SIGTERM. The program ended after 5 s with no spare and no printed design. That export takes about 9 s, and one of 10,000 pieces takes 5.4 s if half of them are 2,000 m straights.
4. **May a rolling start cross the line below racing pace?** This is the open question in NOTES.md. A track that begins with a tight bend shows 58→58, and a lone 80 m straight shows 151→0. I think that's right, since SPEC.md forbids the speeds that racing pace would need.

## 2027-01-08, at adb3fe9
A second look at the same code, where the review above didn't go. I found two small bugs in what's drawn, and one more known gap. I found no wrong figure and no panic.

### What I tried
All of it was on the built program, in a terminal. I read the pictures as XML, and didn't see them drawn.
- **Editing.** 200 random runs of up to 300 actions, with nesting, folds, locks, dialogs, arrow keys, undo and redo. Each saved file matched a separate model in Python.
- **Closing runs.** I cut the last two to four bends off 1,000 circuits with no clash, half of them small and crossing themselves. The first offer always closed the circuit with no clash. Only three had more pieces than I'd cut off, each by one, as NOTES.md allows.
- **Marks.** On 500 of those circuits, I compared the status line's passing places with the marks on the map and the picture. That found bug 1.
- **Files and text.** Repeated JSON keys, a byte-order mark, lengths out of range, hidden and non-UTF-8 file names, and section names that XML forbids or that run right to left. I also tried a link pointed elsewhere while open, a working folder moved or deleted, and a file size limit that stops every save. No work was lost. A file without write permission is still untried, as I too ran as root.
- **Size.** On a spiral of 10,000 pieces, `v` and `F` each took under 2 s. `c` took under 0.3 s with every run blocked. On 1,000 pieces, 2,000 edits took 2.7 s and about 110 MB.

### Bugs
1. **One mark can wholly hide another, so a passing place goes unmarked.** The counts and the picture's captions stay right. At 80 by 24, the map showed too few passing places on 13 of the 500 circuits. In 11 pictures, one badge covered the middle of another.
   - Input A, with the touring car: fast left, medium left, straight 480 m, tight left, ramp up 15 m, sweeping left, tight left, straight 440 m, medium left, straight 440 m, medium left, ramp down 15 m, medium left, straight 800 m. Press `e`.
   - Input B, with the touring car: straight 160 m, two tight lefts, straight 680 m, two tight lefts, straight 520 m. Press `e`.
   - Right answer: the start and every passing place can be seen, four for A and two for B. SPEC.md says that it "shows where cars must brake" and "exports the track with likely passing places marked". Neither circuit has a clash, whose mark would have to come first.
   - What it did for A: the picture's caption lists "P1: pass at 591 m", but P2's solid badge is exactly on top of P1's, at (-320, -160). The map has three `P`s.
   - What it did for B: the map has just one `P`, even at 300 by 100. The braking from 216 to 58 km/h at the start line has neither `P` nor `B`. In the picture, P1 covers the start's badge exactly, and with it the only arrow for the lap's direction.
2. **A deeply nested row that brakes loses its length or its side,** however wide the terminal is.
   - Input: in a new design, type `s` and `+` 28 times. Type `ga` and Enter four times, then `jjjjy` and `-` 27 times.
   - Right answer: the rows read "straight 1200 m" and "straight 120 m". Nesting is in SPEC.md, and shouldn't hide what a piece is.
   - What it did: both read "straight 12…", even at 300 by 100. Five sections deep, a sweeping left reads "sweeping …", and a ramp of 120 m reads "ramp down…".

### Known gaps, for the owner to decide
1. **Should a deletion be recoverable after quitting?** In the sample, `xq` deletes Pit straight and saves that, with no question. Opened again, `z` says "There's nothing to undo.", and there's no earlier copy. NOTES.md says that the history lasts until the program ends, so a stray `x` or Delete can cost a whole section for good.

The first review's gap 1 is mostly decided already. The ticket "Keep my work when its file can't take it" settled that an export replaces an earlier picture without asking, even one that was touched up. It didn't speak of a NAME.svg that holds another design.
