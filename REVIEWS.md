# Reviews

## 2027-01-07, at c840258
I found no wrong answer, no panic and no lost work beyond what NOTES.md already names. There's one very small bug, and four known gaps for the owner to decide.

### What I tried
All of it was on the built program, in a terminal.
- **Answers.** 200 random tracks with any car and either start, each again after a closing run, and 167 again after a lock and a fit. The gap, closing, squares that are too low, the time and the passing places all matched a separate model in Python.
- **Keys.** 25 random runs of 60 edits gave the same file and screen whether typed at once or key by key. I also tried pasting, the mouse, and terminals from 1 by 1 to 300 by 100.
- **Text.** Section names with markup, control characters, emoji or 5,000 letters. Files that are empty, cut short, doubled, badly nested or another program's are refused. File names with odd characters work.
- **Saving.** Two windows on one file, a file cut short or moved while open, a missing folder, a picture that's a link, and piping the program into itself. Each caught signal, and Ctrl-Z followed by `fg`, `kill`, `exit` or a closed terminal, left the work in its file or a spare. I couldn't try a file without write permission, as I ran as root.
- **Size.** On 10,000 pieces, `R` and `c` took under a second, `F` up to 2.2 s and `e` up to 5.4 s. Sections nested 3,000 deep work.

### Bugs
1. **A design whose NAME is 219 or 220 bytes long can't be exported.** Few will ever meet this, and nothing is lost.
   - Input: start a design named with 220 `x`s and `.json`, and type `se`.
   - Right answer: NAME.svg is written, as README.md says. That's a legal file name, NOTES.md gives no such reason to refuse, and the other lengths from 214 to 231 export, as does 250.
   - What it did: it said "Not exported", and wrote no picture. After `q`, the terminal showed "Limits: denied a write to …, which package.stet doesn't list".

### Known gaps, for the owner to decide
README.md or NOTES.md names each of these, so none counts as a bug.
1. **Should an export replace a file that it didn't write?** `e` on t.json replaced an existing t.svg without asking, even when that file held another design. A picture that was touched up by hand, or that of old/t.json, goes the same way, and `z` can't bring it back.
2. **Should a fit with headroom be offered ahead of five without?** With every bend tight, take: left, left, five straights of 40 m, right, left, straight 160 m, left, left, straight 160 m, right, left, straight 240 m. `F` offers five fits, and all say "X too low". Yet making piece 10 40 m longer, which is just as small a change, closes it with no clash. Nothing tells the designer that such a fit exists.
3. **May a signal during a long export lose unsaved work?** I opened 30,000 pieces, replaced the file from outside, and pressed `v`, so that "Not saved" showed. Then I pressed `e` and sent SIGTERM. The program ended after 5 s with no spare and no printed design. That export takes about 9 s, and one of 10,000 pieces takes 5.4 s if half of them are 2,000 m straights.
4. **May a rolling start cross the line below racing pace?** This is the open question in NOTES.md. A track that begins with a tight bend shows 58→58, and a lone 80 m straight shows 151→0. I think that's right, since SPEC.md forbids the speeds that racing pace would need.
