# Reviews

## 2027-01-09, at 3ba6e56
Two small bugs, neither in Ctrl-E. Windows are 80x24 unless another size is given.

### Bugs
1. **An invisible character at the end of a paste costs the headliner its billing.** Type `Muse` and
   Home, and paste `Low`, a line break and a zero-width space (U+200B), as text from a web page can
   have. Muse should stay a headliner, as it does when the paste is just `Low` and a line break:
   NOTES.md says that characters that are never seen are ignored. Instead Muse becomes support, in
   smaller letters, with no message, and is saved so. It's also demoted if the last line is `東京事変`,
   and then the message only says that those characters were left out.

   Such a line isn't skipped at the end of a bill either. In an empty editor, paste `A` to `E`, each
   followed by a line break, and then U+200B. That should fit, as it does without the U+200B. It
   leaves an empty sixth act, and says "Doesn't fit: needs 3 more rows" until it's saved.
2. **Ů is drawn as Ú in the narrowest letters of 4 and 5 rows.** In a 35x8 window, `Půlnoc` and
   `Púlnoc` save the same file. They should differ, as they do at 3 rows and in every other face.
   README.md says that these letters keep their accents at every size, and the only accents that
   NOTES.md lets look alike are those of Â, Ã and Š.

### For the owner to decide
Each of these follows NOTES.md or README.md, but could hurt a user.
- **Quitting can lose the only copy, even just after "Not saved."** Type `Low` and save. Have another
  program overwrite poster.txt, or cut it short. Press Ctrl-S, answer n to replacing it, and press
  Esc. It quits without asking, and the poster is nowhere. Ctrl-C there prints no names. It also
  quits unasked if the file was deleted, or if a second editor was allowed to replace it. Rule 8
  goes by what this run last wrote. Should it go by what the file holds?
- **Two pastes run together, though each ends in a line break.** Paste `Lava Lamps` and a line break,
  and then `The Kettles` and a line break. That makes one act, LAVA LAMPSTHE KETTLES. In small print,
  `Fri` and `8pm` make `Fri8pm`. Should the line break start a new line when nothing follows it?
- **What Ctrl-C prints can't quite be pasted back.** It has no billings, and nothing marks where the
  head ends or the foot begins. Pasted whole, the head and the foot become acts.
- **A thin space or an em space (U+2009, U+2003) is left out, and the words join.** In small print,
  `Fri 8 pm` with thin spaces becomes `Fri8pm`. The status line names them by number, until the next
  key. Should they be spaces, as non-breaking ones are?

### What was tried
All in the built program, on a terminal, apart from the alphabet.
- **Keys:** 300 runs of 150 random keys and pastes, with resizes, each ending in a save, Ctrl-E and
  another save. None showed a panic. The two files always had the same size and the same inside,
  and both had the warning or neither did. Also windows down to 1x1, and four signals.
- **Files:** a link, a dangling link, a pipe, a folder, devices, a missing folder, a file that was cut
  short, replaced or deleted after a save, and two editors on one file. None was replaced unasked.
- **Text:** emoji, Hebrew, Devanagari, escape codes, bytes that aren't UTF-8, 20,000 accents on one
  letter, and a paste that stalls for 6 seconds.
- **Size:** 150,000 acts paste and save in 4 s, 200,000 lines of small print in 1 s, and a word of
  100,000 letters in under 1 s. Where the terminal sends a paste as single keys, 60 acts take 2 s
  and 300 take 21 s.
- **The alphabet:** looked at in 37 of the smaller faces, and accents compared in all 115.

## 2027-01-09, a second look, at a67d76e
One small bug. The code hasn't changed since the review above, so its findings stand, and this one
looked elsewhere. Windows are 80x24.

### Bug
1. **In small print, the rainbow flag becomes a white flag.** Type `Low` and Ctrl-F, paste
   `Pride 🏳️‍🌈 night` (the flag is U+1F3F3 U+FE0F U+200D U+1F308), and save. The flag is one wide
   character, so by README.md it should be left out and named, as 🇬🇧 and 🤷‍♀️ are. Instead the file
   has `Pride 🏳 night`, and the status line says only that 🌈 was left out. The transgender flag
   becomes `🏳⚧`, and 🕵️‍♀️ becomes `🕵♀`, both with no message at all.

### For the owner to decide
- **Typing on through a question can answer it.** With last week's poster in poster.txt, type `Low`
  and Ctrl-S, miss the question, and type `Yo La Tengo`. The Y replaces the old poster, and the rest
  goes into the name. Likewise, after a stray Esc, the N of `Nirvana` quits, and the names are
  neither saved nor printed. Should an answer that loses work take more than one letter?
- **A refused letter can go unreported.** The message lasts until the next key. So if `Łona` arrives
  as single keys all at once, as from a terminal that doesn't mark pastes, the poster says ONA and
  the message is never drawn. Of `東京事変` sent that way, only 変 is named. Should the message last?
- **Small print with no names says DOESN'T FIT while there's room for it.** Paste 17 short lines into
  the foot of an empty poster, and save. The sheet has 20 rows inside its border, but the file is a
  row too long and has the warning, since the empty act that stays takes 4. Should it take any?
- **Closing the terminal loses unsaved work.** There's nowhere left to print the names, and no file
  is written. Should they be kept somewhere?

### What was tried
All in the built program, on a terminal, apart from the alphabet. Nothing else showed a fault.
- **Sizes:** 600 random bills, with and without small print, on sheets up to 220x80, against a
  separate model that tries every height. The 500 that fit were read back pixel by pixel, and each
  had every letter and the best-scoring heights. The other 100 warned, and any count of missing rows
  was right.
- **Small print:** every character from U+00A1 to U+1FFFF was pasted, and the widths of the 30,487
  that were kept were compared with the C library's. Only nine rare ones differ. The screen matched
  the file, except in two rows that had long runs of vowel signs with no letters.
- **The caret:** it stayed in sight through 3,000 random moves and edits, on every paper, in windows
  down to 16x7.
- **Starting and saving:** odd arguments and file names, redirected input and output, four terminal
  and locale settings, Ctrl-Z with a resize, a file's permissions, a hard link, a deleted folder, and
  a write that fails part way, which left the old file whole.
- **Speed:** a key takes about 10 ms with 150 acts in a 400x120 window. Ctrl-C printed all of 300,000
  pasted acts, in order.
- **The alphabet:** looked at in every cut of 10, 13, 17, 20 and 24 rows.
