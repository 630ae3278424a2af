# Reviews

## 2027-01-09, at 3ba6e56
Two small bugs, neither in Ctrl-E. Windows are 80x24 unless another size is given.

### Bugs
1. **An invisible character at the end of a paste costs the headliner its billing.** Type `Muse` and
   Home, and paste `Low`, a line break and a zero-width space (U+200B), as text from a web page can
   have. Muse should stay a headliner, as it does when the paste is just `Low` and a line break:
   NOTES.md says that characters that are never seen are ignored. Instead Muse becomes support, in
   smaller letters, with no message, and is saved so. It's also demoted if the last line is `東京事変`,
   and then the message only says that those characters were left out.

   Such a line isn't skipped at the end of a bill either. In an empty editor, paste `A` to `E`, each
   followed by a line break, and then U+200B. That should fit, as it does without the U+200B. It
   leaves an empty sixth act, and says "Doesn't fit: needs 3 more rows" until it's saved.
2. **Ů is drawn as Ú in the narrowest letters of 4 and 5 rows.** In a 35x8 window, `Půlnoc` and
   `Púlnoc` save the same file. They should differ, as they do at 3 rows and in every other face.
   README.md says that these letters keep their accents at every size, and the only accents that
   NOTES.md lets look alike are those of Â, Ã and Š.

### For the owner to decide
Each of these follows NOTES.md or README.md, but could hurt a user.
- **Quitting can lose the only copy, even just after "Not saved."** Type `Low` and save. Have another
  program overwrite poster.txt, or cut it short. Press Ctrl-S, answer n to replacing it, and press
  Esc. It quits without asking, and the poster is nowhere. Ctrl-C there prints no names. It also
  quits unasked if the file was deleted, or if a second editor was allowed to replace it. Rule 8
  goes by what this run last wrote. Should it go by what the file holds?
- **Two pastes run together, though each ends in a line break.** Paste `Lava Lamps` and a line break,
  and then `The Kettles` and a line break. That makes one act, LAVA LAMPSTHE KETTLES. In small print,
  `Fri` and `8pm` make `Fri8pm`. Should the line break start a new line when nothing follows it?
- **What Ctrl-C prints can't quite be pasted back.** It has no billings, and nothing marks where the
  head ends or the foot begins. Pasted whole, the head and the foot become acts.
- **A thin space or an em space (U+2009, U+2003) is left out, and the words join.** In small print,
  `Fri 8 pm` with thin spaces becomes `Fri8pm`. The status line names them by number, until the next
  key. Should they be spaces, as non-breaking ones are?

### What was tried
All in the built program, on a terminal, apart from the alphabet.
- **Keys:** 300 runs of 150 random keys and pastes, with resizes, each ending in a save, Ctrl-E and
  another save. None showed a panic. The two files always had the same size and the same inside,
  and both had the warning or neither did. Also windows down to 1x1, and four signals.
- **Files:** a link, a dangling link, a pipe, a folder, devices, a missing folder, a file that was cut
  short, replaced or deleted after a save, and two editors on one file. None was replaced unasked.
- **Text:** emoji, Hebrew, Devanagari, escape codes, bytes that aren't UTF-8, 20,000 accents on one
  letter, and a paste that stalls for 6 seconds.
- **Size:** 150,000 acts paste and save in 4 s, 200,000 lines of small print in 1 s, and a word of
  100,000 letters in under 1 s. Where the terminal sends a paste as single keys, 60 acts take 2 s
  and 300 take 21 s.
- **The alphabet:** looked at in 37 of the smaller faces, and accents compared in all 115.
