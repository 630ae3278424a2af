# Notes

## Open questions
- Should a paste of nothing but empty lines, just before a name, leave an empty act above it? It
  pushes the name down as Enter does, so that act stays until it's saved. A final line break leaves
  no empty act anywhere else, and none in small print. The ticket on pastes didn't name this case.

## Rules that must always hold
1. Acts with the same billing have the same letter height.
2. No act is taller than one that's billed above it, so support is never taller than a headliner.
3. Letters never overwrite or touch one another's strokes.
4. Every letter of every name is on the poster, in order, whether or not the names fit.
5. A poster either stays inside its sheet or says that it doesn't fit, and it only says so when the
   smallest letters don't fit either. Small print counts against the fit.
6. The saved poster is the one on the screen, and it never replaces another file without asking.
7. Spaces before or after a name never change the saved poster, or whether it fits.
8. Esc and Ctrl-Q never quit without asking while there are names or small print, and the file
   doesn't hold just what a save would write.
9. Every character of the small print is on the poster, in order, whether or not it fits, and never
   on a row of giant letters or on the border.
10. Taking the border off never moves or changes a letter or any small print.
11. Nothing that can be typed or pasted as a name or as small print ever answers a question.
12. Characters that are left out of a paste never change which acts there are, or their billings.

## Other rules
- There are three billings, and "equal" is the middle one, below headliner and above support.
- Letters are 3 to 24 rows tall. Each billing is taller than the next when there's room, and by a
  third if possible. Two billings share a height only when nothing else fits.
- Each act starts on a line of its own, in the order typed, whatever its billing.
- Spaces before and after a name stay in it for editing, and a pasted tab is a space. The caret
  stands just before the first letter while it's among those before, and moves on over those after.
  Spaces between words are set as typed.
- An act with no name has one line until it's saved, and that line counts against the fit. While the
  caret is in an empty act it says "type a name", or "name" if there's less room, or else nothing.
- A short name is set in wider letters, but no wider than those of an act billed above it, unless
  its height comes in nothing narrower.
- A line breaks after a space, or after a hyphen with three letters, digits or marks on each side.
- When the names don't fit, all are set in the smallest letters, the top border says DOESN'T FIT,
  and the poster runs on past its sheet. A word that's too wide is chopped across lines, and counts
  as not fitting. The status line begins with the warning too, except during a question. Such a
  poster can still be saved, notice and all.
- The alphabet has capitals, digits, common punctuation, Æ, Ç, Ø and seven accents (ÀÁÂÃÄÅŠ). An
  accented letter is squashed so that it and its accent are just as tall as the rest. At 3 to 5
  rows an accent is one pixel tall, so those of Â, Ã and Š look alike. Characters that are never
  seen, such as a soft hyphen, are ignored. Any other is refused, and named in the status line, by
  its number if it wouldn't show.
- An accent or a cedilla that's typed as its own key goes on the letter just before the caret, as if
  the two were pasted together. It's refused at the start of a name, or if the alphabet hasn't the
  letter that they'd make. Then the letter stays, though a paste would leave out both.
- From 5 rows up, in every cut, there's clear space between the loop of @ and its ring.
- The first act is a headliner. A new act is billed like the one before it, except that support
  follows a headliner. A whole name that Enter pushes down keeps its billing. Two names that are
  joined take the first one's billing, unless only the second has any letters. Spaces don't count.
- Each line of a paste is an act, and empty lines are skipped. Among several lines, one with nothing
  that can be kept, apart from spaces, counts as empty, though what's refused in it is still named.
  The first line carries on from what's before the caret, and the last runs into what's after it,
  unless the paste ends in a line break. Then any letters after the caret are pushed down, as by
  Enter.
- If a paste ends in a line break with no text after the caret in its name or line, the break leaves
  no empty act or line, and is kept for the next paste. That starts a new act, billed as by Enter,
  or a new line of small print. The break outlasts Tab, Shift-Tab, a resize and a paste that has
  nothing to add but spaces. Any other key forgets it.
- Saving removes acts with no name, from the screen too. The caret, the colors and the H, E and S in
  the border aren't saved.
- A saved poster can't be opened again for editing. Saving asks first if the file holds anything but
  what this run last wrote.
- Changing a name, a billing, the order, the small print, the paper, the ink or the border is
  unsaved work. On the window's paper so is a sheet of another size than the saved one, and "Saved
  as" doesn't show until it's back at that size. On the other papers, resizing is never unsaved
  work.
- If the file is missing, can't be read, isn't a regular file, or holds anything but what this run
  last wrote, any names or small print are unsaved work. The file is only looked at for this when
  quitting, and only a save changes it.
- Outside a question, Ctrl-Y and Ctrl-N do nothing, like any other key that has no use. They still
  count as a key, so they clear a message.
- Ctrl-C or a signal quits without saving. If there's unsaved work, it prints the head, the names
  and the foot, in that order, so that they can be pasted back.
- On the window's paper, the poster follows the window's size, down to 16 columns by 5 rows. A
  poster that's larger than the window scrolls with the caret.

### The border
- The editor starts with the border on, and only Ctrl-E changes that. It works from the names and
  the small print, leaves the caret where it is, and does nothing during a question.
- With the border off, its place is spaces, on the screen and in the file, in either ink. So is that
  of the dotted sides past the end of the sheet. Nothing grows into that room, not even "type a
  name". The H, E and S stay where they were on the screen, and so does DOESN'T FIT, which is saved.
- The hint "^E border" ends the status line. It's left out during a message or a question, and
  whenever a warning or a narrow window leaves no room for all of it.

### Small print
- The head starts directly under the top border, and the foot ends directly above the bottom one,
  even on a poster that runs on past its sheet. One blank row parts each from the names, which are
  set as on a sheet that's shorter by those rows.
- Each row is centered, with any odd column on the right, and holds the sheet's width less four. A
  longer line breaks at spaces only, with as many words on each row as fit. Spaces around a line or
  at a break take no room, and the others stay as typed.
- A word that's longer than a row starts a new one, is chopped across rows, and counts as too wide.
  The next word may follow its last piece. It doesn't make the names smaller, except by its rows.
- Up and Down go a row at a time, to the nearest column, and pass between the names and any small
  print that's showing. No other editing key crosses over. Home and End go to the ends of the whole
  line, Page Up and Page Down move it within its head or foot, and Tab does nothing.
- The caret shows the character after it in reverse, and is a bar past the end of a row. The status
  line says "small print" in place of the billings.
- Each line of a paste is a line, and joins what's around the caret as a pasted name does. Lines
  that are blank, or have nothing that can be kept, are skipped.
- An accent that makes no single character with the letter before it is left out and named, and the
  letter stays, whether they're typed or pasted. So is an accent at the very start of a paste. Tabs
  and non-breaking spaces are spaces, and characters that are never seen are ignored.
- A pasted emoji that's joined from several by U+200D is named by its parts, without the joiners.
  Letters with a joiner between them stay.
- An empty line, or one of only spaces, keeps its row until it's saved. An empty one says "small
  print" while the caret is in it, if there's room beside the caret. A head or foot with no text is
  emptied when the caret leaves it, and takes no room. If saving removes the caret's whole head or
  foot, the caret returns to the names.
- Small print can be saved with no names. One empty act then stays, and its place is blank.
