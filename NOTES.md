# Notes

## Rules that must always hold
1. Acts with the same billing have the same letter height, and no act is taller than one that's
   billed above it. So support is never taller than a headliner.
2. Letters never overwrite or touch one another's strokes.
3. Every letter of every name and every character of the small print is on the poster, in order,
   whether or not they fit. Small print is never on a row of giant letters or on the border.
4. A poster either stays inside its sheet or says that it doesn't fit, and it only says so when the
   smallest letters don't fit either. Small print counts against the fit.
5. Spaces before or after a name never change the saved poster, or whether it fits.
6. Taking the border off never moves or changes a letter or any small print.
7. The saved poster is the one on the screen, and it never replaces a file without asking, unless
   that holds just what this run last wrote.
8. Esc and Ctrl-Q never quit without asking while there are names or small print, and the file
   doesn't hold just what a save would write.
9. Nothing that can be typed or pasted as a name or as small print ever answers a question.
10. Characters that are left out of a paste never change which acts there are, or their billings.

## Other rules

### Names
- Letters are 3 to 24 rows tall. Each billing is taller than the next when there's room, and by a
  third if possible. Two billings share a height only when nothing else fits.
- A short name is set in wider letters, but no wider than those of an act billed above it, unless
  its height comes in nothing narrower.
- Each act starts on a line of its own, in the order typed, whatever its billing. A line breaks
  after a space, or after a hyphen with three letters, digits or marks on each side.
- A new act is billed like the one before it, except that support follows a headliner. Two names
  that are joined take the first one's billing, unless only the second has any letters. Spaces don't
  count as letters.
- Spaces before and after a name stay in it for editing. The caret stands just before the first
  letter while it's among those before, and moves on over those after.

### Small print
- One blank row parts the head or the foot from the names. A row holds the sheet's width less four,
  and any odd column is on its right. Spaces around a line or at a break take no room, and the
  others stay as typed.
- A word that's longer than a row starts a new one, and the next word may follow its last piece. It
  doesn't make the names smaller, except by its rows.
- Up and Down go a row at a time, to the nearest column. No other editing key crosses between the
  names, the head and the foot. Home and End go to the ends of the whole line.
- The caret shows the character after it in reverse, and is a bar past the end of a row. The status
  line says "small print" in place of the billings.

### Characters
- The alphabet has capitals, digits, common punctuation, Æ, Ç, Ø and seven accents (ÀÁÂÃÄÅŠ). An
  accented letter is squashed so that it and its accent are just as tall as the rest. At 3 to 5
  rows an accent is one pixel tall, so those of Â, Ã and Š look alike.
- From 5 rows up, in every cut, there's clear space between the loop of @ and its ring.
- Pasted tabs and non-breaking spaces are spaces. Characters that are never seen, such as a soft
  hyphen or a joiner between letters, are ignored.
- A character that's left out is named by its number if it wouldn't show. An emoji that's joined
  from several is named by its parts, without the joiners.
- An accent or a cedilla that's typed as its own key goes on the letter just before the caret. If
  there's none, or the two make nothing that can be kept, it's left out and the letter stays. A
  pasted one does the same, except that it can't go on a letter from before the paste, and that in a
  name it takes its letter with it when it's left out.

### Pastes
- A paste's first line carries on from what's before the caret, and its last runs into what's after
  it. Among several lines, one that has nothing but spaces to keep counts as empty, though what's
  left out of it is still named. Empty lines are skipped.
- If a paste ends in a line break, any text after the caret is pushed down, as by Enter. So a paste
  of only empty lines just before a name leaves an empty act above it, but just before a line of
  small print it does nothing. With no text after the caret, the break leaves no empty act or line,
  and is kept for the next paste, where it counts as Enter. It outlasts a resize, and a paste that
  has nothing to add but spaces.

### Empty acts and lines
- An act or a line of small print that has nothing but spaces keeps its place, and counts against
  the fit, until saving removes it, from the screen too. With no names, one empty act stays.
- With the caret in it, an empty act says "type a name", or "name" if there's less room, and an
  empty line says "small print". With no room inside the border or its place, they say nothing.
- A head or a foot with no text is emptied when the caret leaves it, and takes no room. If saving
  removes the caret's whole head or foot, the caret returns to the names.

### The sheet and the screen
- On the window's paper, the poster follows the window's size, down to 16 columns by 5 rows. A
  poster that's larger than the window scrolls with the caret.
- A word that's too wide, in a name or in small print, is chopped across lines and counts as not
  fitting. While a poster doesn't fit, the status line begins with the warning, except during a
  question.
- Past the end of its sheet a poster's sides are dotted, or blank if the border is off.
- The hint "^E border" ends the status line. It's left out during a message or a question, and
  whenever a warning or a narrow window leaves no room for all of it.

### Unsaved work
- Any names or small print are unsaved work if a name, a billing, the order, the small print, the
  paper, the ink or the border differs from the last save, or on the window's paper, the sheet's
  size. "Saved as" only shows while none does. They're also unsaved work if the file is missing,
  can't be read, isn't a regular file, or holds anything but what this run last wrote. It's only
  looked at for this when quitting.
