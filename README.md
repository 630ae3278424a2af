# Giant Letter Gig Poster

This is a terminal program for making the poster of a small concert. You type the bands' names
straight onto it, in giant letters that nestle together. You mark each act as a headliner, an equal
or support, and it chooses the sizes and the line breaks that fill the sheet. The date, the place
and the price go in small print. The poster saves as plain text, which you can print or paste in a
fixed-width font.

## Making a poster
Build the program, and start it with the name of the file to save to. If you name none, it saves to
poster.txt.

    stet build
    tmp/main gig.txt

In an 80 by 24 terminal, type `Lava Lamps`, press Enter, type `The Kettles`, and press Ctrl-S to
save. Press Esc to quit, and gig.txt has this poster:

```
╔══════════════════════════════════════════════════════════════════════════════╗
║    ▄▄       ▄▄   ▄▄  ▄▄   ▄▄       ▄▄       ▄▄   ▄▄      ▄▄ ▄▄▄▄▄   ▄▄▄▄     ║
║    ██      ▄██▄  ██  ██  ▄██▄      ██      ▄██▄  ██▄    ▄██ ██▀▀██ ██▀▀██    ║
║    ██     ▄████▄ ██  ██ ▄████▄     ██     ▄████▄ ███    ███ ██  ██ ██  ▀▀    ║
║    ██     ██  ██ ██  ██ ██  ██     ██     ██  ██ ████  ████ ██  ██ ██        ║
║    ██     ██  ██ ██  ██ ██  ██     ██     ██  ██ ████▄▄████ ██  ██ ██        ║
║    ██     ██  ██ ██  ██ ██  ██     ██     ██  ██ ██ ████ ██ █████▀ ▀████▄    ║
║    ██     ██▄▄██ ██▄▄██ ██▄▄██     ██     ██▄▄██ ██ ▀██▀ ██ ██         ██    ║
║    ██     ██▀▀██  ████  ██▀▀██     ██     ██▀▀██ ██  ▀▀  ██ ██         ██    ║
║    ██     ██  ██  ████  ██  ██     ██     ██  ██ ██      ██ ██         ██    ║
║    ██     ██  ██  ▀██▀  ██  ██     ██     ██  ██ ██      ██ ██     ██  ██    ║
║    ██████ ██  ██   ██   ██  ██     ██████ ██  ██ ██      ██ ██     ▀████▀    ║
║                                                                              ║
║  ▄▄▄▄▄▄ ▄▄  ▄▄ ▄▄▄▄▄▄     ▄▄   ▄▄ ▄▄▄▄▄▄ ▄▄▄▄▄▄ ▄▄▄▄▄▄ ▄▄     ▄▄▄▄▄▄  ▄▄▄▄   ║
║  ▀▀██▀▀ ██  ██ ██▀▀▀▀     ██   ██ ██▀▀▀▀ ▀▀██▀▀ ▀▀██▀▀ ██     ██▀▀▀▀ ██▀▀██  ║
║    ██   ██  ██ ██         ██ ▄██▀ ██       ██     ██   ██     ██     ██  ▀▀  ║
║    ██   ██▄▄██ ██▄▄▄      ██▄██   ██▄▄▄    ██     ██   ██     ██▄▄▄  ██▄▄▄   ║
║    ██   ██▀▀██ ██▀▀▀      ██▀██   ██▀▀▀    ██     ██   ██     ██▀▀▀   ▀▀▀██  ║
║    ██   ██  ██ ██         ██ ▀██  ██       ██     ██   ██     ██         ██  ║
║    ██   ██  ██ ██         ██  ▀██ ██       ██     ██   ██     ██     ██  ██  ║
║    ██   ██  ██ ██████     ██   ██ ██████   ██     ██   ██████ ██████ ▀████▀  ║
╚══════════════════════════════════════════════════════════════════════════════╝
```

These are all of the keys.

| Key | What it does |
|-|-|
| Enter | Starts a new act |
| Tab, Shift-Tab | Changes the act's billing: headliner, equal or support |
| Arrows, Home, End, Backspace, Delete | Move the caret and edit, as in any editor |
| Page Up, Page Down | Moves the act up or down the poster |
| Ctrl-F | Goes to the small print: the foot, then the head, and then back to the names |
| Ctrl-P | Changes the paper: the window, a page (80×60), landscape (110×42) or a note (60×24) |
| Ctrl-T | Changes the ink: block characters or plain ASCII |
| Ctrl-E | Takes the border off, or puts it back |
| Ctrl-S | Saves |
| Esc, Ctrl-Q | Quits, and offers to save first |
| Ctrl-Y, Ctrl-N | Answers a question with yes or no. Esc goes back, and typing does nothing |

### Names
An act's billing decides how tall it is. A headliner is the tallest, an equal comes next, and
support is the shortest. The first act starts as a headliner. The screen shows each act's billing by
its color, and by an H, an E or an S in the left border.

You can paste a whole bill, and each line becomes an act. If a paste ends in a line break, the next
paste starts a new act, as long as you've pressed nothing but Tab or Shift-Tab between them. A
character that the alphabet lacks is left out, and the status line names it until the next key.

If the names can't fit, none is dropped. They're all set in the smallest letters, the poster runs on
past its sheet, and its top row says DOESN'T FIT. You can still save it, with that warning.

In the smallest letters, which are 3 rows tall, an accented E, S or Z is drawn as the plain letter,
since it couldn't be read otherwise. The name keeps its accent, which shows from 4 rows up. Other
letters keep their accents at every size.

### Small print
Small print is lines of ordinary text, in a head above the names and a foot below them. Ctrl-F takes
the caret to the end of each, and Up and Down go there too once it's showing. Enter and pastes make
lines as they make acts, Page Up and Page Down move a line within its head or foot, and Tab does
nothing. Each line is centered, and a long one breaks at its spaces. The names are sized to fill the
rows that are left.

It's kept as typed, in either ink, but **only characters that are one column wide** can be used.
Lower case, £, €, Ł and curly quotes all are. Wide ones such as 東 and 🎸 are left out, and the status
line names them. So is an accent that Unicode can't join to its letter as one character, and an
emoji that's joined from several, such as the rainbow flag. A lone narrow symbol such as ❤ stays.

### The border
The editor starts with the border on. With it off, its place is blank, so the poster keeps its size
and nothing moves. A poster that doesn't fit still says DOESN'T FIT in its top row.

## Saving and quitting
Ctrl-S saves the poster that's on the screen, without the caret, the colors or the billings'
initials. It needs a name or some small print, but not both. If the file already holds anything but
what you last saved in this run, it asks before replacing it.

Esc and Ctrl-Q offer to save if there's unsaved work. They look at the file too, in case it has been
changed or deleted since you saved. Ctrl-C or a signal quits without asking or saving. It prints any
text that would be lost, so that you can paste it back: the head, then the names, and then the foot.

## Limits
- A saved poster can't be opened again for editing, and closing the terminal loses unsaved work.
- What Ctrl-C prints has no billings, and doesn't mark the head or the foot.
- The giant alphabet lacks some letters, such as Ł.
- The message about a refused character lasts for one key, so you'll miss it if several keys arrive
  at once. It says "not in the alphabet" for small print too.
- A thin space or an em space is left out, which joins two words.
- Ů looks like Ú in the narrowest letters of 4 and 5 rows.
- With no names, an empty act still takes room from the small print.
- A joined emoji is only left out whole when it's pasted. If it arrives as separate keys, as it may
  from a terminal that doesn't mark pastes, it can come apart and leave its narrow parts.

NOTES.md has the finer rules, and AGENTS.md is a guide to the code.

## What's proved
`stet prove` proves these for any acts and small print, on any sheet, in either ink, and with the
border on or off.

**The layout**
- Acts with the same billing get lines of the same height. No act's lines are taller than a
  headliner's, or shorter than support's.
- Each act's lines hold every letter of its name, in order and in one face, even when the names
  don't fit.
- Each letter slides as close to those before it as the gap between their outlines allows, and by no
  more than half of the narrower letter.
- No two letters overlap or touch anywhere on the poster, and no stroke is on the border or in the
  column beside it, even when the names don't fit.
- If the names can be made to fit in the smallest letters, by any breaks at spaces and hyphens, in
  the rows that the small print leaves, then they fit. If they don't, they're all in the smallest
  letters.
- If the smallest letters fit, the search for letter heights finds the best-scoring ones that fit in
  their narrowest letters.
- Spaces before and after a name make no difference to the poster that's shown or saved, and so none
  to whether it fits. The spaces between its words are all kept.
- Small print counts as too wide exactly when one of its words is longer than a row.
- The layout that's kept between keys is never out of date.

**The printed poster**
- Inside the border, each character shows just the strokes or the small print that the layout has
  there.
- Every character of the small print, other than a space, is printed in order, whether or not it
  fits. The head is just under the top border and the foot just above the bottom one, and each row
  is centered. It's never on the border or on a row that has any strokes, and a row with no strokes
  parts it from the names.
- The top row has the warning exactly when a word is too wide or a line is past the end of the
  sheet. Otherwise no word of a name is chopped, and the poster is the size of its sheet.
- Taking the border off changes neither the poster's size nor anything inside the border. The first
  and last columns and the bottom row are then spaces, and so is the top row if the poster fits.
  If it doesn't fit, the top row still has the warning.

**Editing**
- Once typed or pasted text has been turned into letters, they all go into the names at the caret,
  in order, and every other letter is kept.
- Putting an accent on a letter of a name changes nothing but the letter before the caret.
- Splitting a name loses no letter. Backspace and Delete remove one letter, or join two names and
  lose none. None of these edits, nor changing an act's billing, changes any other act.
- A whole name keeps its billing when Enter pushes it down, or it's joined to a line with no
  letters.
- Moving the caret, changing the paper, the ink or the border, answering a question and saving keep
  every named act, with its billing and in its order. Moving an act only reorders the acts.
- All of those keep every line of small print that has any text, too. A key that edits the names,
  the head or the foot changes no text in the other two.
- Ctrl-E switches the border, except during a question, and no other key does. Apart from
  forgetting a message and a paste's final line break, it changes nothing else in the editor, so the
  caret stays where it is.

**Saving**
- During a question, no paste, and no key that could edit a name or the small print, changes
  anything, saves or quits. Only Ctrl-Y is a yes to replacing the file, and only Ctrl-N a no to
  saving.
- Nothing but a save changes a file, and it's only recorded as done if the write succeeded.
- What's written is every row of the printed poster, for the current acts, small print, sheet, ink
  and border.
- No key but Ctrl-C quits unless the poster is empty, or the file has just been read and held just
  what a save would write now, or you've just saved it or said no to saving.
- A file is only replaced if it holds just what this run last wrote, or you've just said yes to
  replacing it. This relies on the standard library's `io.update`, which can miss a change that
  another program makes in the instant before the new file takes its place.

## What's only tested
`stet test --scripts` tries these on chosen and generated examples, but nothing proves them.

**The letters and the layout**
- The letters have the right shapes, and capitals, digits and accented letters fill the height of
  their line. Every face is tried.
- The letters of a finished poster follow the billing rules. A proofreader that knows only the
  alphabet reads generated posters from their text, and measures each letter.
- The poster uses the heights that the search found, and the score favors good sizes, such as a
  headliner that's taller than its support. A name's lines are even. Taller letters are found in the
  rare case that they fit and the smallest don't.
- Each line of small print starts a new row, and a row has as many whole words as fit, with the
  spaces between them.
- The names are set just as on a sheet that's shorter by the small print's rows. Generated posters
  are compared with ones that are put together by hand.
- The border is whole, and the warning has the right words. With the border off, the rest of the
  warning's row is blank.

**Editing**
- Each key makes the edit that it should, and Tab and Enter give the right billing. These are
  compared with a plain editor.
- Characters become the right letters, and an accent makes the same letter typed as pasted.
- A paste is split into the right acts, the names that it adds or pushes down get the right
  billings, and a second paste starts a new act when it should. Characters that are left out of a
  paste change no act or billing.
- Typing, pasting and editing work within the small print, and it keeps the characters that it
  should.
- The editor starts with the border on, and a resize doesn't put it back.

**The screen, saving and quitting**
- The screen shows the poster, the caret, the warning, the questions and whether a save worked. So
  "the saved poster is the one on the screen" is proved as far as the characters that both are made
  from, and tested from there. The file is compared with the screen, cell by cell, for generated
  bills, small print and windows, on every paper, in each ink, and with the border on and off.
- The editor knows the window's size, it does quit when it may, and Esc goes back from a question.
- Ctrl-C or a signal prints the text just when it would be lost.
- A failing disk or a power cut leaves one whole poster in the file.

## What's checked at run time
Indexes and arithmetic are checked as the program runs, and so are two rules about the letters'
shapes. A letter in the smallest size is at most five columns wide, which the proof about the border
relies on. No letter has ink in the top half row of its line, which the proof that letters don't
touch relies on. The tests try every letter in every face. The proofs are about calls that return,
and don't show that these checks pass. If one fails while a key is being handled, that key is undone
and the editor carries on.
