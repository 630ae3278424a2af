# Giant Letter Gig Poster

Type band names straight onto a poster, in giant letters that nestle together. Mark each act as a
headliner, an equal or support, and it chooses sizes and line breaks to fill the sheet. The date,
the place and the price go in small print. The poster saves as plain text, to print or paste in a
fixed-width font.

    stet build
    tmp/main gig.txt    # with no file, it saves to poster.txt

In an 80 by 24 terminal, type `Lava Lamps`, Enter, `The Kettles` and Ctrl-S, and gig.txt has:

```
╔══════════════════════════════════════════════════════════════════════════════╗
║    ▄▄       ▄▄   ▄▄  ▄▄   ▄▄       ▄▄       ▄▄   ▄▄      ▄▄ ▄▄▄▄▄   ▄▄▄▄     ║
║    ██      ▄██▄  ██  ██  ▄██▄      ██      ▄██▄  ██▄    ▄██ ██▀▀██ ██▀▀██    ║
║    ██     ▄████▄ ██  ██ ▄████▄     ██     ▄████▄ ███    ███ ██  ██ ██  ▀▀    ║
║    ██     ██  ██ ██  ██ ██  ██     ██     ██  ██ ████  ████ ██  ██ ██        ║
║    ██     ██  ██ ██  ██ ██  ██     ██     ██  ██ ████▄▄████ ██  ██ ██        ║
║    ██     ██  ██ ██  ██ ██  ██     ██     ██  ██ ██ ████ ██ █████▀ ▀████▄    ║
║    ██     ██▄▄██ ██▄▄██ ██▄▄██     ██     ██▄▄██ ██ ▀██▀ ██ ██         ██    ║
║    ██     ██▀▀██  ████  ██▀▀██     ██     ██▀▀██ ██  ▀▀  ██ ██         ██    ║
║    ██     ██  ██  ████  ██  ██     ██     ██  ██ ██      ██ ██         ██    ║
║    ██     ██  ██  ▀██▀  ██  ██     ██     ██  ██ ██      ██ ██     ██  ██    ║
║    ██████ ██  ██   ██   ██  ██     ██████ ██  ██ ██      ██ ██     ▀████▀    ║
║                                                                              ║
║  ▄▄▄▄▄▄ ▄▄  ▄▄ ▄▄▄▄▄▄     ▄▄   ▄▄ ▄▄▄▄▄▄ ▄▄▄▄▄▄ ▄▄▄▄▄▄ ▄▄     ▄▄▄▄▄▄  ▄▄▄▄   ║
║  ▀▀██▀▀ ██  ██ ██▀▀▀▀     ██   ██ ██▀▀▀▀ ▀▀██▀▀ ▀▀██▀▀ ██     ██▀▀▀▀ ██▀▀██  ║
║    ██   ██  ██ ██         ██ ▄██▀ ██       ██     ██   ██     ██     ██  ▀▀  ║
║    ██   ██▄▄██ ██▄▄▄      ██▄██   ██▄▄▄    ██     ██   ██     ██▄▄▄  ██▄▄▄   ║
║    ██   ██▀▀██ ██▀▀▀      ██▀██   ██▀▀▀    ██     ██   ██     ██▀▀▀   ▀▀▀██  ║
║    ██   ██  ██ ██         ██ ▀██  ██       ██     ██   ██     ██         ██  ║
║    ██   ██  ██ ██         ██  ▀██ ██       ██     ██   ██     ██     ██  ██  ║
║    ██   ██  ██ ██████     ██   ██ ██████   ██     ██   ██████ ██████ ▀████▀  ║
╚══════════════════════════════════════════════════════════════════════════════╝
```

| Key | What it does |
|-|-|
| Enter | Starts a new act |
| Tab, Shift-Tab | Changes the act's billing: headliner, equal or support |
| Arrows, Home, End, Backspace, Delete | Move the caret and edit, as in any editor |
| Page Up, Page Down | Moves the act up or down the poster |
| Ctrl-F | Goes to the small print: the foot, then the head, and then back to the names |
| Ctrl-P | Changes the paper: the window, a page (80×60), landscape (110×42) or a note (60×24) |
| Ctrl-T | Changes the ink: block characters or plain ASCII |
| Ctrl-E | Takes the border off, or puts it back |
| Ctrl-S | Saves |
| Esc, Ctrl-Q | Quits, and offers to save first |
| Ctrl-Y, Ctrl-N | Answers a question with yes or no. Esc goes back, and typing does nothing |

Each line of a paste is an act, or a line of small print. If a paste ends in a line break, the next
paste starts a new one, as long as you've pressed nothing but Tab or Shift-Tab between them.

Quitting looks at the file, and offers to save if it has been changed or deleted since you saved.
Ctrl-C can't ask, so it prints any names and small print that would be lost.

With the border off, its place is blank, so the poster keeps its size and nothing moves. A poster
that doesn't fit still says DOESN'T FIT in its top row.

In the smallest letters, which are 3 rows tall, an accented E, S or Z is drawn as the plain letter,
since it couldn't be read otherwise. The name keeps its accent, which shows from 4 rows up. Other
letters keep their accents at every size.

## Small print
Small print is lines of ordinary text, in a head above the names and a foot below them. Ctrl-F takes
the caret there, and so do Up and Down once it's showing. Enter starts a new line, Page Up and Page
Down move one, and Tab does nothing. Each line is centered, and a long one breaks at its spaces. The
names are sized to fill the rows that are left.

It's kept as typed, in either ink, but **only characters that are one column wide** can be used.
Lower case, £, €, Ł and curly quotes all are. Wide ones such as 東 and 🎸 are left out, and the status
line names them. So is an accent that Unicode can't join to its letter as one character, and an
emoji that's joined from several, such as the rainbow flag. A lone narrow symbol such as ❤ stays.

A joined emoji is only left out whole when it's pasted. If it arrives as separate keys, as it may
from a terminal that doesn't mark pastes, it can come apart and leave its narrow parts.

## What's proved
These hold for any acts and small print, on any sheet, in either ink, with the border on or off.

**The layout**
- Acts with the same billing get lines of the same height. No act is taller than a headliner, or
  shorter than support. That the letters fill their lines is only tested.
- Each act's lines hold every letter of its name, in order and in one face, even when the names
  don't fit.
- Each letter slides as close to those before it as the gap between their outlines allows, and by no
  more than half of the narrower letter.
- No two letters overlap or touch anywhere on the poster, and no stroke is on the border or in the
  column beside it, even when the names don't fit.
- If the names can be made to fit in the smallest letters, by any breaks at spaces and hyphens, in
  the rows that the small print leaves, then they fit. If they don't, they're all in the smallest
  letters.
- If the smallest letters fit, the search for letter heights finds the best-scoring ones that fit in
  their narrowest letters. That the poster then uses those heights, and that the score favors good
  sizes, such as a headliner that's taller than its support, are only tested.
- Spaces before and after a name make no difference to the poster that's shown or saved, and so none
  to whether it fits. The spaces between its words are all kept.
- Small print counts as too wide exactly when one of its words is longer than a row. That each line
  starts a new row, and that a row has as many whole words as fit, with the spaces between them, are
  only tested.
- The layout that's kept between keys is never out of date.

**The printed poster**
- Inside the border, each character shows just the strokes or the small print that the layout has
  there.
- Every character of the small print, other than a space, is printed in order, whether or not it
  fits. The head is just under the top border and the foot just above the bottom one, and each row
  is centered. It's never on the border or on a row that has any strokes, and a row with no strokes
  parts it from the names.
- The top row has the warning exactly when a word is too wide or a line is past the end of the
  sheet. Otherwise no word of a name is chopped, and the poster is the size of its sheet.
- Taking the border off changes neither the poster's size nor anything inside the border. The first
  and last columns and the bottom row are then spaces, and so is the top row if the poster fits.
  If it doesn't fit, the top row still has the warning. That the rest of that row is blank is only
  tested.

**Editing**
- In a name, typing and pasting add their letters at the caret, and keep every other letter. Which
  letters the characters become, how a paste is split into acts, and when a second paste starts a
  new one, are only tested.
- An accent that's typed into a name as its own key changes nothing but the letter before the caret.
  That it makes the same letter as a paste would is only tested.
- Splitting a name loses no letter. Backspace and Delete remove one letter, or join two names and
  lose none. None of these edits, nor changing an act's billing, changes any other act.
- A whole name keeps its billing when Enter pushes it down, or it's joined to a line with no
  letters. The billing of a name that a paste adds or pushes down is only tested.
- Moving the caret, changing the paper, the ink or the border, answering a question and saving keep
  every named act, with its billing and in its order. Moving an act only reorders the acts.
- All of those keep every line of small print that has any text, too. A key that edits the names,
  the head or the foot changes no text in the other two.
- Ctrl-E switches the border, except during a question, and no other key does. Apart from
  forgetting a message and a paste's final line break, it changes nothing else in the editor, so the
  caret stays where it is.

**Saving**
- During a question, no paste, and no key that could edit a name or the small print, changes
  anything, saves or quits. Only Ctrl-Y is a yes to replacing the file, and only Ctrl-N a no to
  saving. That Esc goes back is only tested.
- Nothing but a save changes a file, and it's only recorded as done if the write succeeded. What the
  status line says about it is only tested.
- What's written is every row of the printed poster, for the current acts, small print, sheet, ink
  and border.
- No key but Ctrl-C quits unless the poster is empty, or the file has just been read and held just
  what a save would write now, or you've just saved it or said no to saving. That the editor knows
  the window's size, and does quit when it may, are only tested.
- A file is only replaced if it holds just what this run last wrote, or you've just said yes to
  replacing it. This relies on the standard library's `io.update`, which can miss a change that
  another program makes in the instant before the new file takes its place.

## What's only tested
- The shapes of the letters, and that capitals, digits and accented letters fill the height of their
  line. Every face is tried.
- The billing rules on the letters of a finished poster. A proofreader that knows only the alphabet
  reads generated posters from their text, and measures each letter.
- That the sizes are good ones, and the lines even. That taller letters are found in the rare case
  that they fit and the smallest don't.
- The rest of the border, the wording of the warning, and that the screen shows it.
- Which key makes which edit, and the billing that Tab or Enter gives. These are compared with a
  plain editor.
- That characters which are left out of a paste change no act or billing.
- Typing, pasting and editing within the small print, and which characters it keeps.
- That the names are set just as on a sheet that's shorter by the small print's rows. Generated
  posters are compared with ones that are put together by hand.
- What Ctrl-C or a signal prints, and when.
- That the editor starts with the border on, and that a resize doesn't put it back.
- The caret and the screen. So "the saved poster is the one on the screen" is proved as far as the
  characters that both are made from, and tested from there: the file is compared with the screen,
  cell by cell, for generated bills, small print and windows, on every paper, in each ink, and with
  the border on and off.
- That a failing disk or a power cut leaves one whole poster, and that the question about unsaved
  work is shown.

## What's checked at run time
Indexes and arithmetic are, and so are two rules about the letters' shapes. One in the smallest size
is at most five columns wide, which the proof about the border relies on. None has ink in the top
half row of its line, which the proof that letters don't touch relies on. The tests try every letter
in every face. The proofs are about calls that return, and don't show that these checks pass. If one
fails while a key is being handled, that key is undone and the editor carries on.
