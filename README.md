# Giant Letter Gig Poster

Type band names straight onto a poster, in giant letters that nestle together. Mark each act as a
headliner, an equal or support, and it chooses sizes and line breaks to fill the sheet. The poster
saves as plain text, to print or paste in a fixed-width font.

    stet build
    tmp/main gig.txt    # with no file, it saves to poster.txt

In an 80 by 24 terminal, type `Lava Lamps`, Enter, `The Kettles` and Ctrl-S, and gig.txt has:

```
╔══════════════════════════════════════════════════════════════════════════════╗
║    ▄▄       ▄▄   ▄▄  ▄▄   ▄▄       ▄▄       ▄▄   ▄▄      ▄▄ ▄▄▄▄▄   ▄▄▄▄     ║
║    ██      ▄██▄  ██  ██  ▄██▄      ██      ▄██▄  ██▄    ▄██ ██▀▀██ ██▀▀██    ║
║    ██     ▄████▄ ██  ██ ▄████▄     ██     ▄████▄ ███    ███ ██  ██ ██  ▀▀    ║
║    ██     ██  ██ ██  ██ ██  ██     ██     ██  ██ ████  ████ ██  ██ ██        ║
║    ██     ██  ██ ██  ██ ██  ██     ██     ██  ██ ████▄▄████ ██  ██ ██        ║
║    ██     ██  ██ ██  ██ ██  ██     ██     ██  ██ ██ ████ ██ █████▀ ▀████▄    ║
║    ██     ██▄▄██ ██▄▄██ ██▄▄██     ██     ██▄▄██ ██ ▀██▀ ██ ██         ██    ║
║    ██     ██▀▀██  ████  ██▀▀██     ██     ██▀▀██ ██  ▀▀  ██ ██         ██    ║
║    ██     ██  ██  ████  ██  ██     ██     ██  ██ ██      ██ ██         ██    ║
║    ██     ██  ██  ▀██▀  ██  ██     ██     ██  ██ ██      ██ ██     ██  ██    ║
║    ██████ ██  ██   ██   ██  ██     ██████ ██  ██ ██      ██ ██     ▀████▀    ║
║                                                                              ║
║  ▄▄▄▄▄▄ ▄▄  ▄▄ ▄▄▄▄▄▄     ▄▄   ▄▄ ▄▄▄▄▄▄ ▄▄▄▄▄▄ ▄▄▄▄▄▄ ▄▄     ▄▄▄▄▄▄  ▄▄▄▄   ║
║  ▀▀██▀▀ ██  ██ ██▀▀▀▀     ██   ██ ██▀▀▀▀ ▀▀██▀▀ ▀▀██▀▀ ██     ██▀▀▀▀ ██▀▀██  ║
║    ██   ██  ██ ██         ██ ▄██▀ ██       ██     ██   ██     ██     ██  ▀▀  ║
║    ██   ██▄▄██ ██▄▄▄      ██▄██   ██▄▄▄    ██     ██   ██     ██▄▄▄  ██▄▄▄   ║
║    ██   ██▀▀██ ██▀▀▀      ██▀██   ██▀▀▀    ██     ██   ██     ██▀▀▀   ▀▀▀██  ║
║    ██   ██  ██ ██         ██ ▀██  ██       ██     ██   ██     ██         ██  ║
║    ██   ██  ██ ██         ██  ▀██ ██       ██     ██   ██     ██     ██  ██  ║
║    ██   ██  ██ ██████     ██   ██ ██████   ██     ██   ██████ ██████ ▀████▀  ║
╚══════════════════════════════════════════════════════════════════════════════╝
```

| Key | What it does |
|-|-|
| Enter | Starts a new act |
| Tab, Shift-Tab | Changes the act's billing: headliner, equal or support |
| Arrows, Home, End, Backspace, Delete | Move the caret and edit, as in any editor |
| Page Up, Page Down | Moves the act up or down the poster |
| Ctrl-P | Changes the paper: the window, a page (80×60), landscape (110×42) or a note (60×24) |
| Ctrl-T | Changes the ink: block characters or plain ASCII |
| Ctrl-S | Saves |
| Esc, Ctrl-Q | Quits, and offers to save first |

## What's proved
These hold for the layout of any acts on any sheet.

- Acts with the same billing get lines of the same height. No act is taller than a headliner, or
  shorter than support.
- No two letters on a line share a pixel, or even touch. No two lines share a row.
- Each act's lines hold every letter of its name, in order, even when the names don't fit.
- The layout is reported to fit exactly when no word is chopped and every line is inside the border.
- The layout that's kept between keys is never out of date.

## What's only tested
- The shapes of the letters, and that capitals fill the height of their line.
- That the sizes and line breaks are good ones, and that names which fit in the smallest letters are
  never said not to fit.
- Turning the layout into text: painting all of each letter, the border, and the words DOESN'T FIT.
- Editing, the caret and the screen.
- Saving: that the file matches the screen, and that another file isn't replaced without asking.

Indexes and arithmetic are checked at run time. If a check fails while a key is being handled, that
key is undone and the editor carries on.
