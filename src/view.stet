// What the screen shows: the poster, a status line and a line of help.
import extra/term_ui as ui
import extra/tui { Color, Frame, Style }
import ./app { App, Question }
import ./bill { Billing }
import ./caret { Bar }
import ./keys
import ./poster { Poster }
import ./printout
import ./saving

const rows_below_poster = 2

const help = [
  ("Enter", "new act"),
  ("Tab", "billing"),
  ("PgUp/Dn", "move"),
  ("^F", "text"),
  ("^P", "paper"),
  ("^T", "ink"),
  ("^S", "save"),
  ("Esc", "quit"),
]

// The line of help is full, so this ends the status line.
const border_help = ("^E", "border")

const answers = [("^Y", "yes"), ("^N", "no"), ("Esc", "back")]

// The column and row of the window at which the poster's top left corner is.
data Corner { left: Int, top: Int }

table color_of(billing: Billing) -> Color {
  :headliner => :red
  :equal     => :magenta
  :support   => :cyan
}

// This runs again after every key, so outside a handler it changes nothing but the window's size
// and the layout cache.
pub fn show(edit app: App, path: Path) {
  ui.with_size((columns, rows) => {
    app.window = (columns, max(rows - rows_below_poster, 0))
    ui.intercept_keys(event => keys.handle(edit app, event, path))
    poster = app.poster()
    ui.canvas((edit frame) => draw(edit frame, app, poster, path))
  })
}

fn draw(edit frame: Frame, app: App, poster: Poster, path: Path) {
  var pane = Frame.new(app.window)
  draw_poster(edit pane, app, poster)
  frame.put_frame(0, 0, pane)
  if app.question is some(question) {
    frame.put(1, pane.rows, wording(question, path), Style { bold: true, reverse: true })
    draw_help(edit frame, pane.rows + 1, answers, gap: " ")
  } else {
    draw_status(edit frame, pane.rows, app, poster, path)
    draw_help(edit frame, pane.rows + 1, help, gap: "")  // These take all of 80 columns.
  }
}

fn wording(question: Question, path: Path) -> Text {
  match question {
    :replace_file(_) => " Replace what's already in {path.display()}? "
    :save_before_quitting => " Save the poster before quitting? "
  }
}

// Where a poster's edge goes, along one direction of the window. One that fits is centered, and one
// that doesn't is scrolled to keep `focus` as near to the middle as it can be.
fn origin(length: Int, window: Int, focus: Int) -> Int {
  if length <= window {
    (window - length) / 2
  } else {
    (window / 2 - focus).clamp(window - length, 0)
  }
}

fn draw_poster(edit pane: Frame, app: App, poster: Poster) {
  grid = printout.cells(poster, app.ink, app.border)
  bar = app.bar(poster)
  corner = Corner {
    left: origin(poster.sheet.columns, pane.columns, bar.column),
    top: origin(grid.size, pane.rows, bar.top + bar.height / 2),
  }

  draw_cells(edit pane, corner, poster, grid)
  draw_caret(edit pane, corner, poster, grid, bar)
  draw_initials(edit pane, corner, poster)
  draw_prompt(edit pane, corner, poster, bar, prompts(app))
}

// Only the rows that are in sight are drawn, since a poster may have very many.
fn draw_cells(edit pane: Frame, corner: Corner, poster: Poster, grid: [List<Char>]) {
  border_style = if poster.misfit() is none {
    Style { dim: true }
  } else {
    Style { color: :red, bold: true }
  }

  for row in max(-corner.top, 0)..min(grid.size, pane.rows - corner.top) {
    cells = grid[row]
    inner_style = text_style(poster, row) else border_style
    for column, cell in cells {
      style = if column == 0 or column == cells.size - 1 { border_style } else { inner_style }
      pane.put(corner.left + column, corner.top + row, "{cell}", style)
    }
  }
}

// The style of the name or the small print that's on this row, if either is.
fn text_style(poster: Poster, row: Size) -> Style? {
  if poster.blocks.first_where(each => each.top <= row < each.bottom()) is some(block) {
    return Style { color: color_of(block.billing) }
  }

  if poster.small_print_on(row) is none { none } else { Style {} }
}

// Where the caret crosses a letter that's tucked in, it lights the stroke up and doesn't hide it.
// On the text of small print, it shows the character in reverse.
fn draw_caret(edit pane: Frame, corner: Corner, poster: Poster, grid: [List<Char>], bar: Bar) {
  for row in bar.top..bar.top + bar.height {
    is_on_text = poster.small_print_on(row) is some(print)
      and bar.column < poster.row_left(print) + print.chars.size
    cell = grid[row][bar.column]
    shown = if cell == ' ' and not is_on_text { '┃' } else { cell }
    style = Style { bold: true, reverse: is_on_text }
    pane.put(corner.left + bar.column, corner.top + row, "{shown}", style)
  }
}

// Each act has its billing's initial in the border, which doesn't depend on seeing colors.
fn draw_initials(edit pane: Frame, corner: Corner, poster: Poster) {
  for block in poster.blocks {
    initial = block.billing.name[..1].upper_ascii()
    style = Style { color: color_of(block.billing), reverse: true }
    pane.put(corner.left, corner.top + block.top + block.paragraph.height / 2, initial, style)
  }
}

// Draws the first of the choices that has room between the caret and the border.
fn draw_prompt(edit pane: Frame, corner: Corner, poster: Poster, bar: Bar, choices: [Text]) {
  column = corner.left + bar.column + 2
  room = min(corner.left + poster.sheet.columns - 1, pane.columns) - column
  if choices.first_where(each => each.size <= room) is some(prompt) {
    pane.put(column, corner.top + bar.top + bar.height / 2, prompt, Style { dim: true })
  }
}

// What an empty act or line may say beside the caret, from the longest.
fn prompts(app: App) -> List<Text> {
  if app.text_box() is some(box) {
    return if box.current().is_empty() { ["small print"] } else { [] }
  }

  if app.lineup.current().name.is_empty() { ["type a name", "name"] } else { [] }
}

// A message lasts until the next key, but a resize can undo a save before then.
fn message_to_show(app: App, path: Path) -> Text? {
  match try app.message {
    :saved => if saving.has_changed_since_save(app) { none } else { "Saved as {path.display()}." }
    :problem(text) => text
  }
}

fn draw_status(edit frame: Frame, row: Int, app: App, poster: Poster, path: Path) {
  message = message_to_show(app, path)
  frame.put(0, row, " ", Style {})

  // The border says this too, but it may have scrolled out of sight. It comes first so that a
  // narrow window doesn't cut it off.
  if poster.misfit() is some(misfit) {
    advice = if message is none { ": {printout.advice(misfit)}" } else { "" }
    frame.append("Doesn't fit{advice}  ", Style { color: :red, bold: true })
  }

  if message is some(text) { return frame.append(text, Style { bold: true }) }

  if app.focus is :names {
    draw_billings(edit frame, app.lineup.current().billing)
  } else {
    frame.append("[small print]", Style { reverse: true })
  }

  frame.append("  {app.paper.name} {poster.sheet.columns}×{poster.sheet.rows}", Style { dim: true })
  (key, action) = border_help
  if frame.write_position().0 + "  {key} {action}".size <= frame.columns {
    frame.append("  {key}", Style { bold: true })
    frame.append(" {action}", Style { dim: true })
  }
}

fn draw_billings(edit frame: Frame, current: Billing) {
  for billing in Billing.all {
    is_current = billing == current
    style = Style { color: color_of(billing), reverse: is_current }
    frame.append(if is_current { "[{billing.name}]" } else { " {billing.name} " }, style)
  }
}

fn draw_help(edit frame: Frame, row: Int, entries: [(Str, Str)], gap: Str) {
  frame.put(0, row, "", Style {})
  for (key, action) in entries {
    frame.append(" {key}", Style { bold: true })
    frame.append(" {action}{gap}", Style { dim: true })
  }
}
