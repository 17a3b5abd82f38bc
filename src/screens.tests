// Runs the view with no terminal, and reads the screen as a player would. Whatever finds a part of
// the screen by its place, such as a card, the notice or a door, is for 80 by 24.
import extra/term_ui as ui
import extra/tui { Style }
import ./app { App }
import ./blocks { Address }
import ./view

pub const smallest: (Int, Int) = (80, 24)

// Two screens are equal only if their colors are too.
pub type Screen { rows: List<List<Char>>, styles: List<List<Style>> }

// These are the columns inside each card's border and padding.
pub table Card | left: Int | width: Size {
  main         | 2         | 40
  side         | 46        | 32
}

const title_row = 15
const lines_in_card = 5

// Handles whatever has been sent to the session, and returns the screen that results.
pub fn render(edit session: ui.Session, edit state: App) -> Screen {
  frame = session.render((edit provider) => with ui.View = edit provider { view.show(edit state) })
  Screen {
    rows: frame.text().lines().map(line => line.pad_end(frame.columns).char_list()),
    styles: frame.runs()
      .map(runs => runs.flat_map(run => List.filled(run.text.char_count(), run.style))),
  }
}

// Returns a session in which these keys are waiting for the next `render`.
pub fn session_with(keys: Str, size: (Int, Int) = smallest) -> ui.Session {
  var session = ui.Session.new(size)
  session.send_keys(keys, uses_alt: false)
  session
}

pub fn press(edit state: App, keys: Str, size: (Int, Int) = smallest) -> Screen {
  var session = session_with(keys, size)
  render(edit session, edit state)
}

// This is like `press`, but it leaves the caller's state as it was.
pub fn of(take state: App, keys: Str = "", size: (Int, Int) = smallest) -> Screen {
  press(edit state, keys, size)
}

pub fn quits(take state: App, keys: Str, size: (Int, Int) = smallest) -> Bool {
  var session = session_with(keys, size)
  _ = render(edit session, edit state)
  session.has_quit()
}

pub fn Screen.at(self, column: Int, row: Int, width: Size) -> Text {
  var text = ""
  for char in @rows[row][column..column + width] { text.push_char(char) }
  text
}

pub fn Screen.row(self, row: Int) -> Text { @at(0, row, @rows[row].size) }

pub fn Screen.lines(self) -> List<Text> { List.filled_by(@rows.size, row => @row(row)) }

pub fn Screen.count(self, text: Str) -> Int { @lines().sum(line => line.count(text)) }

pub fn Screen.shows(self, text: Str) -> Bool { @count(text) > 0 }

pub fn Screen.title(self, card: Card) -> Text {
  @at(card.left, title_row, card.width).cut_text(" ─").0
}

// Leaves out any blank lines at the foot of the card.
pub fn Screen.card(self, card: Card) -> List<Text> {
  var lines = List.filled_by(
    lines_in_card,
    line => copy @at(card.left, title_row + 1 + line, card.width).trim_end(),
  )
  while lines.last() == "" { _ = lines.pop() }
  lines
}

// The lines are joined, so it doesn't matter where they wrap.
pub fn Screen.card_text(self, card: Card) -> Text { @card(card).join(" ") }

pub fn Screen.line_style(self, card: Card, line: Int) -> Style {
  @styles[title_row + 1 + line][card.left]
}

// This is the line below the cards.
pub fn Screen.notice(self) -> Text { @row(22).trim() }

pub fn Screen.line_of_keys(self) -> Text { @row(23).trim_end() }

pub fn Screen.name_style(self, address: Address) -> Style {
  (column, row) = door(address)
  @styles[row][column]
}

// Returns the whole numbers in a text, in order.
pub fn numbers(text: Str) -> List<Int> {
  text.bytes.split_where(byte => not byte.is_digit()).filter_map(digits => digits.to_int())
}

// The column and the row where a household's name begins. Its bedrooms are on the row below.
pub fn door(address: Address) -> (Int, Int) {
  (2 + 11 * address.plot + 5 * Int(address.side), 11 - 3 * address.floor)
}
