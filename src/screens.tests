// Reads an 80 by 24 screen as a player would, for tests that set what it says beside the rules.
import extra/term_ui as ui
import extra/tui { Style }
import ./app { App }
import ./blocks { Address }
import ./view

pub type Screen { rows: List<List<Char>>, styles: List<List<Style>> }

pub fn press(edit state: App, keys: Str) -> Screen {
  var session = ui.Session.new((80, 24))
  session.send_keys(keys, uses_alt: false)
  frame = session.render((edit provider) => with ui.View = edit provider { view.show(edit state) })
  Screen {
    rows: frame.text().lines().map(line => line.pad_end(80).char_list()),
    styles: frame.runs()
      .map(runs => runs.flat_map(run => List.filled(run.text.char_count(), run.style))),
  }
}

pub fn of(take state: App) -> Screen { press(edit state, "") }

pub fn quits(take state: App, keys: Str) -> Bool {
  var session = ui.Session.new((80, 24))
  session.send_keys(keys, uses_alt: false)
  _ = session.render((edit provider) => with ui.View = edit provider { view.show(edit state) })
  session.has_quit()
}

pub fn Screen.at(self, column: Int, row: Int, width: Size) -> Text {
  @rows[row][column..column + width].map(char => "{char}").join("")
}

pub fn Screen.row(self, row: Int) -> Text { @at(0, row, 80) }

pub fn Screen.shows(self, text: Str) -> Bool {
  any row in 0..@rows.size { @row(row).contains(text) }
}

pub fn Screen.card_lines(self, column: Int, width: Size) -> List<Text> {
  List
    .filled_by(5, line => @at(column, 16 + line, width).words().list().join(" "))
    .filter(line => not line.is_empty())
}

// This is the line below the cards.
pub fn Screen.notice(self) -> Text { @row(22).trim() }

pub fn Screen.style(self, column: Int, row: Int) -> Style { @styles[row][column] }

pub fn Screen.name_style(self, address: Address) -> Style {
  (column, row) = door(address)
  @style(column, row)
}

// Returns the whole numbers in a text, in order.
pub fn numbers(text: Str) -> List<Int> {
  text.bytes.split_where(byte => not byte.is_digit()).filter_map(digits => digits.to_int())
}

// The column and the row where a household's name begins. Its bedrooms are on the row below.
pub fn door(address: Address) -> (Int, Int) {
  (2 + 11 * address.plot + 5 * Int(address.side), 11 - 3 * address.floor)
}
