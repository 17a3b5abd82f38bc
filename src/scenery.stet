// The pictures for plots where nobody lives. Each is 11 columns wide, and stands on the ground.
// `beat` counts up as time passes, to keep the machines moving.
import extra/tui { Style }
import ./blocks { Plot }
import ./palette

pub const width = 11

// A space in a layer lets the layers before it show through.
pub data Layer { rows: List<Text>, style: Style }

pub fn layers(plot: Plot, beat: Size) -> List<Layer> {
  match plot {
    :spare => [Layer { rows: trees, style: palette.grass }]
    :standing(_) => []
    :rising(_, years_left) => [scaffold(years_left), crane(beat)]
    :falling(_) => [Layer { rows: ruin, style: palette.old_wall }, wrecking_ball(beat)]
  }
}

const trees: List<Text> = [
  "   ▄█▄     ",
  "  ▐███▌ ▄  ",
  "   ▀█▀ ███ ",
  " ,  ┃ . ┃ ,",
]

const ruin: List<Text> = [
  "        ▗▖┐",
  "       ▗▟ ╎",
  "       ▝▌ ╎",
  "       ▞╌╌┤",
  "      ▗▘  ╎",
  "     ▗▟   ╎",
  "    ▄▟┼╌╌╌┤",
  "   ▝▀▌╎   ╎",
  "  ▗▄▟█▙▄▖▄╎",
]

fn scaffold(years_left: Int) -> Layer {
  var rows: List<Text> = ["  ┬─┬─┬─┬─┬", "  │X│ │X│ │"]
  if years_left == 1 {
    rows.extend(["  ┼─┼─┼─┼─┼", "  │▒▒▒▒▒▒▒│", "  ┼─┼─┼─┼─┼", "  │▒▒▒▒▒▒▒│"])
  }

  Layer { rows, style: palette.new_wall }
}

fn crane(beat: Size) -> Layer {
  drop = [0, 1, 2, 1][beat % 4]
  var rows: List<Text> = ["▗╦══════╤═ "]
  for row in 0..10 {
    rows.push(if row <= drop { " ╫      │" } else if row == drop + 1 { " ╫     ▀▀▀" } else { " ╫" })
  }

  Layer { rows, style: palette.machine }
}

fn wrecking_ball(beat: Size) -> Layer {
  swing: List<Text> = match beat % 4 {
    0 => ["╫  /", "╫ /", "╫▟█▙", "╫▜█▛", "╫"]
    2 => ["╫    \\   .", "╫     \\ *", "╫    ▟█▙*", "╫    ▜█▛ .", "╫      ."]
    else => ["╫   │", "╫   │", "╫   │", "╫  ▟█▙", "╫  ▜█▛"]
  }

  var rows: List<Text> = ["╔═══╕"]
  rows.append(swing)
  rows.extend(["╫", "╫", "╫", "█▙"])
  Layer { rows, style: palette.machine }
}
