// The colors, which are middling tones so that they show on a light terminal or a dark one.
// Whatever a player has to know is also given by a symbol or in words.
import extra/tui { Color, Style }
import ./blocks { PlotNumber }

pub const plain = Style {}
pub const strong = Style { bold: true }
pub const muted = Style { color: :numbered(244) }
pub const trouble = Style { color: :numbered(196), bold: true }
pub const good = Style { color: :numbered(35), bold: true }
pub const friend = Style { color: :numbered(205), bold: true }
pub const neighbor = Style { color: :numbered(39), bold: true }
pub const old_wall = Style { color: :numbered(95) }
pub const new_wall = Style { color: :numbered(109) }
pub const grass = Style { color: :numbered(64) }
pub const machine = Style { color: :numbered(214) }

const origin_colors: [u8; 7] = [209, 178, 141, 37, 69, 170, 137]

// A household keeps the color of the block that it began in, which shows how far each has
// scattered.
pub fn origin(plot: PlotNumber) -> Color { :numbered(origin_colors[plot]) }
