// Draws the street from the front, with each household in its apartment.
import extra/tui { Frame, Style }
import ./blocks { Address, Block, Home, Plot, PlotNumber, Side, max_floors, plot_count }
import ./estate { Estate }
import ./families { Family }
import ./palette
import ./scenery { Layer }

// A floor has a row for names, a row for bedrooms and a ceiling.
const rows_per_floor = 3
const narrowest_room = 4
const widest_room = 8

// Below the tallest block there's a row for the ground, and one for the signs.
pub const min_rows = rows_per_floor * max_floors + 2

pub type Emphasis = plain | faded | cursor | chosen | friend | neighbor

// Where one plot is drawn. `room` is the width of an apartment, and `ground` is a row.
data Site { left: Int, ground: Int, room: Size }

fn Site.of(frame: Frame, plot: PlotNumber) -> Site {
  pitch = min(frame.columns / plot_count, 2 * widest_room + 6)
  room = ((pitch - 4) / 2).clamp(narrowest_room, widest_room)
  margin = (frame.columns - (plot_count - 1) * pitch - (2 * room + 3)) / 2
  Site { left: margin + plot * pitch, ground: frame.rows - 2, room }
}

fn Site.width(self) -> Size { 2 * @room + 3 }
fn Site.middle(self) -> Int { @left + @room + 1 }
fn Site.column(self, side: Side) -> Int { @left + 1 + Int(side) * (@room + 1) }
fn Site.ceiling(self, floor: Int) -> Int { @ground - rows_per_floor * (floor + 1) }

pub fn draw(
  edit frame: Frame,
  street: Estate,
  cursor: PlotNumber?,
  beat: Size,
  emphasis: fn(Address) -> Emphasis,
) {
  frame.put(0, frame.rows - 2, "▀".repeat(frame.columns), palette.grass)
  for number, plot in street.plots {
    site = Site.of(frame, number)
    if plot is :standing(block) { draw_walls(edit frame, site, block) }
    for layer in scenery.layers(plot, beat) { draw_layer(edit frame, site, layer) }
    draw_sign(edit frame, site, plot, number, is_selected: cursor == number)
  }

  for address in blocks.all_addresses() {
    draw_home(edit frame, street, address, emphasis(address))
  }

  draw_ties(edit frame, street)
}

fn draw_layer(edit frame: Frame, site: Site, layer: Layer) {
  left = site.left + (site.width() - scenery.width) / 2
  top = site.ground - layer.rows.size
  for row, line in layer.rows {
    for column, char in line.char_list() {
      if char != ' ' { frame.put(left + column, top + row, "{char}", layer.style) }
    }
  }
}

// Each of the first three is a left end, a run, a joint and a right end.
data Masonry { roof: [Str; 4], floor: [Str; 4], base: [Str; 4], wall: Str, style: Style }

const worn = Masonry {
  roof: ["┌", "╌", "┬", "┐"],
  floor: ["├", "╌", "┼", "┤"],
  base: ["┴", "─", "┴", "┴"],
  wall: "╎",
  style: palette.old_wall,
}

const fresh = Masonry {
  roof: ["┏", "━", "┳", "┓"],
  floor: ["┠", "─", "╂", "┨"],
  base: ["┻", "━", "┻", "┻"],
  wall: "┃",
  style: palette.new_wall,
}

fn draw_walls(edit frame: Frame, site: Site, block: Block) {
  masonry = if block.is_old { worn } else { fresh }
  frame.put(site.left, site.ground, course(masonry.base, site.room), masonry.style)
  for floor in 0..block.floors.size {
    ceiling = site.ceiling(floor)
    parts = if floor == block.floors.size - 1 { masonry.roof } else { masonry.floor }
    frame.put(site.left, ceiling, course(parts, site.room), masonry.style)

    walls = course([masonry.wall, " ", masonry.wall, masonry.wall], site.room)
    for row in 1..rows_per_floor { frame.put(site.left, ceiling + row, walls, masonry.style) }
    if block.has_lift { frame.put(site.middle(), ceiling + 2, "↕", palette.machine) }
  }

  if block.is_old {
    frame.put(site.left + 2, site.ceiling(block.floors.size - 1) - 1, "▟▖   ╤", masonry.style)
  }
}

fn course(parts: [Str; 4], room: Size) -> Text {
  run = parts[1].repeat(room)
  "{parts[0]}{run}{parts[2]}{run}{parts[3]}"
}

fn draw_sign(edit frame: Frame, site: Site, plot: Plot, number: PlotNumber, is_selected: Bool) {
  block = plot.block()
  name = if block is some(found) { found.name } else { "spare" }
  color = if block?.is_old == true { palette.origin(number) } else { :usual }
  text = if is_selected { "▸ {name} ◂" } else { name }
  style = Style { color, bold: is_selected, reverse: is_selected and plot is not :standing(_) }
  frame.put(site.left, site.ground + 1, centered(text, site.width()), style)
}

fn draw_home(edit frame: Frame, street: Estate, address: Address, emphasis: Emphasis) {
  home = street.home(address) else return
  site = Site.of(frame, address.plot)
  var name = "free", name_style = palette.good
  var rooms = "▯".repeat(home.bedrooms), rooms_style = palette.good
  if street.occupant(address) is some(id) {
    household = street.households[id]
    name = household.family.name
    name_style = Style { color: palette.origin(household.first_address.plot), bold: true }
    rooms = rooms_in_use(household.family, home)
    rooms_style = if street.hardship(id) is none { palette.muted } else { palette.trouble }
  }

  column = site.column(address.side)
  row = site.ceiling(address.floor)
  frame.put(column, row + 1, centered(name, site.room), emphasized(name_style, emphasis))
  frame.put(
    column,
    row + 2,
    centered(rooms.pad_end(narrowest_room), site.room),
    emphasized(rooms_style, emphasis),
  )
}

// A bedroom is ▮ if it's used, ▯ if it's spare and ! if it's lacking. ▼ means no stairs, and it
// becomes ✗ in a home that has them.
pub fn rooms_in_use(family: Family, home: Home) -> Text {
  needed = family.bedrooms_needed()
  var marks = ""
  for room in 0..max(needed, home.bedrooms) {
    marks.add(if room >= home.bedrooms { "!" } else if room < needed { "▮" } else { "▯" })
  }

  if family.needs_step_free {
    marks.add(if home.is_step_free { "▼" } else { "✗" })
  }

  marks
}

fn emphasized(style: Style, emphasis: Emphasis) -> Style {
  match emphasis {
    :plain => style
    :faded => Style { color: :numbered(241) }
    :cursor => Style { reverse: true, bold: true }
    :chosen => Style { color: :numbered(214), reverse: true, bold: true }
    :friend => Style { color: :numbered(231), background: :numbered(125), underline: true }
    :neighbor => Style { color: :numbered(231), background: :numbered(24) }
  }
}

// Marks the wall or the floor between two old neighbors, or two friends, who live next door.
fn draw_ties(edit frame: Frame, street: Estate) {
  for a: estate.Id, first in street.households {
    for b: estate.Id, second in street.households {
      if b <= a or not blocks.is_next_door(first.address, second.address) { continue }

      site = Site.of(frame, first.address.plot)
      lower = min(first.address.floor, second.address.floor)
      (column, row) = if first.address.side == second.address.side {
        (site.column(first.address.side) + site.room / 2, site.ceiling(lower))
      } else {
        (site.middle(), site.ceiling(lower) + 1)
      }

      match (street.were_neighbors(a, b), first.friends.has(b)) {
        (true, true) => frame.put(column, row, "♥", palette.friend)
        (true, false) => frame.put(column, row, "●", palette.neighbor)
        (false, true) => frame.put(column, row, "♡", palette.friend)
        (false, false) => {}
      }
    }
  }
}

fn centered(text: Str, width: Size) -> Text {
  text.pad_start((width + text.char_count()) / 2).pad_end(width)
}
