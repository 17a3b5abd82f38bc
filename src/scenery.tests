import ./designs { Design }
import ./picture

test "no picture spills onto the next plot, or above the sky" {
  block = Design.tower.block("Holly")
  plot = each(Plot.spare, Plot.rising(block, 1), Plot.rising(block, 2), Plot.falling(block))
  for layer in layers(plot, each(0..4)) {
    expect layer.rows.size <= picture.min_rows - 2
    expect layer.rows.all(row => tui.display_width(row) <= width)
  }
}
