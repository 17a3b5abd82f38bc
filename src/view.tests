// A Session runs the view with no terminal. These tests play estate 8.

fn frame_after(keys: Str, size: (Int, Int) = (80, 24)) -> tui.Frame {
  var state = App.new(8), session = ui.Session.new(size)
  session.send_keys(keys, uses_alt: false)
  session.render((edit provider) => with ui.View = edit provider { show(edit state) })
}

fn screen_after(keys: Str) -> Text { frame_after(keys).text() }

test "the street fits the smallest screen, with the cursor on the spare ground" {
  screen = screen_after("")
  expect screen.contains("Year 1 of 16    Old blocks 6    Old neighbors next door 38/38")
  expect screen.contains("Ash       Birch      Cedar      Elder       Fir     ▸ spare ◂    Gorse")
}

test "the arrows and hjkl move the cursor, which wraps around and stays indoors" {
  expect screen_after(each("lk", "\x1b[C\x1b[A")).contains("Tran, at Gorse 3")
  expect screen_after("lll").contains("Ruiz, at Ash 1")
  expect screen_after("kkkkh").contains("Reid, at Fir 6")
}

test "a household's card gives its needs, its home and its friends" {
  screen = screen_after("llll")
  expect screen.contains("1 bedroom, no stairs") and screen.contains("Has 1 bedroom, step-free")
  expect screen.contains("Friends: Ford next door")
}

test "a small screen says what it needs" {
  expect frame_after("", each((79, 24), (80, 23))).text().contains("80 by 24")
}
