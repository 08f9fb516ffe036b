fn painted(zoom: Int, palette: ColorSupport) -> Frame {
  var picture = Picture.new(3, 2, :water), frame = Frame.new((3 * zoom, zoom))
  picture.fill(-5, -5, 7, 6, :white)
  picture.plot(1, 1, :white)
  picture.plot(3, 0, :white)
  picture.paint(edit frame, zoom, palette)
  frame
}

test "with no colors, solid inks are blocks, and what's outside is clipped" {
  expect painted(1, :no_color).text().trim() == "▀█"
  expect painted(2, :no_color).text().lines().map(line => copy line.trim_end()) == ["████", "  ██"]
}

test "with colors, a cell shows its upper pixel over its lower one" {
  first = painted(1, :ansi256).runs()[0][0]
  expect first.text == "▀"
  expect first.style == Style { color: Ink.white.color(), background: Ink.water.color() }
}

test "with 16 colors, the ghost and the ripples still stand out from the water" {
  ink = each(Ink.ghost, :pale_ghost, :ripple)
  expect ink.color_in(:ansi16) != Ink.water.color_in(:ansi16)
  expect painted(1, :ansi16).runs()[0][0].style.background == :numbered(4)
}
