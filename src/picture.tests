fn painted(zoom: Int, has_color: Bool) -> Frame {
  var picture = Picture.new(3, 2, :water), frame = Frame.new((3 * zoom, zoom))
  picture.fill(-5, -5, 7, 6, :white)
  picture.plot(1, 1, :white)
  picture.plot(3, 0, :white)
  picture.paint(edit frame, zoom, has_color)
  frame
}

test "with no colors, solid inks are blocks, and what's outside is clipped" {
  expect painted(1, false).text().trim() == "▀█"
  expect painted(2, false).text().lines().map(line => copy line.trim_end()) == ["████", "  ██"]
}

test "with colors, a cell shows its upper pixel over its lower one" {
  first = painted(1, true).runs()[0][0]
  expect first.text == "▀"
  expect first.style == Style { color: Ink.white.color(), background: Ink.water.color() }
}
