fn river(left: Int, clock: Duration = 0s) -> Picture {
  var picture = Picture.new(80, 42, :water)
  draw(edit picture, left, 20, clock)
  picture
}

test "the whole river scrolls as one" {
  left = each(-70, 333, 950)
  before = river(left)
  after = river(left + 7)
  for y in 0..42 {
    for x in 0..73 { expect after.at(x, y) == before.at(x + 7, y) }
  }
}

test "the water moves even when the boat doesn't" { expect river(0, 1s) != river(0, 2s) }

test "the finish line is at the end of the course" {
  picture = river(to_pixels(course_length) - 60)
  expect picture.at(60, 20) == :white and picture.at(60, 21) == :black
}

test "the banks leave room for the blades in a river of 40 pixels" {
  var picture = Picture.new(1100, 40, :water)
  draw_banks(edit picture, -100)
  for x in 0..picture.width {
    expect not picture.at(x, 2).is_solid and not picture.at(x, 37).is_solid
  }
}
