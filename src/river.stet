// The water, its banks and the marks of the course, as they scroll past.
import random
import ./boat { meter }
import ./picture { Ink, Picture }
import ./race { course_length }

const pixels_per_meter = 5
const buoy_spacing = 5 * pixels_per_meter
const sign_spacing = 25

// Each row of water has room for one ripple in every stretch of this many pixels.
const ripple_spacing = 22

// How far down the course `distance` is, in pixels.
pub fn to_pixels(distance: Int) -> Int { distance * pixels_per_meter / meter }

// `left` is how far down the course the picture's left edge is, in pixels. `clock` only keeps the
// ripples moving.
pub fn draw(edit picture: Picture, left: Int, buoy_row: Int, clock: Duration) {
  draw_ripples(edit picture, left, clock)
  for x in 0..picture.width {
    if (left + x).floor_mod(buoy_spacing) < 2 { picture.plot(x, buoy_row, :buoy) }
  }

  draw_line(edit picture, -left)
  draw_line(edit picture, to_pixels(course_length) - left)
  draw_banks(edit picture, left)

  for meters in sign_spacing..course_length / meter by sign_spacing {
    picture.label(
      meters * pixels_per_meter - left,
      picture.height - 1,
      " {meters} m ",
      Ink.white.as_badge(),
    )
  }
}

// A ripple belongs to a spot on the river, where it swells, glints and dies away.
fn draw_ripples(edit picture: Picture, left: Int, clock: Duration) {
  for y in 0..picture.height {
    first = left.floor_div(ripple_spacing) - 1
    for stretch in first..=first + picture.width / ripple_spacing + 2 {
      var rng = random.stream(y, stretch)
      if rng.chance(0.45) { continue }

      x = stretch * ripple_spacing + rng.below(ripple_spacing) - left
      age = (clock / 220ms + rng.below(16)) % 16
      size = min(age, 10 - age) - rng.below(2)
      picture.fill(x - size / 2, y, size + 1, 1, :ripple)
      if size == 5 { picture.fill(x, y, 2, 1, :glint) }
    }
  }
}

// A checkered line across the river, for the start or the finish.
fn draw_line(edit picture: Picture, x: Int) {
  for y in 0..picture.height {
    picture.plot(x, y, if y % 2 == 0 { :white } else { :black })
    picture.plot(x + 1, y, if y % 2 == 0 { :black } else { :white })
  }
}

fn draw_banks(edit picture: Picture, left: Int) {
  // At 80 by 24, any wider banks would reach the tips of the blades.
  breadth = F64(picture.height) / 48.0
  for x in 0..picture.width {
    for is_far in [true, false] {
      // The two banks are different parts of one winding shore.
      along = left + x + if is_far { 0 } else { 5000 }
      winding = (F64(along) / 17.0).sin() + (F64(along) / 7.3).sin() / 2.0
      shore = (breadth * (1.6 + winding / 2.0)).to_int_clamped(0, picture.height)
      for depth in 0..=shore + 1 {
        y = if is_far { depth } else { picture.height - 1 - depth }
        picture.plot(x, y, bank_ink(along, depth, shore))
      }
    }
  }
}

fn bank_ink(along: Int, depth: Int, shore: Int) -> Ink {
  if depth > shore { return :shallows }
  if depth == shore { return :sand }

  var rng = random.stream(depth / 2, along.floor_div(3))
  if rng.chance(0.25) { :bush } else { :grass }
}
