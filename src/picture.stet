// A picture of square pixels, which are shown two to a terminal cell by half blocks.
import colors { ColorSupport }
import extra/tui { Color, Frame, Style }

// `shade` is one of the terminal's 256 colors. `basic_shade` is for one that has only 16, where the
// nearest would lose the ghost in the water. With no colors, only the solid inks are shown.
pub table Ink  | shade: u8 | basic_shade: u8 | is_solid: Bool {
  water        | 24        | 4               | false
  shallows     | 30        | 4               | false
  ripple       | 31        | 12              | false
  glint        | 74        | 6               | true
  foam         | 153       | 14              | false
  sand         | 143       | 3               | true
  grass        | 64        | 2               | true
  bush         | 22        | 2               | true
  white        | 231       | 15              | true
  black        | 16        | 0               | false
  buoy         | 209       | 9               | true
  hull         | 160       | 9               | true
  gold         | 220       | 11              | true
  deck         | 52        | 1               | false
  dragon       | 41        | 10              | true
  drum         | 173       | 3               | false
  jersey       | 252       | 7               | true
  shaft        | 179       | 3               | true
  blade        | 231       | 15              | true
  spark        | 226       | 11              | true
  early        | 51        | 14              | true
  late         | 208       | 11              | true
  ghost        | 67        | 8               | true
  pale_ghost   | 110       | 7               | true
  duck         | 112       | 10              | true
  duck_deck    | 58        | 2               | false
  cracker      | 201       | 13              | true
  cracker_deck | 53        | 5               | false
  heron        | 255       | 15              | true
  heron_deck   | 238       | 0               | false
  gold_deck    | 94        | 3               | false
}

pub fn Ink.color(self) -> Color { :numbered(@shade) }

fn Ink.color_in(self, palette: ColorSupport) -> Color {
  if palette == :ansi16 { :numbered(@basic_shade) } else { @color() }
}

// The style of a letter that stands on this ink.
pub fn Ink.as_badge(self) -> Style {
  Style { color: Ink.black.color(), background: @color(), bold: true }
}

// Text that's centered on a pixel.
type Label { x: Int, y: Int, text: Text, style: Style }

pub type Picture {
  pub readonly width: Size,
  pub readonly height: Size,
  pixels: List<Ink>,
  labels: List<Label> = [],
}

pub fn Picture.new(width: Size, height: Size, ink: Ink) -> Picture {
  Picture { width, height, pixels: List.filled(width * height, ink) }
}

pub fn Picture.at(self, x: Int, y: Int) -> Ink {
  require 0 <= x < @width and 0 <= y < @height

  @pixels[y * @width + x]
}

// Whatever falls outside the picture is clipped.
pub fn Picture.plot(edit self, x: Int, y: Int, ink: Ink) {
  if 0 <= x < @width and 0 <= y < @height { @pixels[y * @width + x] = ink }
}

pub fn Picture.fill(edit self, left: Int, top: Int, width: Int, height: Int, ink: Ink) {
  for y in top..top + height {
    for x in left..left + width { @plot(x, y, ink) }
  }
}

pub fn Picture.label(edit self, x: Int, y: Int, text: Str, style: Style) {
  @labels.push(Label { x, y, text, style })
}

// Draws the picture from the frame's top left, with each pixel `zoom` columns wide.
pub fn Picture.paint(self, edit frame: Frame, zoom: Int, palette: ColorSupport) {
  require zoom >= 1

  for row in 0..@height * zoom / 2 {
    for column in 0..@width * zoom {
      upper = @at(column / zoom, 2 * row / zoom)
      lower = @at(column / zoom, (2 * row + 1) / zoom)
      if palette is :plain | :no_color {
        frame.put(column, row, block(upper.is_solid, lower.is_solid), Style {})
      } else if upper == lower {
        frame.put(column, row, " ", Style { background: lower.color_in(palette) })
      } else {
        frame.put(column, row, "▀", Style {
          color: upper.color_in(palette),
          background: lower.color_in(palette),
        })
      }
    }
  }

  for label in @labels {
    column = label.x * zoom + zoom / 2 - label.text.char_count() / 2
    frame.put(column, (label.y * zoom + zoom / 2).floor_div(2), label.text, label.style)
  }
}

table block(upper: Bool, lower: Bool) -> Str {
  true  | true  => "█"
  true  | false => "▀"
  false | true  => "▄"
  false | false => " "
}
