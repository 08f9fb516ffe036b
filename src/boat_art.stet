// A dragon boat from above, heading right, with its crew.
import ./blade { Blade, blades_of, full_reach }
import ./boat { meter }
import ./crew { benches }
import ./opponent { Opponent }
import ./picture { Ink, Picture }
import ./race { Race }
import ./rival { Rival }
import ./timing { Timing }

// The sprites are the half of the boat that's above its keel. The other half is their mirror image.
const stern = [
  "y       rr",
  "gy   yrrww",
  " ggyggrwbw",
  "  ggggrwbk",
]

const bench = [
  "rrry",
  "wwww",
  "wwww",
  "wwww",
]

const bow = [
  "rrrr    yy        ",
  "wwwrrrr  yygg   y ",
  "wwddwwbrg gg*kggg ",
  "wddddkbwggggggggor",
]

table sprite_ink(letter: u8) -> Ink? {
  'r'  => :hull
  'y'  => :gold
  'w'  => :deck
  'g'  => :dragon
  'd'  => :drum
  'b'  => :jersey
  'k'  => :black
  'o'  => :buoy
  '*'  => :white
  else => none
}

const bench_length = 4
const hull_half_width = 4
pub const boat_length = stern[0].size + benches * bench_length + bow[0].size

// A paddle in the water reaches this far out from the hull, and so `half_span` from the keel.
const paddle_length = 5
pub const half_span = hull_half_width + paddle_length

// How many pixels a blade swings each way. Blades that clash are then close enough to touch.
const swing = 3

// How long the drum flashes for.
pub const flash_time = 110ms

pub type Owner = player | opponent(Opponent)

// Draws on a picture in a boat's own terms. `x` runs forward from the nose, so it's negative along
// the hull, and `out` runs outward from the keel, on one side.
pub data Brush { nose: Int, keel: Int, owner: Owner = :player }

type Side = left | right

fn Brush.row(self, side: Side, out: Int) -> Int {
  match side {
    :left => @keel - 1 - out
    :right => @keel + out
  }
}

fn Brush.plot(self, edit picture: Picture, side: Side, x: Int, out: Int, ink: Ink) {
  shown = match @owner {
    :player => ink
    :opponent(:ghost) => ghostly(ink)
    :opponent(:rival(rival)) => in_colors_of(rival, ink)
  }

  picture.plot(@nose + x, @row(side, out), shown)
}

fn in_colors_of(rival: Rival, ink: Ink) -> Ink {
  (hull, deck) = colors_of(rival)
  match ink {
    :hull | :dragon => hull
    :deck => deck
    else => ink
  }
}

// A rival's hull and deck.
pub table colors_of(rival: Rival) -> (Ink, Ink) {
  :mill_ducks     => (:duck, :duck_deck)
  :firecrackers   => (:cracker, :cracker_deck)
  :herons         => (:heron, :heron_deck)
  :golden_dragons => (:gold, :gold_deck)
}

table ghostly(ink: Ink) -> Ink {
  :deck or :foam or :black or :shaft    => :ripple
  :jersey or :blade or :white or :spark => :pale_ghost
  else                                  => :ghost
}

// The middle of paddler `n`, in pixels from the nose.
fn seat(n: Size) -> Int { -bow[0].size - n / 2 * bench_length - 3 }

pub fn draw(edit picture: Picture, brush: Brush, race: Race, is_drum_lit: Bool) {
  for side in Side.all {
    if brush.owner != :opponent(:ghost) { draw_wake(edit picture, brush, side, race) }
    draw_sprite(edit picture, brush, side, stern, -boat_length, is_drum_lit)
    for count in 1..=benches {
      draw_sprite(
        edit picture,
        brush,
        side,
        bench,
        -bow[0].size - count * bench_length,
        is_drum_lit,
      )
    }

    draw_sprite(edit picture, brush, side, bow, -bow[0].size, is_drum_lit)
  }

  // From the stern, so that the foam in front of one blade doesn't hide the next.
  for n, blade in reverse blades_of(race.crew) {
    side: Side = if n % 2 == 0 { :left } else { :right }
    timing = if brush.owner == :player { race.timing(n) } else { none }

    draw_paddler(edit picture, brush, side, seat(n), blade, timing)
    draw_paddle(edit picture, brush, side, seat(n), blade)
  }
}

fn draw_sprite(
  edit picture: Picture,
  brush: Brush,
  side: Side,
  sprite: [Str],
  left: Int,
  is_drum_lit: Bool,
) {
  for row, line in sprite {
    for column, letter in line.bytes {
      ink = sprite_ink(letter) else continue
      shown: Ink = if ink == :drum and is_drum_lit { :spark } else { ink }
      brush.plot(edit picture, side, left + column, hull_half_width - 1 - row, shown)
    }
  }
}

// Foam peels off the bow and the stern, and trails further the faster the boat goes.
fn draw_wake(edit picture: Picture, brush: Brush, side: Side, race: Race) {
  length = race.boat.speed * 4 / meter
  churn = race.now / 50ms
  for back in 0..length {
    if (back - churn).floor_mod(5) < 3 {
      brush.plot(
        edit picture,
        side,
        -8 - back,
        3 + back / 4,
        if back < length / 2 { :foam } else { :ripple },
      )
    }
  }

  for back in 0..2 * length {
    if (back - churn).floor_mod(7) < 4 {
      brush.plot(
        edit picture,
        side,
        -boat_length - back,
        1 + back / 5,
        if back < length { :foam } else { :ripple },
      )
    }
  }
}

// How a paddler who's out of time is marked. The letter is for those who can't see the color.
pub table mark(timing: Timing?) -> (Str, Ink)? {
  some(:early) => ("E", :early)
  some(:late)  => ("L", :late)
  else         => none
}

fn draw_paddler(
  edit picture: Picture,
  brush: Brush,
  side: Side,
  x: Int,
  blade: Blade,
  timing: Timing?,
) {
  shirt: Ink = if mark(timing) is some((_, ink)) { ink } else { :jersey }
  for along in x - 1..=x + 1 {
    for out in 1..=2 { brush.plot(edit picture, side, along, out, shirt) }
  }

  if mark(timing) is some((letter, _)) {
    picture.label(brush.nose + x, brush.row(side, 1), letter, shirt.as_badge())
  } else {
    // The head rocks with the stroke.
    brush.plot(edit picture, side, x + scaled_reach(blade, 1, 1), 2, :black)
  }
}

// A paddle in the water is long, and tipped with foam. One that's lifted looks short from above.
fn draw_paddle(edit picture: Picture, brush: Brush, side: Side, x: Int, blade: Blade) {
  length = if blade.is_in_water() { paddle_length } else { 3 }
  for part in 1..=length {
    along = x + scaled_reach(blade, swing * (part + 1), length + 1)
    out = hull_half_width - 1 + part
    is_blade = part >= length - 1
    ink: Ink = if not is_blade {
      :shaft
    } else if blade.is_clashing {
      :spark
    } else if blade.is_in_water() {
      :blade
    } else {
      :shaft
    }

    brush.plot(edit picture, side, along, out, ink)
    if is_blade and blade.is_pulling() { brush.plot(edit picture, side, along + 1, out, :foam) }
    if part == length and blade.is_clashing and brush.owner != :opponent(:ghost) {
      picture.label(brush.nose + along, brush.row(side, out), "*", Ink.spark.as_badge())
    }
  }
}

// The blade's reach to the nearest pixel, if a full one is `pixels / divisor`.
fn scaled_reach(blade: Blade, pixels: Int, divisor: Int) -> Int {
  (2 * blade.reach() * pixels + full_reach * divisor).floor_div(2 * full_reach * divisor)
}
