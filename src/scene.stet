// The view from above, which follows the player's boat down the river.
import colors { ColorSupport }
import random
import extra/tui { Frame }
import ./boat_art { Brush, boat_length, flash_time, half_span }
import ./game { Game }
import ./picture { Ink, Picture }
import ./race { Race }
import ./river

// The size in pixels that has room for both lanes and a whole boat.
const full_width = 80
const full_height = 40
pub const full_rows = full_height / 2

// Before the start, the drum blinks at a good tempo to begin with.
const opening_interval = 800ms

const confetti: [Ink; 5] = [:gold, :cracker, :dragon, :white, :hull]

pub fn paint(edit frame: Frame, game: Game, palette: ColorSupport) {
  zoom = zoom_for(frame)
  picture = draw(game, frame.columns.ceil_div(zoom), (frame.rows * 2).ceil_div(zoom))
  picture.paint(edit frame, zoom, palette)
}

// How many of the frame's rows are above the player's boat and its paddles.
pub fn rows_above_boat(frame: Frame) -> Int {
  zoom = zoom_for(frame)
  (player_lane((frame.rows * 2).ceil_div(zoom)) - half_span) * zoom / 2
}

// A large terminal gets larger pixels.
fn zoom_for(frame: Frame) -> Int {
  max(min(frame.columns / full_width, frame.rows * 2 / full_height), 1)
}

// If there's no room for both lanes, the player's stays in sight. Its keel is on an odd row, so
// that each paddler fills whole cells.
fn player_lane(height: Int) -> Int {
  min(height / 2 + 8, max(height - 10, height / 2)) / 2 * 2 + 1
}

fn draw(game: Game, width: Size, height: Size) -> Picture {
  var picture = Picture.new(width, height, :water)
  lane = player_lane(height)
  nose = min((width + boat_length) / 2, width)
  left = river.to_pixels(game.race.boat.distance) - nose
  river.draw(edit picture, left, lane - 10, game.clock)
  if game.standing() is some(:champion | :won_without_title) {
    draw_confetti(edit picture, game.clock)
  }

  if game.opponent is some(other) {
    brush = Brush {
      nose: river.to_pixels(other.replay.boat.distance) - left,
      keel: lane - 18,
      owner: :opponent(other.who),
    }

    boat_art.draw(edit picture, brush, other.replay, is_flashing(other.replay))
  }

  is_blinking =
    game.stage() == :ready and game.clock - game.clock.round_down(opening_interval) < flash_time
  boat_art.draw(
    edit picture,
    Brush { nose, keel: lane },
    game.race,
    is_blinking or is_flashing(game.race),
  )
  picture
}

// Each column has one scrap, which flutters down at its own pace and starts again from the top.
fn draw_confetti(edit picture: Picture, clock: Duration) {
  for x in 0..picture.width {
    var rng = random.new(x)
    fall = clock / (1ms * rng.between(60, 160)) + rng.below(1000)
    picture.plot(x + fall / 3 % 2, fall % max(picture.height, 1), confetti[x % confetti.size])
  }
}

fn is_flashing(race: Race) -> Bool {
  race.drum.beats.last() is some(beat) and race.now - beat < flash_time
}
