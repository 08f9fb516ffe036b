// The view from above, which follows the player's boat down the river.
import extra/tui { Frame }
import ./game { Game }
import ./picture { Picture }
import ./river

// The size in pixels that has room for both lanes and a whole boat.
const full_width = 80
const full_height = 42

const boat_length = 68

// A large terminal gets larger pixels.
pub fn paint(edit frame: Frame, game: Game, has_color: Bool) {
  zoom = max(min(frame.columns / full_width, frame.rows * 2 / full_height), 1)
  picture = draw(game, frame.columns.ceil_div(zoom), (frame.rows * 2).ceil_div(zoom))
  picture.paint(edit frame, zoom, has_color)
}

fn draw(game: Game, width: Size, height: Size) -> Picture {
  var picture = Picture.new(width, height, :water)

  // If there's no room for both lanes, the player's stays in sight. Its center is on an even row,
  // so that each paddler fills whole cells.
  lane = min(height / 2 + 9, max(height - 10, height / 2)) / 2 * 2
  nose = min((width + boat_length) / 2, width)
  left = river.to_pixels(game.race.boat.distance) - nose
  river.draw(edit picture, left, lane - 10, game.clock)
  picture
}
