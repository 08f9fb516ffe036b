// The card that's shown over the river before and after a race.
import extra/tui { Frame, Style }
import ./game { Game }
import ./hud { seconds }
import ./picture { Ink }

pub fn of(game: Game) -> List<Text> {
  match game.stage() {
    :racing => []
    :ready if game.best is some(best) => ["Time to beat: {seconds(best.now)}", "Tap space to start"]
    :ready => [
      "DRAGON BOAT DRUMMER",
      "Tap space in time with the blinking drum to start.",
      "Then speed up gently, and keep the needle near the end of the green.",
    ]
    :finished => [
      "Finished in {seconds(game.race.now)}",
      verdict(game.race.now, game.ghost?.original.now),
      "Press r to race again",
    ]
  }
}

fn verdict(time: Duration, ghost_time: Duration?) -> Text {
  to_beat = ghost_time else return "That run is now your ghost"
  if time < to_beat {
    "A new best! You beat the ghost by {seconds(to_beat - time)}"
  } else if time > to_beat {
    "The ghost won by {seconds(time - to_beat)}"
  } else {
    "A dead heat with the ghost"
  }
}

// The card goes over the ghost's lane, so that the player's boat stays in sight.
pub fn paint(edit frame: Frame, lines: [Text]) {
  width = (lines.map(line => line.char_count()).max() else return) + 4
  left = max((frame.columns - width) / 2, 0)
  top = max(frame.rows / 4 - 3, 0)
  style = Style { color: Ink.white.color(), background: Ink.deck.color() }
  for row in 0..lines.size + 2 { frame.put(left, top + row, " ".repeat(width), style) }
  for row, line in lines {
    column = max((frame.columns - line.char_count()) / 2, 0)
    frame.put(
      column,
      top + 1 + row,
      line,
      if row == 0 { Style { ..style, color: Ink.gold.color(), bold: true } } else { style },
    )
  }
}
