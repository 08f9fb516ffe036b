// The whole course in one row, with a marker for each boat.
import extra/tui { Frame, Style }
import ./boat_art { colors_of }
import ./game { Game }
import ./ghost { finishes_with }
import ./opponent { Opponent }
import ./picture { Ink }
import ./race { course_length }
import ./splits { split_length }

// The river keeps the row in a terminal that's narrower than this.
pub const least_columns = 60

// The markers are explained in this many columns, past the finish line.
const key_width = 18

// The columns of my marker, and of the other boat's if there is one.
data Markers { mine: Int, theirs: Int? }

pub fn paint(edit frame: Frame, game: Game) {
  finish = frame.columns - key_width
  frame.put(1, 0, "-".repeat(finish), Style { dim: true })
  for distance in 0..=course_length by split_length {
    is_line = distance == 0 or distance == course_length
    frame.put(column_of(distance, finish), 0, if is_line { "|" } else { "+" }, Style {})
  }

  markers = place_markers(game, finish)
  if game.opponent is some(other) and markers.theirs is some(theirs) {
    (letter, ink, name) = marker_for(other.who)
    put_marker(edit frame, letter, ink, theirs, name, finish + 10)
  }

  put_marker(edit frame, "Y", :hull, markers.mine, "you", finish + 3)
}

// The other boat's letter and ink, and its name in the key.
table marker_for(who: Opponent) -> (Str, Ink, Str) {
  :ghost        => ("G", :pale_ghost, "ghost")
  :rival(rival) => ("R", colors_of(rival).0, "rival")
}

fn put_marker(edit frame: Frame, letter: Str, ink: Ink, column: Int, name: Str, key_column: Int) {
  frame.put(column, 0, letter, ink.as_badge())
  frame.put(key_column, 0, letter, ink.as_badge())
  frame.put(key_column + 2, 0, name, Style {})
}

// The start line is in column 1, and the finish line in column `finish`.
fn column_of(distance: Int, finish: Int) -> Int {
  1 + min(distance, course_length) * (finish - 1) / course_length
}

fn place_markers(game: Game, finish: Int) -> Markers {
  require finish >= 1

  // Each boat has a marker on the strip, and neither hides the other.
  claim 0 <= result.mine <= finish and (result.theirs is none) == (game.opponent is none)
  claim if result.theirs is some(theirs) { 0 <= theirs <= finish and theirs != result.mine }

  // Until a boat has finished, the one that has gone farther is in front, or mine if we're level.
  claim if game.opponent is some(other) and result.theirs is some(theirs) {
    if not game.race.is_finished() and not other.replay.is_finished() {
      (result.mine > theirs) == (game.race.boat.distance >= other.replay.boat.distance)
    }
  }

  // From then on, the winner is on the finish line, and so in front. After a dead heat, I am.
  claim if game.outcome() is some(:won | :dead_heat) { result.mine == finish }
  claim if game.outcome() is some(:lost) and not game.has_given_up { result.theirs == finish }
  claim if game.opponent is some(other) and other.replay.is_finished() {
    if not game.race.is_finished() { result.theirs == finish }
  }

  mine = column_of(game.race.boat.distance, finish)
  other = game.opponent else return Markers { mine, theirs: none }
  theirs = column_of(other.replay.boat.distance, finish)

  // The outcome goes by the other boat's whole race, and its replay finishes at that same time.
  proof finishes_with(other.replay, other.original)

  // If they'd share a cell, the boat behind drops back by one.
  if mine != theirs {
    Markers { mine, theirs }
  } else if game.race.is_behind(other.replay) {
    Markers { mine: mine - 1, theirs }
  } else {
    Markers { mine, theirs: theirs - 1 }
  }
}
