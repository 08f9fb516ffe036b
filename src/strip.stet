// The whole course in one row, with a marker for each boat.
import extra/tui { Frame, Style }
import ./boat_art { colors_of }
import ./game { Game }
import ./picture { Ink }
import ./race { course_length }
import ./splits { split_length }

// The river keeps the row in a terminal that's narrower than this.
pub const least_columns = 60

// The markers are explained in this many columns, past the finish line.
const key_width = 18

pub fn paint(edit frame: Frame, game: Game) {
  finish = frame.columns - key_width
  frame.put(1, 0, "-".repeat(finish), Style { dim: true })
  for distance in 0..=course_length by split_length {
    is_line = distance == 0 or distance == course_length
    frame.put(column_of(distance, finish), 0, if is_line { "|" } else { "+" }, Style {})
  }

  var mine = column_of(game.race.boat.distance, finish)
  if game.opponent is some(other) {
    (moved, theirs) = side_by_side(game.race.boat.distance, other.replay.boat.distance, finish)
    mine = moved
    if game.regatta is some(regatta) {
      put_marker(edit frame, "R", colors_of(regatta.rival).0, theirs, "rival", finish + 10)
    } else {
      put_marker(edit frame, "G", :pale_ghost, theirs, "ghost", finish + 10)
    }
  }

  put_marker(edit frame, "Y", :hull, mine, "you", finish + 3)
}

fn put_marker(edit frame: Frame, letter: Str, ink: Ink, column: Int, name: Str, key_column: Int) {
  frame.put(column, 0, letter, ink.as_badge())
  frame.put(key_column, 0, letter, ink.as_badge())
  frame.put(key_column + 2, 0, name, Style {})
}

// The start line is in column 1, and the finish line in column `finish`.
fn column_of(distance: Int, finish: Int) -> Int {
  1 + min(distance, course_length) * (finish - 1) / course_length
}

// The columns of my marker and the other. If they'd be the same, the boat behind drops back by one.
fn side_by_side(mine: Int, theirs: Int, finish: Int) -> (Int, Int) {
  require mine >= 0 and theirs >= 0 and finish >= 1

  // Both are on the strip, neither hides the other, and the leader's is in front.
  claim 0 <= result.0 <= finish and 0 <= result.1 <= finish
  claim if mine >= theirs { result.0 > result.1 } else { result.0 < result.1 }

  (my_column, their_column) = (column_of(mine, finish), column_of(theirs, finish))
  if my_column != their_column {
    (my_column, their_column)
  } else if mine >= theirs {
    (my_column, their_column - 1)
  } else {
    (my_column - 1, their_column)
  }
}
