// The words and gauges of a race, and screens of every size. The view_ files test the rest.
import ./drummers { Drummable, sprint }
import ./player { Player, column, says, table_rows }

type Columns = Int where 0 <= it <= 250
type Rows = Int where 0 <= it <= 70
type Digit = Int where 0 <= it <= 9

type Action =
  | tap(wait_ms: u8)
  | taps_at_once
  | rest
  | restart
  | regatta
  | digit(Digit)
  | resize(Columns, Rows)

test "the first screen says how to play" {
  var player = Player {}
  screen = player.screen()
  for words in ["Tap space", "200 m to go", "No ghost yet", "q quit", "L  late", "g regatta"] {
    expect screen.contains(words)
  }

  expect says(screen, ["press g for a regatta", "1 to 4 to pick a round"])
}

test "a beat has the time of its key, even between frames" {
  var player = Player {}
  _ = player.press(" ", 743ms)
  _ = player.press(" ", 7ms)
  expect player.press(" ").contains("999+/min")
  expect player.game.race.drum.beats == [0s, 743ms, 750ms]
}

test "the screen shows the tempo, and says when it's too fast" {
  var player = Player {}
  player.play(:even(750ms), :taps(8))
  expect player.screen().contains("Drum   80/min ==========█")
  expect player.screen().contains("Together! A touch faster")
  player.play(:even(500ms), :taps(8))
  expect player.screen().contains("Too fast! Ease off to 80")
}

test "the drum shows no tempo before the first beat, or once two beats have been missed" {
  var player = Player {}
  expect player.screen().contains("Drum   --/min")
  player.play(:even(750ms), :taps(7))
  _ = player.press(" ", 700ms)
  expect player.press("", 700ms).contains("Drum   80/min")
  expect says(player.press("", 200ms), ["Drum   --/min", "Give us a beat!"])
}

test "when I slow down, the call says that the crew is ahead of me, until it has settled" {
  var player = Player {}
  player.play(:even(750ms), :taps(8))
  _ = player.press(" ", 1s)
  expect says(player.press(" ", 500ms), ["Drum   60/min", "They're ahead of you"])
  _ = player.press("", 500ms)
  _ = player.press(" ", 1s)
  expect player.press(" ", 500ms).contains("Together! A touch faster")
}

test "the status line has the figures of a race, which doesn't count if I leave it while ahead" {
  var player = Player {}
  player.play(:even(750ms))
  _ = player.press("r")
  player.play(:even(700ms), :taps(20))
  figures = ["14.00 s", "166 m to go", "10.2 km/h", "Together  94%", "Ghost 2.2 m behind"]
  expect says(player.screen().lines()[0], figures)
  expect player.press("r").contains("Time to beat: 73.49 s")
}

test "a small terminal loses the strip and the table before the result" {
  var player = Player {}
  player.play(:even(1m / 80))
  _ = player.press("r")
  player.play(:even(1m / 60))
  for rows in 5..=24 {
    for columns in [28, 40, 44, 60, 80] {
      player.session.resize((columns, rows))
      screen = player.screen()
      expect screen.contains("The ghost won by 24.")
      expect table_rows(screen).size == if screen.contains("Gap") { 4 } else { 0 }
      expect screen.contains("Y you  G ghost") == (rows == 24 and columns >= 60)
    }
  }
}

test "resizing the terminal doesn't change a race" {
  var player = Player {}
  player.session.resize((160, 48))
  _ = player.press("2")
  for size in [(40, 12), (80, 24)] {
    player.play(:even(750ms), :taps(20))
    player.session.resize(size)
  }

  lost = player.race(:even(750ms))
  expect lost.contains("The Firecrackers won by 6.72 s")
  expect column(lost, 0) == ["20.15", "37.93", "55.71", "73.49"]
  expect column(lost, 1) == ["17.11", "35.11", "50.94", "66.77"]
  expect column(lost, 4) == ["92", "94", "94", "94"]
}

test "at 80 by 24, every card fits, and none hides my boat" {
  set_time_limit(120s)
  var player = Player {}
  for keys in ["", "r", "g", "r", "r", "r"] {
    _ = player.press(keys)
    player.expect_card_above_boat()
    player.play(:rising(sprint))
    player.expect_card_above_boat()
  }

  _ = player.press("g")
  for keys in [" r", "r r"] {
    expect player.press(keys).contains("You gave up")
    player.expect_card_above_boat()
  }
}

test "any keys, at any size, can be drawn" (actions: [Action; 8]) {
  var player = Player {}
  for action in actions {
    _ = match action {
      :tap(wait_ms) => player.press(" ", 3ms * wait_ms)
      :taps_at_once => player.press("    ")
      :rest => player.press("", 1s)
      :restart => player.press("r")
      :regatta => player.press("g")
      :digit(digit) => player.press("{digit}")
      :resize(columns, rows) => {
        player.session.resize((columns, rows))
        player.screen()
      }
    }
  }

  expect not player.session.has_quit()
}
