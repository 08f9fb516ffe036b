// The finish card, the strip and the status line all tell the same result.
import ./drummers { Drummable, Rise, gentle_rise }
import ./player { Player, are_near, column, markers, says, table_rows, track }

type GapMillis = Int where 400 <= it <= 1000
type StripColumns = Int where 60 <= it <= 250

// Races the ghost of one even beat with another, and expects the strip and the status line to agree
// with the card. Returns the last screen.
fn expect_one_result(ghost_gap: Duration, my_gap: Duration, columns: Int = 80) -> Text {
  var player = Player {}
  for gap in [ghost_gap, my_gap] {
    player.game.restart()
    player.game.play(:even(gap))
  }

  // A narrower terminal would cut off the end of the status line.
  whole = player.screen()
  last_words = if whole.contains("You beat the ghost by") { "behind" } else { "Ghost has finished" }
  expect whole.lines()[0].trim().ends_with(last_words)

  player.session.resize((columns, 24))
  screen = player.screen()
  if screen.contains("The ghost won by") {
    expect track(screen).ends_with("YG") and not screen.contains("m behind")
  } else {
    expect screen.contains("You beat the ghost by") or screen.contains("A dead heat")
    expect track(screen).ends_with("Y") and markers(screen) == "GY"
    expect not screen.contains("m ahead")
  }

  screen
}

test "each result is told against the ghost" {
  var player = Player {}
  expect player.race(:even(800ms)).contains("That run is now your ghost")
  best = player.game.race.now.float_seconds().to_fixed(2)
  expect player.press("r").contains("Time to beat: {best} s")
  expect player.race(:even(800ms)).contains("A dead heat")

  _ = player.press("r")
  player.play(:even(900ms), :taps(20))
  expect player.screen().contains("m ahead")
  expect player.race(:even(900ms)).contains("The ghost won by")

  _ = player.press("r")
  screen = player.race(:even(700ms))
  expect screen.contains("A new best!") and screen.contains("m behind")
}

test "the table has only my figures in the first race, and the ghost's beside them in the next" {
  var player = Player {}
  player.play(:even(1m / 80), :taps(27))
  player.play(:even(1m / 130), :taps(13))
  first = player.race(:even(1m / 80))
  expect are_near(column(first, 0), [20.15, 42.44, 60.23, 78.0])
  expect are_near(column(first, 1), [91.0, 68.0, 93.0, 93.0], 3.0)
  expect table_rows(first).all(row => row.size == 2) and not first.contains("Gap")
  expect first.contains("Finished in {column(first, 0)[3]} s")

  _ = player.press("r")
  second = player.race(:even(1m / 80))
  expect column(second, 1) == column(first, 0)
  expect column(second, 2)[0] == "0.00" and are_near(column(second, 2)[1..], [4.5, 4.5, 4.5])
  expect column(second, 3) == ["level", "ahead", "ahead", "ahead"]
  expect second.contains("You beat the ghost by {column(second, 2)[3]} s")
}

test "a rival that beat me stays in front on the strip" {
  var player = Player {}
  _ = player.press("g")
  lost = player.race(:even(820ms))
  expect says(lost, ["Finished in 80.21 s", "The Mill Ducks won by 6.72 s"])
  expect track(lost).ends_with("YR")
}

test "a ghost that beat me stays in front on the strip" {
  var player = Player {}
  expect player.race(:even(760ms)).contains("Finished in 74.50 s")
  _ = player.press("r")
  lost = player.race(:even(780ms))
  expect says(lost, ["Finished in 76.46 s", "The ghost won by 1.96 s"])
  expect track(lost).ends_with("YG")
}

test "when I win, my marker is on the finish line, and the ghost's is behind it" {
  var player = Player {}
  player.play(:even(780ms))
  _ = player.press("r")
  won = player.race(:even(760ms))
  expect won.contains("You beat the ghost by 1.96 s")
  expect track(won).ends_with("Y") and markers(won) == "GY"
}

test "after a dead heat with the ghost, my marker is in front" {
  var player = Player {}
  player.play(:even(760ms))
  _ = player.press("r")
  tie = player.race(:even(760ms))
  expect tie.contains("A dead heat") and track(tie).ends_with("GY")
}

test "the strip tells a dead heat with the Herons from a narrow loss" {
  set_time_limit(120s)
  var player = Player {}
  for keys in ["g", "r"] {
    _ = player.press(keys)
    player.play(:rising(gentle_rise))
  }

  _ = player.press("r")
  tie = player.race(:rising(gentle_rise))
  expect tie.contains("A dead heat with the Herons") and track(tie).ends_with("RY")

  _ = player.press("r")
  lost = player.race(:rising(Rise { ..gentle_rise, top: 119 }))
  expect lost.contains("The Herons won by 0.") and track(lost).ends_with("YR")
}

test "after a narrow win, the status line says that the ghost is just behind" {
  var player = Player {}
  expect player.race(:even(759_880us)).contains("Finished in 74.51 s")
  _ = player.press("r")
  expect says(player.race(:even(760ms)), ["You beat the ghost by 0.01 s", "Ghost just behind"])
}

test "after a narrow win, the status line says that the rival is just behind" {
  var player = Player {}
  _ = player.press("2")
  won = player.race(:even(676_100us))
  expect says(won, ["You beat the Firecrackers by 0.01 s", "Firecrackers just behind"])
}

test "the status line says level at the start, and that the rival has finished after a dead heat" {
  var player = Player {}
  expect player.press("1").contains("Level with the Mill Ducks")
  tie = player.race(:even(750ms))
  expect says(tie, ["Finished in 73.49 s", "A dead heat", "Mill Ducks have finished"])
}

test "the screen shows one result, whoever wins" (gaps: [GapMillis; 2], columns: StripColumns) {
  set_time_limit(120s)
  _ = expect_one_result(1ms * gaps[0], 1ms * gaps[1], columns)
}

test "the screen shows one result of a photo finish, or of a dead heat with different beats" {
  set_time_limit(120s)
  var screens = List<Text>()
  for n in -6..=6 {
    nearly = 760ms + 30us * n
    screens.extend([expect_one_result(760ms, nearly), expect_one_result(nearly, 760ms)])
  }

  expect screens.any(screen => screen.contains("You beat the ghost by 0.01 s"))
  expect screens.any(screen => screen.contains("The ghost won by 0.01 s"))

  // Only two of the dead heats have the very same beats.
  expect screens.count(screen => screen.contains("A dead heat")) > 2
}
