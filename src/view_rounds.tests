// Picking a round with the keys 1 to 4, and what that means for the title.
import ./drummers { Drummable, gentle_rise, sprint }
import ./player { Player, column, is_fresh_start, says }
import ./rival { Rival }

const no_title_words = "No title this time. Press 1 to race all four rounds"

test "1 to 4 pick a round at the start line, and the other digits do nothing" {
  var player = Player {}
  first = player.screen()
  for digit in ["0", "5", "6", "7", "8", "9"] { expect player.press(digit) == first }

  semi = player.press("3")
  expect is_fresh_start(semi, "semi-final") and semi.contains("You race the Herons")
  heat = player.press("1")
  expect is_fresh_start(heat, "heat") and heat.contains("You race the Mill Ducks")
  expect player.press("g") == first
}

test "from a round that I picked, a loss uses my second chance, and a win takes me on" {
  var player = Player {}
  _ = player.press("2")
  expect says(player.race(:even(750ms)), ["Finished in 73.49 s", "The Firecrackers won by 6.72 s"])
  _ = player.press("r")
  won = player.race(:rising(gentle_rise))
  expect says(won, ["Finished in 57.92 s", "You beat the Firecrackers by 8.85 s"])
  expect says(player.press("r"), ["Regatta: the semi-final", "used your second chance"])
}

test "when the Golden Dragons put me out, 4 gives me another go at them" {
  var player = Player {}
  _ = player.press("4")
  lost = player.race(:rising(gentle_rise))
  expect column(lost, 1)[3] == "54.29" and lost.contains("The Golden Dragons won by 3.63 s")
  expect player.press("r r").contains("You're out")
  expect is_fresh_start(player.press("4"), "final")
  expect says(player.press("g"), ["Time to beat: 57.92 s", "1 to 4 to pick a round"])
}

test "a round that I pick after giving up has a new second chance" {
  var player = Player {}
  expect says(player.press("g r"), ["You gave up", "The Mill Ducks won the heat"])
  expect is_fresh_start(player.press("2"), "quarter-final")
}

test "digits that I press ten seconds in leave a dead heat with the Herons as it was" {
  var player = Player {}, theirs = Rival.herons.run()
  _ = player.press("3")
  for due in theirs.drum.beats[1..] + [theirs.now] {
    now = player.game.race.now
    if now < 10s <= due {
      _ = player.press(" ", 10s - now)
      _ = player.press("14", due - 10s)
    } else {
      _ = player.press(" ", due - now)
    }
  }

  expect player.game.race == theirs
  expect says(player.screen(), ["Finished in 57.92 s", "A dead heat with the Herons"])
  expect is_fresh_start(player.press("r"), "semi-final")
}

test "with no regatta, a digit does nothing until the finish card" {
  var player = Player {}
  player.play(:even(760ms), :taps(6))
  before = player.press(" ", 440ms)
  expect player.game.race.now == 5s and player.press("2") == before
  _ = player.press("", 320ms)
  expect says(player.race(:even(760ms)), ["Finished in 74.50 s", "No ghost yet"])
  expect is_fresh_start(player.press("2"), "quarter-final")
  expect player.press("g").contains("Time to beat: 74.50 s")
}

test "no digit changes a race that's on, whoever it's against" {
  start = each("", "g", "4", "2 rr")
  var players = [Player {}, Player {}]
  for edit player in players { _ = player.press(start) }
  for wait in [0s, 750ms, 3ms] {
    for n, digits in ["", "0123456789"] {
      _ = players[n].press(" ", wait)
      _ = players[n].press(digits, 100ms)
    }

    expect players[0].screen() == players[1].screen()
    expect players[0].game.race == players[1].game.race
    expect players[0].game.opponent == players[1].game.opponent
  }
}

test "the card only says that I won the regatta if I beat all four rivals" {
  set_time_limit(120s)
  digit = each(1..=4)
  var player = Player {}
  for round in digit..=4 {
    start = player.press(if round == digit { "{digit}" } else { "r" })
    expect start.contains("No title") == (digit > 1)
    player.expect_card_above_boat()
    expect player.race(:rising(sprint)).contains("You beat the")
  }

  won = player.screen()
  expect says(won, ["You beat the Golden Dragons", "g regatta"])
  expect won.contains("CHAMPIONS") == (digit == 1)
  expect won.contains("You won the regatta") == (digit == 1)
  expect won.contains("You won the final") == (digit > 1)
  player.expect_card_above_boat()

  finished = copy player.game
  for (key, next) in [("r", "Time to beat: 52."), ("g", "the heat"), ("3", "the semi-final")] {
    player.game = finished
    expect says(player.press(key), [next, "200 m to go"])
  }
}

test "after three wins, the final's start card says that there's no title if I get there by 4" {
  set_time_limit(120s)
  var player = Player {}
  for key in ["g", "r", "r"] {
    expect not player.press(key).contains("No title")
    expect player.race(:rising(sprint)).contains("Finished in 52.19 s")
  }

  three_wins = copy player.game
  expect says(player.press("4"), ["Regatta: the final", no_title_words])
  player.expect_card_above_boat()
  heat = player.press("1")
  expect is_fresh_start(heat, "heat") and not heat.contains("No title")

  player.game = three_wins
  final = player.press("r")
  expect is_fresh_start(final, "final") and not final.contains("No title")
  expect player.race(:rising(sprint)).contains("CHAMPIONS")
}

test "a regatta that I began with 2 still has no title after a loss, and after a win" {
  var player = Player {}
  expect player.press("2").contains(no_title_words)
  expect says(player.press(" rr"), ["the quarter-final", no_title_words, "used your second chance"])
  player.play(:rising(sprint))
  expect says(player.press("r"), ["the semi-final", no_title_words, "used your second chance"])
}
