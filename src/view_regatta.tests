// A regatta, as it's played from the keys.
import ./drummers { Drummable, gentle_rise, sprint }
import ./player { Player, are_near, column, markers, says, table_rows, track }

test "a regatta is won, through a dead heat and a lost final" {
  set_time_limit(120s)
  var player = Player {}
  expect says(player.press("g"), ["the heat", "Mill Ducks", "still have your second chance"])
  player.watch(:rising(gentle_rise), frame: 500ms, seen => {
    expect markers(seen.shown) is "RY" | "YR" and seen.shown.lines()[0].contains("Mill Ducks")
  })

  heat = player.screen()
  expect heat.lines()[0].contains("Mill Ducks")
  expect are_near(column(heat, 0), [19.33, 33.56, 46.09, 57.94])
  expect are_near(column(heat, 1), [20.15, 37.93, 55.71, 73.49])
  expect are_near(column(heat, 2)[3..], [15.55]) and markers(heat) == "RY"
  expect says(heat, [
    "You beat the Mill Ducks by {column(heat, 2)[3]} s",
    "r for the quarter-final",
  ])
  expect heat.contains("Mill Ducks 43.") or heat.contains("Mill Ducks 44.")

  expect says(player.press("r"), ["the quarter-final", "Firecrackers"])
  quarter = player.race(:rising(gentle_rise))
  expect are_near(column(quarter, 1), [17.11, 35.1, 50.93, 66.76])
  expect column(quarter, 3) == ["behind", "ahead", "ahead", "ahead"]
  expect says(quarter, ["You beat the Firecrackers", "r for the semi-final"])

  _ = player.press("r")
  tie = player.race(:rising(gentle_rise))
  expect says(tie, ["A dead heat with the Herons", "the semi-final again"])
  expect column(tie, 2) == ["0.00", "0.00", "0.00", "0.00"] and markers(tie) == "RY"
  expect says(player.press("r"), ["the semi-final", "Herons", "still have your second chance"])

  semi = player.race(:rising(sprint))
  expect are_near(column(semi, 0)[3..], [52.19]) and semi.contains("r for the final")
  _ = player.press("r")
  lost = player.race(:rising(gentle_rise))
  expect are_near(column(lost, 1)[3..], [54.29])
  expect says(lost, ["Golden Dragons won by {column(lost, 2)[3]} s", "You have a second chance"])
  expect track(lost).ends_with("YR")

  expect says(player.press("r"), ["the final", "Golden Dragons", "used your second chance"])
  won = player.race(:rising(sprint), [30, -30])
  expect says(won, ["You beat the Golden Dragons", "You won the regatta!", "CHAMPIONS"])
  expect says(player.press("r"), ["Time to beat: 52.", "Level with the ghost"])
  expect player.game.best is some(best) and (best.now - 52200ms).abs() <= 200ms
}

test "I race on after the rival has finished, and my own time becomes the ghost" {
  var player = Player {}
  _ = player.press("g")
  player.watch(:even(1m / 60), frame: 1s, seen => {
    expect seen.shown.contains("Mill Ducks have finished") == (seen.game.race.now >= 73490ms)
  })

  lost = player.screen()
  expect are_near(column(lost, 0)[3..], [97.85]) and column(lost, 1)[3] == "73.49"
  expect says(player.press("r"), ["used your second chance", "g leave regatta", "*  clash"])
  expect player.press("g").contains("Time to beat: {column(lost, 0)[3]} s")
  expect says(player.press("g"), ["the heat", "still have your second chance"])
}

test "giving up costs the second chance, and a later loss puts me out" {
  var player = Player {}
  _ = player.press("g")
  player.play(:even(770ms), :taps(13))
  before = player.screen()
  expect player.press("g") == before

  gave_up = player.press("r")
  expect says(gave_up, ["You gave up", "Mill Ducks won", "You have a second chance"])
  expect table_rows(gave_up).is_empty() and track(gave_up) == track(before)
  start = player.press("r")
  expect says(start, ["the heat", "used your second chance"]) and player.press("r") == start

  expect player.race(:rising(gentle_rise)).contains("You beat the Mill Ducks")
  _ = player.press("r")
  expect says(player.race(:even(1m / 80)), ["The Firecrackers won by", "You're out", "g regatta"])
  expect says(player.press("r"), ["Time to beat: 57.", "Level with the ghost"])
}

test "on the card that says I'm out, g begins a new regatta" {
  var player = Player {}
  _ = player.press("g")
  expect says(player.press(" r"), ["You gave up", "You have a second chance"])
  expect says(player.press("r r"), ["You gave up", "You're out"])
  start = player.press("g")
  expect says(start, ["Regatta: the heat", "200 m to go", "still have your second chance"])
}

test "a dead heat doesn't give my second chance back, and counts for my ghost" {
  var player = Player {}
  _ = player.press("1 rr")
  tie = player.race(:even(750ms))
  expect says(tie, ["A dead heat with the Mill Ducks", "Press r to race the heat again"])
  expect player.press("r").contains("You've used your second chance")
  expect player.press("g").contains("Time to beat: 73.49 s")
}

test "a stop of five seconds moves neither boat, and leaves the rival's times as they were" {
  var player = Player {}
  _ = player.press("g")
  player.play(:even(700ms), :taps(20))
  before = player.screen().lines()[..2].join("\n")
  expect player.press("", 5s).starts_with(before)
  player.play(:even(700ms))
  expect column(player.screen(), 1) == ["20.15", "37.93", "55.71", "73.49"]
}

test "the bottom row says what r and g do, all through a regatta" {
  var player = Player {}
  for (keys, r_does, g_does) in [
    ("3", "r give up", "g leave regatta"),
    (" r", "r go on", "g leave regatta"),
    ("r r", "r go on", "g regatta"),
    ("r", "r restart", "g regatta"),
  ] {
    expect says(player.press(keys).lines()[23], [r_does, g_does])
  }
}

test "the sprint beats the Golden Dragons, even with taps that are 30 ms off" {
  var player = Player {}
  _ = player.press("4")
  won = player.race(:rising(sprint), [-30, 30, -30, 30, 30, 30])
  expect won.contains("You beat the Golden Dragons") and are_near(column(won, 0)[3..], [52.19], 0.5)
}
