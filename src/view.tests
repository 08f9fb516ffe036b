// A Session runs the view with no terminal.

import extra/tui { Frame }
import ./drummers { Drummable, Drummer, Progress, Rise, gentle_rise, sprint }
import ./keyboard { KeyLog }

type Player {
  game: Game = Game.new(),
  session: ui.Session = ui.Session.new((80, 24)),
  log: KeyLog = KeyLog.new(),
  clock: Duration = 0s,
  // The screen as it was last drawn.
  shown: Text = "",
}

fn Player.screen(edit self) -> Text {
  frame = @session.render((edit provider) => with ui.View = edit provider {
    show(edit @game, :ansi256, () => @log.take_inputs())
  })

  @shown = frame.text()
  @shown
}

// Presses the keys, and returns the screen as it is `wait` later.
fn Player.press(edit self, keys: Str, wait: Duration = 0s) -> Text {
  @send(keys)
  @wait_until(@clock + wait)
  @shown
}

fn Player.send(edit self, keys: Str) {
  @log.note(keys, @clock)
  @session.send_keys(keys)
  _ = @screen()
}

Player is Drummable {
  fn tap(edit self) { @send(" ") }

  fn wait_until(edit self, clock: Duration) {
    @log.note([], clock)
    @session.advance(clock - replace(edit @clock, clock))
    _ = @screen()
  }

  fn progress(self) -> Progress { Progress { ..@game.progress(), clock: @clock } }
}

// Taps to the finish, and returns the screen.
fn Player.race(edit self, drummer: Drummer, hand: [Int] = [0]) -> Text {
  @play(drummer, hand: hand)
  @screen()
}

// The words and figures in each row of the finish card's table, after the distance.
fn table_rows(screen: Str) -> List<List<Text>> {
  screen.lines().filter_map(line => {
    (_, after) = line.cut_text("0 m  ")
    (figures, end) = (try after).cut('%')
    end.map(_ => figures.words().map(word => copy word))
  })
}

// With another boat, the columns are my time, its time, the gap, a word for that and "Together".
fn column(screen: Str, at: Int) -> List<Text> { table_rows(screen).map(row => row[at]) }

fn are_near(shown: [Text], wanted: [F64], tolerance: F64 = 0.2) -> Bool {
  shown.size == wanted.size and every n in 0..shown.size {
    shown[n].to_float() is some(figure) and (figure - wanted[n]).abs() <= tolerance
  }
}

test "the first screen says how to play" {
  var player = Player {}
  screen = player.screen()
  for words in ["Tap space", "200 m to go", "No ghost yet", "q quit", "L  late", "g regatta"] {
    expect screen.contains(words)
  }

  expect says(screen, ["press g for a regatta", "1 to 4 to pick a round"])
}

test "a beat has the time of its key, even between frames" {
  var player = Player {}
  _ = player.press(" ", 743ms)
  _ = player.press(" ", 7ms)
  expect player.press(" ").contains("999+/min")
  expect player.game.race.drum.beats == [0s, 743ms, 750ms]
}

test "the screen shows the tempo, and says when it's too fast" {
  var player = Player {}
  player.play(:even(750ms), :taps(8))
  expect player.screen().contains("Drum   80/min ==========█")
  expect player.screen().contains("Together! A touch faster")
  player.play(:even(500ms), :taps(8))
  expect player.screen().contains("Too fast! Ease off to 80")
}

test "each result is told against the ghost" {
  var player = Player {}
  expect player.race(:even(800ms)).contains("That run is now your ghost")
  best = player.game.race.now.float_seconds().to_fixed(2)
  expect player.press("r").contains("Time to beat: {best} s")
  expect player.race(:even(800ms)).contains("A dead heat")

  _ = player.press("r")
  player.play(:even(900ms), :taps(20))
  expect player.screen().contains("m ahead")
  expect player.race(:even(900ms)).contains("The ghost won by")

  _ = player.press("r")
  screen = player.race(:even(700ms))
  expect screen.contains("A new best!") and screen.contains("m behind")
}

test "the table has only my figures in the first race, and the ghost's beside them in the next" {
  var player = Player {}
  player.play(:even(1m / 80), :taps(27))
  player.play(:even(1m / 130), :taps(13))
  first = player.race(:even(1m / 80))
  expect are_near(column(first, 0), [20.15, 42.44, 60.23, 78.0])
  expect are_near(column(first, 1), [91.0, 68.0, 93.0, 93.0], 3.0)
  expect table_rows(first).all(row => row.size == 2) and not first.contains("Gap")
  expect first.contains("Finished in {column(first, 0)[3]} s")

  _ = player.press("r")
  second = player.race(:even(1m / 80))
  expect column(second, 1) == column(first, 0)
  expect column(second, 2)[0] == "0.00" and are_near(column(second, 2)[1..], [4.5, 4.5, 4.5])
  expect column(second, 3) == ["level", "ahead", "ahead", "ahead"]
  expect second.contains("You beat the ghost by {column(second, 2)[3]} s")
}

test "a small terminal loses the strip and the table before the result" {
  var player = Player {}
  player.play(:even(1m / 80))
  _ = player.press("r")
  player.play(:even(1m / 60))
  for rows in 5..=24 {
    for columns in [28, 40, 44, 60, 80] {
      player.session.resize((columns, rows))
      screen = player.screen()
      expect screen.contains("The ghost won by 24.")
      expect table_rows(screen).size == if screen.contains("Gap") { 4 } else { 0 }
      expect screen.contains("Y you  G ghost") == (rows == 24 and columns >= 60)
    }
  }
}

fn says(screen: Str, phrases: [Str]) -> Bool { phrases.all(phrase => screen.contains(phrase)) }

// The strip's course, as far as the finish line.
fn track(screen: Str) -> Text { screen.lines()[1].cut_text("  Y you").0 }

// The strip's markers, from the start line to the finish.
fn markers(screen: Str) -> Text {
  track(screen).replace("-", "").replace("+", "").replace("|", "").trim()
}

test "a rival that beat me stays in front on the strip" {
  var player = Player {}
  _ = player.press("g")
  lost = player.race(:even(820ms))
  expect says(lost, ["Finished in 80.21 s", "The Mill Ducks won by 6.72 s"])
  expect track(lost).ends_with("YR")
}

test "a ghost that beat me stays in front on the strip" {
  var player = Player {}
  expect player.race(:even(760ms)).contains("Finished in 74.50 s")
  _ = player.press("r")
  lost = player.race(:even(780ms))
  expect says(lost, ["Finished in 76.46 s", "The ghost won by 1.96 s"])
  expect track(lost).ends_with("YG")
}

test "when I win, my marker is on the finish line, and the ghost's is behind it" {
  var player = Player {}
  player.play(:even(780ms))
  _ = player.press("r")
  won = player.race(:even(760ms))
  expect won.contains("You beat the ghost by 1.96 s")
  expect track(won).ends_with("Y") and markers(won) == "GY"
}

test "after a dead heat with the ghost, my marker is in front" {
  var player = Player {}
  player.play(:even(760ms))
  _ = player.press("r")
  tie = player.race(:even(760ms))
  expect tie.contains("A dead heat") and track(tie).ends_with("GY")
}

test "after a narrow win, the status line says that the ghost is just behind" {
  var player = Player {}
  expect player.race(:even(759_880us)).contains("Finished in 74.51 s")
  _ = player.press("r")
  expect says(player.race(:even(760ms)), ["You beat the ghost by 0.01 s", "Ghost just behind"])
}

test "after a narrow win, the status line says that the rival is just behind" {
  var player = Player {}
  _ = player.press("2")
  won = player.race(:even(676_100us))
  expect says(won, ["You beat the Firecrackers by 0.01 s", "Firecrackers just behind"])
}

test "the status line says level at the start, and that the rival has finished after a dead heat" {
  var player = Player {}
  expect player.press("1").contains("Level with the Mill Ducks")
  tie = player.race(:even(750ms))
  expect says(tie, ["Finished in 73.49 s", "A dead heat", "Mill Ducks have finished"])
}

test "the strip tells a dead heat with the Herons from a narrow loss" {
  set_time_limit(120s)
  var player = Player {}
  for keys in ["g", "r"] {
    _ = player.press(keys)
    player.play(:rising(gentle_rise))
  }

  _ = player.press("r")
  tie = player.race(:rising(gentle_rise))
  expect tie.contains("A dead heat with the Herons") and track(tie).ends_with("RY")

  _ = player.press("r")
  lost = player.race(:rising(Rise { ..gentle_rise, top: 119 }))
  expect lost.contains("The Herons won by 0.") and track(lost).ends_with("YR")
}

// Races the ghost of one even beat with another, and expects the strip and the status line to agree
// with the card. Returns the last screen.
fn expect_one_result(ghost_gap: Duration, my_gap: Duration, columns: Int = 80) -> Text {
  var player = Player {}
  for gap in [ghost_gap, my_gap] {
    player.game.restart()
    player.game.play(:even(gap))
  }

  // A narrower terminal would cut off the end of the status line.
  whole = player.screen()
  last_words = if whole.contains("You beat the ghost by") { "behind" } else { "Ghost has finished" }
  expect whole.lines()[0].trim().ends_with(last_words)

  player.session.resize((columns, 24))
  screen = player.screen()
  if screen.contains("The ghost won by") {
    expect track(screen).ends_with("YG") and not screen.contains("m behind")
  } else {
    expect screen.contains("You beat the ghost by") or screen.contains("A dead heat")
    expect track(screen).ends_with("Y") and markers(screen) == "GY"
    expect not screen.contains("m ahead")
  }

  screen
}

type GapMillis = Int where 400 <= it <= 1000
type StripColumns = Int where 60 <= it <= 250

test "the screen shows one result, whoever wins" (gaps: [GapMillis; 2], columns: StripColumns) {
  set_time_limit(120s)
  _ = expect_one_result(1ms * gaps[0], 1ms * gaps[1], columns)
}

test "the screen shows one result of a photo finish, or of a dead heat with different beats" {
  set_time_limit(120s)
  var screens = List<Text>()
  for n in -6..=6 {
    nearly = 760ms + 30us * n
    screens.extend([expect_one_result(760ms, nearly), expect_one_result(nearly, 760ms)])
  }

  expect screens.any(screen => screen.contains("You beat the ghost by 0.01 s"))
  expect screens.any(screen => screen.contains("The ghost won by 0.01 s"))

  // Only two of the dead heats have the very same beats.
  expect screens.count(screen => screen.contains("A dead heat")) > 2
}

test "a regatta is won, through a dead heat and a lost final" {
  set_time_limit(120s)
  var player = Player {}
  expect says(player.press("g"), ["the heat", "Mill Ducks", "still have your second chance"])
  player.watch(:rising(gentle_rise), frame: 500ms, seen => {
    expect markers(seen.shown) is "RY" | "YR" and seen.shown.lines()[0].contains("Mill Ducks")
  })

  heat = player.screen()
  expect heat.lines()[0].contains("Mill Ducks")
  expect are_near(column(heat, 0), [19.33, 33.56, 46.09, 57.94])
  expect are_near(column(heat, 1), [20.15, 37.93, 55.71, 73.49])
  expect are_near(column(heat, 2)[3..], [15.55]) and markers(heat) == "RY"
  expect says(heat, [
    "You beat the Mill Ducks by {column(heat, 2)[3]} s",
    "r for the quarter-final",
  ])
  expect heat.contains("Mill Ducks 43.") or heat.contains("Mill Ducks 44.")

  expect says(player.press("r"), ["the quarter-final", "Firecrackers"])
  quarter = player.race(:rising(gentle_rise))
  expect are_near(column(quarter, 1), [17.11, 35.1, 50.93, 66.76])
  expect column(quarter, 3) == ["behind", "ahead", "ahead", "ahead"]
  expect says(quarter, ["You beat the Firecrackers", "r for the semi-final"])

  _ = player.press("r")
  tie = player.race(:rising(gentle_rise))
  expect says(tie, ["A dead heat with the Herons", "the semi-final again"])
  expect column(tie, 2) == ["0.00", "0.00", "0.00", "0.00"] and markers(tie) == "RY"
  expect says(player.press("r"), ["the semi-final", "Herons", "still have your second chance"])

  semi = player.race(:rising(sprint))
  expect are_near(column(semi, 0)[3..], [52.19]) and semi.contains("r for the final")
  _ = player.press("r")
  lost = player.race(:rising(gentle_rise))
  expect are_near(column(lost, 1)[3..], [54.29])
  expect says(lost, ["Golden Dragons won by {column(lost, 2)[3]} s", "You have a second chance"])
  expect track(lost).ends_with("YR")

  expect says(player.press("r"), ["the final", "Golden Dragons", "used your second chance"])
  won = player.race(:rising(sprint), [30, -30])
  expect says(won, ["You beat the Golden Dragons", "You won the regatta!", "CHAMPIONS"])
  expect says(player.press("r"), ["Time to beat: 52.", "Level with the ghost"])
  expect player.game.best is some(best) and (best.now - 52200ms).abs() <= 200ms
}

test "I race on after the rival has finished, and my own time becomes the ghost" {
  var player = Player {}
  _ = player.press("g")
  player.watch(:even(1m / 60), frame: 1s, seen => {
    expect seen.shown.contains("Mill Ducks have finished") == (seen.game.race.now >= 73490ms)
  })

  lost = player.screen()
  expect are_near(column(lost, 0)[3..], [97.85]) and column(lost, 1)[3] == "73.49"
  expect says(player.press("r"), ["used your second chance", "g leave regatta", "*  clash"])
  expect player.press("g").contains("Time to beat: {column(lost, 0)[3]} s")
  expect says(player.press("g"), ["the heat", "still have your second chance"])
}

test "giving up costs the second chance, and a later loss puts me out" {
  var player = Player {}
  _ = player.press("g")
  player.play(:even(770ms), :taps(13))
  before = player.screen()
  expect player.press("g") == before

  gave_up = player.press("r")
  expect says(gave_up, ["You gave up", "Mill Ducks won", "You have a second chance"])
  expect table_rows(gave_up).is_empty() and track(gave_up) == track(before)
  start = player.press("r")
  expect says(start, ["the heat", "used your second chance"]) and player.press("r") == start

  expect player.race(:rising(gentle_rise)).contains("You beat the Mill Ducks")
  _ = player.press("r")
  expect says(player.race(:even(1m / 80)), ["The Firecrackers won by", "You're out", "g regatta"])
  expect says(player.press("r"), ["Time to beat: 57.", "Level with the ghost"])
}

test "on the card that says I'm out, g begins a new regatta" {
  var player = Player {}
  _ = player.press("g")
  expect says(player.press(" r"), ["You gave up", "You have a second chance"])
  expect says(player.press("r r"), ["You gave up", "You're out"])
  start = player.press("g")
  expect says(start, ["Regatta: the heat", "200 m to go", "still have your second chance"])
}

test "a stop of five seconds moves neither boat, and leaves the rival's times as they were" {
  var player = Player {}
  _ = player.press("g")
  player.play(:even(700ms), :taps(20))
  before = player.screen().lines()[..2].join("\n")
  expect player.press("", 5s).starts_with(before)
  player.play(:even(700ms))
  expect column(player.screen(), 1) == ["20.15", "37.93", "55.71", "73.49"]
}

// It's the start line of that round, with the second chance unused.
fn is_fresh_start(screen: Str, round: Str) -> Bool {
  says(screen, ["Regatta: the {round}", "200 m to go", "still have your second chance"])
}

test "1 to 4 pick a round at the start line, and the other digits do nothing" {
  var player = Player {}
  first = player.screen()
  for digit in ["0", "5", "6", "7", "8", "9"] { expect player.press(digit) == first }

  semi = player.press("3")
  expect is_fresh_start(semi, "semi-final") and semi.contains("You race the Herons")
  heat = player.press("1")
  expect is_fresh_start(heat, "heat") and heat.contains("You race the Mill Ducks")
  expect player.press("g") == first
}

test "from a round that I picked, a loss uses my second chance, and a win takes me on" {
  var player = Player {}
  _ = player.press("2")
  expect says(player.race(:even(750ms)), ["Finished in 73.49 s", "The Firecrackers won by 6.72 s"])
  _ = player.press("r")
  won = player.race(:rising(gentle_rise))
  expect says(won, ["Finished in 57.92 s", "You beat the Firecrackers by 8.85 s"])
  expect says(player.press("r"), ["Regatta: the semi-final", "used your second chance"])
}

test "when the Golden Dragons put me out, 4 gives me another go at them" {
  var player = Player {}
  _ = player.press("4")
  lost = player.race(:rising(gentle_rise))
  expect column(lost, 1)[3] == "54.29" and lost.contains("The Golden Dragons won by 3.63 s")
  expect player.press("r r").contains("You're out")
  expect is_fresh_start(player.press("4"), "final")
  expect says(player.press("g"), ["Time to beat: 57.92 s", "1 to 4 to pick a round"])
}

test "the sprint beats the Golden Dragons, even with taps that are 30 ms off" {
  var player = Player {}
  _ = player.press("4")
  won = player.race(:rising(sprint), [-30, 30, -30, 30, 30, 30])
  expect won.contains("You beat the Golden Dragons") and are_near(column(won, 0)[3..], [52.19], 0.5)
}

test "digits that I press ten seconds in leave a dead heat with the Herons as it was" {
  var player = Player {}, theirs = Rival.herons.run()
  _ = player.press("3")
  for due in theirs.drum.beats[1..] + [theirs.now] {
    now = player.game.race.now
    if now < 10s <= due {
      _ = player.press(" ", 10s - now)
      _ = player.press("14", due - 10s)
    } else {
      _ = player.press(" ", due - now)
    }
  }

  expect player.game.race == theirs
  expect says(player.screen(), ["Finished in 57.92 s", "A dead heat with the Herons"])
  expect is_fresh_start(player.press("r"), "semi-final")
}

test "a round that I pick after giving up has a new second chance" {
  var player = Player {}
  expect says(player.press("g r"), ["You gave up", "The Mill Ducks won the heat"])
  expect is_fresh_start(player.press("2"), "quarter-final")
}

test "with no regatta, a digit does nothing until the finish card" {
  var player = Player {}
  player.play(:even(760ms), :taps(6))
  before = player.press(" ", 440ms)
  expect player.game.race.now == 5s and player.press("2") == before
  _ = player.press("", 320ms)
  expect says(player.race(:even(760ms)), ["Finished in 74.50 s", "No ghost yet"])
  expect is_fresh_start(player.press("2"), "quarter-final")
  expect player.press("g").contains("Time to beat: 74.50 s")
}

// Expects all of the card to be on the screen, and the river to be untouched from the tips of the
// player's paddles down.
fn Player.expect_card_above_boat(edit self) {
  shown = card.of(@game) else panic("there's no card")
  screen = @screen()
  expect ([shown.title] + shown.lines + shown.times).all(line => screen.contains(line))
  expect shown.prompt is some(prompt) and screen.contains(prompt)

  var river = Frame.new((80, 20))
  scene.paint(edit river, @game, :ansi256)
  frame = @session.render((edit provider) => with ui.View = edit provider {
    show(edit @game, :ansi256, () => [])
  })

  expect frame.runs()[12..22] == river.runs()[10..]
}

test "at 80 by 24, every card fits, and none hides my boat" {
  set_time_limit(120s)
  var player = Player {}
  for keys in ["", "r", "g", "r", "r", "r"] {
    _ = player.press(keys)
    player.expect_card_above_boat()
    player.play(:rising(sprint))
    player.expect_card_above_boat()
  }

  _ = player.press("g")
  for keys in [" r", "r r"] {
    expect player.press(keys).contains("You gave up")
    player.expect_card_above_boat()
  }
}

test "the card only says that I won the regatta if I beat all four rivals" {
  set_time_limit(120s)
  digit = each(1..=4)
  var player = Player {}
  for round in digit..=4 {
    start = player.press(if round == digit { "{digit}" } else { "r" })
    expect start.contains("No title") == (digit > 1)
    player.expect_card_above_boat()
    expect player.race(:rising(sprint)).contains("You beat the")
  }

  won = player.screen()
  expect says(won, ["You beat the Golden Dragons", "g regatta"])
  expect won.contains("CHAMPIONS") == (digit == 1)
  expect won.contains("You won the regatta") == (digit == 1)
  expect won.contains("You won the final") == (digit > 1)
  player.expect_card_above_boat()

  finished = copy player.game
  for (key, next) in [("r", "Time to beat: 52."), ("g", "the heat"), ("3", "the semi-final")] {
    player.game = finished
    expect says(player.press(key), [next, "200 m to go"])
  }
}

const no_title_words = "No title this time. Press 1 to race all four rounds"

test "after three wins, the final's start card says that there's no title if I get there by 4" {
  set_time_limit(120s)
  var player = Player {}
  for key in ["g", "r", "r"] {
    expect not player.press(key).contains("No title")
    expect player.race(:rising(sprint)).contains("Finished in 52.19 s")
  }

  three_wins = copy player.game
  expect says(player.press("4"), ["Regatta: the final", no_title_words])
  player.expect_card_above_boat()
  heat = player.press("1")
  expect is_fresh_start(heat, "heat") and not heat.contains("No title")

  player.game = three_wins
  final = player.press("r")
  expect is_fresh_start(final, "final") and not final.contains("No title")
  expect player.race(:rising(sprint)).contains("CHAMPIONS")
}

test "a regatta that I began with 2 still has no title after a loss, and after a win" {
  var player = Player {}
  expect player.press("2").contains(no_title_words)
  expect says(player.press(" rr"), ["the quarter-final", no_title_words, "used your second chance"])
  player.play(:rising(sprint))
  expect says(player.press("r"), ["the semi-final", no_title_words, "used your second chance"])
}

test "no digit changes a race that's on, whoever it's against" {
  start = each("", "g", "4", "2 rr")
  var players = [Player {}, Player {}]
  for edit player in players { _ = player.press(start) }
  for wait in [0s, 750ms, 3ms] {
    for n, digits in ["", "0123456789"] {
      _ = players[n].press(" ", wait)
      _ = players[n].press(digits, 100ms)
    }

    expect players[0].screen() == players[1].screen()
    expect players[0].game.race == players[1].game.race
    expect players[0].game.opponent == players[1].game.opponent
  }
}

test "the bottom row says what r and g do, all through a regatta" {
  var player = Player {}
  for (keys, r_does, g_does) in [
    ("3", "r give up", "g leave regatta"),
    (" r", "r go on", "g leave regatta"),
    ("r r", "r go on", "g regatta"),
    ("r", "r restart", "g regatta"),
  ] {
    expect says(player.press(keys).lines()[23], [r_does, g_does])
  }
}

test "the drum shows no tempo before the first beat, or once two beats have been missed" {
  var player = Player {}
  expect player.screen().contains("Drum   --/min")
  player.play(:even(750ms), :taps(7))
  _ = player.press(" ", 700ms)
  expect player.press("", 700ms).contains("Drum   80/min")
  expect says(player.press("", 200ms), ["Drum   --/min", "Give us a beat!"])
}

test "when I slow down, the call says that the crew is ahead of me, until it has settled" {
  var player = Player {}
  player.play(:even(750ms), :taps(8))
  _ = player.press(" ", 1s)
  expect says(player.press(" ", 500ms), ["Drum   60/min", "They're ahead of you"])
  _ = player.press("", 500ms)
  _ = player.press(" ", 1s)
  expect player.press(" ", 500ms).contains("Together! A touch faster")
}

test "the status line has the figures of a race, which doesn't count if I leave it while ahead" {
  var player = Player {}
  player.play(:even(750ms))
  _ = player.press("r")
  player.play(:even(700ms), :taps(20))
  figures = ["14.00 s", "166 m to go", "10.2 km/h", "Together  94%", "Ghost 2.2 m behind"]
  expect says(player.screen().lines()[0], figures)
  expect player.press("r").contains("Time to beat: 73.49 s")
}

test "a dead heat doesn't give my second chance back, and counts for my ghost" {
  var player = Player {}
  _ = player.press("1 rr")
  tie = player.race(:even(750ms))
  expect says(tie, ["A dead heat with the Mill Ducks", "Press r to race the heat again"])
  expect player.press("r").contains("You've used your second chance")
  expect player.press("g").contains("Time to beat: 73.49 s")
}

test "resizing the terminal doesn't change a race" {
  var player = Player {}
  player.session.resize((160, 48))
  _ = player.press("2")
  for size in [(40, 12), (80, 24)] {
    player.play(:even(750ms), :taps(20))
    player.session.resize(size)
  }

  lost = player.race(:even(750ms))
  expect lost.contains("The Firecrackers won by 6.72 s")
  expect column(lost, 0) == ["20.15", "37.93", "55.71", "73.49"]
  expect column(lost, 1) == ["17.11", "35.11", "50.94", "66.77"]
  expect column(lost, 4) == ["92", "94", "94", "94"]
}

type Columns = Int where 0 <= it <= 250
type Rows = Int where 0 <= it <= 70
type Digit = Int where 0 <= it <= 9

type Action =
  | tap(wait_ms: u8)
  | taps_at_once
  | rest
  | restart
  | regatta
  | digit(Digit)
  | resize(Columns, Rows)

test "any keys, at any size, can be drawn" (actions: [Action; 8]) {
  var player = Player {}
  for action in actions {
    _ = match action {
      :tap(wait_ms) => player.press(" ", 3ms * wait_ms)
      :taps_at_once => player.press("    ")
      :rest => player.press("", 1s)
      :restart => player.press("r")
      :regatta => player.press("g")
      :digit(digit) => player.press("{digit}")
      :resize(columns, rows) => {
        player.session.resize((columns, rows))
        player.screen()
      }
    }
  }

  expect not player.session.has_quit()
}
