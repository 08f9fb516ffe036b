// A Session runs the view with no terminal.

import ./keyboard { KeyLog }

type Player {
  game: Game = Game.new(),
  session: ui.Session = ui.Session.new((80, 24)),
  log: KeyLog = KeyLog.new(),
  clock: Duration = 0s,
}

fn Player.screen(edit self) -> Text {
  frame = @session.render((edit provider) => with ui.View = edit provider {
    show(edit @game, :ansi256, () => @log.take_inputs())
  })

  frame.text()
}

// Presses the keys, and returns the screen as it is `wait` later.
fn Player.press(edit self, keys: Str, wait: Duration = 0s) -> Text {
  @log.note(keys, @clock)
  @session.send_keys(keys)
  _ = @screen()
  @clock += wait
  @log.note([], @clock)
  @session.advance(wait)
  @screen()
}

fn Player.race_at(edit self, interval: Duration) -> Text {
  while @game.stage() != :finished { _ = @press(" ", interval) }
  @screen()
}

test "the first screen says how to play" {
  var player = Player {}
  screen = player.screen()
  for words in ["Tap space", "200 m to go", "No ghost yet", "q quit", "L  late"] {
    expect screen.contains(words)
  }
}

test "a beat has the time of its key, even between frames" {
  var player = Player {}
  _ = player.press(" ", 743ms)
  _ = player.press(" ", 7ms)
  expect player.press(" ").contains("999+/min")
  expect player.game.race.drum.beats == [0s, 743ms, 750ms]
}

test "the screen shows the tempo, and says when it's too fast" {
  var player = Player {}
  for _ in 0..8 { _ = player.press(" ", 750ms) }
  expect player.screen().contains("Drum   80/min ==========█")
  expect player.screen().contains("Together! A touch faster")
  for _ in 0..8 { _ = player.press(" ", 500ms) }
  expect player.screen().contains("Too fast! Ease off to 80")
}

test "each result is told against the ghost" {
  var player = Player {}
  expect player.race_at(800ms).contains("That run is now your ghost")
  best = player.game.race.now.float_seconds().to_fixed(2)
  expect player.press("r").contains("Time to beat: {best} s")
  expect player.race_at(800ms).contains("A dead heat")

  _ = player.press("r")
  for _ in 0..20 { _ = player.press(" ", 900ms) }
  expect player.screen().contains("m ahead")
  expect player.race_at(900ms).contains("The ghost won by")

  _ = player.press("r")
  screen = player.race_at(700ms)
  expect screen.contains("A new best!") and screen.contains("m behind")
}

type Columns = Int where 0 <= it <= 250
type Rows = Int where 0 <= it <= 70
type Action = tap(wait_ms: u8) | taps_at_once | rest | restart | resize(Columns, Rows)

test "any keys, at any size, can be drawn" (actions: [Action; 8]) {
  var player = Player {}
  for action in actions {
    _ = match action {
      :tap(wait_ms) => player.press(" ", 3ms * wait_ms)
      :taps_at_once => player.press("    ")
      :rest => player.press("", 1s)
      :restart => player.press("r")
      :resize(columns, rows) => {
        player.session.resize((columns, rows))
        player.screen()
      }
    }
  }

  expect not player.session.has_quit()
}
