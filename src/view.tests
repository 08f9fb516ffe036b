// A Session runs the view with no terminal.

import ./keyboard { KeyLog }

type Player {
  game: Game = Game.new(),
  session: ui.Session = ui.Session.new((80, 24)),
  log: KeyLog = KeyLog.new(),
  clock: Duration = 0s,
}

fn Player.screen(edit self) -> Text {
  frame = @session.render((edit provider) => with ui.View = edit provider {
    show(edit @game, :ansi256, () => @log.take_inputs())
  })

  frame.text()
}

// Presses the keys, and returns the screen as it is `wait` later.
fn Player.press(edit self, keys: Str, wait: Duration = 0s) -> Text {
  @log.note(keys, @clock)
  @session.send_keys(keys)
  _ = @screen()
  @clock += wait
  @log.note([], @clock)
  @session.advance(wait)
  @screen()
}

fn Player.race_at(edit self, interval: Duration) -> Text {
  while @game.stage() != :finished { _ = @press(" ", interval) }
  @screen()
}

// Taps to the finish. After a beat at t seconds, the next is due 60 / tempo(t) seconds later. The
// taps miss by `offs`, over and over. `watch` is given the screen just before each of them.
fn Player.race_with(
  edit self,
  tempo: fn(F64) -> F64,
  offs: [Duration],
  watch: fn(Game, Str),
) -> Text {
  var due = 0s, count = 0
  while @game.stage() != :finished {
    due += 1us * ((60e6 / tempo(due.float_seconds())).floor().to_int() else panic("no tempo"))
    count += 1
    screen = @press(" ", due + offs[count % offs.size] - offs[0] - @game.race.now)
    watch(@game, screen)
  }

  @screen()
}

fn Player.race(edit self, tempo: fn(F64) -> F64) -> Text {
  @race_with(tempo, [0s], (_, _) => {})
}

// The words and figures in each row of the finish card's table, after the distance.
fn table_rows(screen: Str) -> List<List<Text>> {
  screen.lines().filter_map(line => {
    (_, after) = line.cut_text("0 m  ")
    (figures, end) = (try after).cut('%')
    end.map(_ => figures.words().map(word => copy word))
  })
}

// With another boat, the columns are my time, its time, the gap, a word for that and "Together".
fn column(screen: Str, at: Int) -> List<Text> { table_rows(screen).map(row => row[at]) }

fn are_near(shown: [Text], wanted: [F64], tolerance: F64 = 0.2) -> Bool {
  shown.size == wanted.size and every n in 0..shown.size {
    shown[n].to_float() is some(figure) and (figure - wanted[n]).abs() <= tolerance
  }
}

test "the first screen says how to play" {
  var player = Player {}
  screen = player.screen()
  for words in ["Tap space", "200 m to go", "No ghost yet", "q quit", "L  late"] {
    expect screen.contains(words)
  }
}

test "a beat has the time of its key, even between frames" {
  var player = Player {}
  _ = player.press(" ", 743ms)
  _ = player.press(" ", 7ms)
  expect player.press(" ").contains("999+/min")
  expect player.game.race.drum.beats == [0s, 743ms, 750ms]
}

test "the screen shows the tempo, and says when it's too fast" {
  var player = Player {}
  for _ in 0..8 { _ = player.press(" ", 750ms) }
  expect player.screen().contains("Drum   80/min ==========█")
  expect player.screen().contains("Together! A touch faster")
  for _ in 0..8 { _ = player.press(" ", 500ms) }
  expect player.screen().contains("Too fast! Ease off to 80")
}

test "each result is told against the ghost" {
  var player = Player {}
  expect player.race_at(800ms).contains("That run is now your ghost")
  best = player.game.race.now.float_seconds().to_fixed(2)
  expect player.press("r").contains("Time to beat: {best} s")
  expect player.race_at(800ms).contains("A dead heat")

  _ = player.press("r")
  for _ in 0..20 { _ = player.press(" ", 900ms) }
  expect player.screen().contains("m ahead")
  expect player.race_at(900ms).contains("The ghost won by")

  _ = player.press("r")
  screen = player.race_at(700ms)
  expect screen.contains("A new best!") and screen.contains("m behind")
}

test "the table has only my figures in the first race, and the ghost's beside them in the next" {
  var player = Player {}
  first = player.race(t => if 20.0 <= t < 26.0 { 130.0 } else { 80.0 })
  expect are_near(column(first, 0), [20.15, 42.44, 60.23, 78.0])
  expect are_near(column(first, 1), [91.0, 68.0, 93.0, 93.0], 3.0)
  expect table_rows(first).all(row => row.size == 2) and not first.contains("Gap")
  expect first.contains("Finished in {column(first, 0)[3]} s")

  _ = player.press("r")
  second = player.race(_ => 80.0)
  expect column(second, 1) == column(first, 0)
  expect column(second, 2)[0] == "0.00" and are_near(column(second, 2)[1..], [4.5, 4.5, 4.5])
  expect column(second, 3) == ["level", "ahead", "ahead", "ahead"]
  expect second.contains("You beat the ghost by {column(second, 2)[3]} s")
}

test "a small terminal loses the strip and the table before the result" {
  var player = Player {}
  _ = player.race(_ => 80.0)
  _ = player.press("r")
  _ = player.race(_ => 60.0)
  for rows in 5..=24 {
    for columns in [28, 40, 44, 60, 80] {
      player.session.resize((columns, rows))
      screen = player.screen()
      expect screen.contains("The ghost won by 24.")
      expect table_rows(screen).size == if screen.contains("Gap") { 4 } else { 0 }
      expect screen.contains("Y you  G ghost") == (rows == 24 and columns >= 60)
    }
  }
}

type Columns = Int where 0 <= it <= 250
type Rows = Int where 0 <= it <= 70
type Action = tap(wait_ms: u8) | taps_at_once | rest | restart | resize(Columns, Rows)

test "any keys, at any size, can be drawn" (actions: [Action; 8]) {
  var player = Player {}
  for action in actions {
    _ = match action {
      :tap(wait_ms) => player.press(" ", 3ms * wait_ms)
      :taps_at_once => player.press("    ")
      :rest => player.press("", 1s)
      :restart => player.press("r")
      :resize(columns, rows) => {
        player.session.resize((columns, rows))
        player.screen()
      }
    }
  }

  expect not player.session.has_quit()
}
