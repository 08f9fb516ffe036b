// A player at a screen with no terminal, and ways to read that screen, for the view's tests.
import extra/term_ui as ui
import extra/tui { Frame }
import ./card
import ./drummers { Drummable, Drummer, Progress }
import ./game { Game }
import ./keyboard { KeyLog }
import ./scene
import ./view

pub data Player {
  game: Game = Game.new(),
  session: ui.Session = ui.Session.new((80, 24)),
  log: KeyLog = KeyLog.new(),
  clock: Duration = 0s,
  // The screen as it was last drawn.
  shown: Text = "",
}

pub fn Player.screen(edit self) -> Text {
  frame = @session.render((edit provider) => with ui.View = edit provider {
    view.show(edit @game, :ansi256, () => @log.take_inputs())
  })

  @shown = frame.text()
  @shown
}

// Presses the keys, and returns the screen as it is `wait` later.
pub fn Player.press(edit self, keys: Str, wait: Duration = 0s) -> Text {
  @send(keys)
  @wait_until(@clock + wait)
  @shown
}

fn Player.send(edit self, keys: Str) {
  @log.note(keys, @clock)
  @session.send_keys(keys)
  _ = @screen()
}

pub Player is Drummable {
  fn tap(edit self) { @send(" ") }

  fn wait_until(edit self, clock: Duration) {
    @log.note([], clock)
    @session.advance(clock - replace(edit @clock, clock))
    _ = @screen()
  }

  fn progress(self) -> Progress { Progress { ..@game.progress(), clock: @clock } }
}

// Taps to the finish, and returns the screen.
pub fn Player.race(edit self, drummer: Drummer, hand: [Int] = [0]) -> Text {
  @play(drummer, hand: hand)
  @screen()
}

// Expects all of the card to be on the screen, and the river to be untouched from the tips of the
// player's paddles down.
pub fn Player.expect_card_above_boat(edit self) {
  shown = card.of(@game) else panic("there's no card")
  screen = @screen()
  expect ([shown.title] + shown.lines + shown.times).all(line => screen.contains(line))
  expect shown.prompt is some(prompt) and screen.contains(prompt)

  var river = Frame.new((80, 20))
  scene.paint(edit river, @game, :ansi256)
  frame = @session.render((edit provider) => with ui.View = edit provider {
    view.show(edit @game, :ansi256, () => [])
  })

  expect frame.runs()[12..22] == river.runs()[10..]
}

pub fn says(screen: Str, phrases: [Str]) -> Bool { phrases.all(phrase => screen.contains(phrase)) }

// It's the start line of that round, with the second chance unused.
pub fn is_fresh_start(screen: Str, round: Str) -> Bool {
  says(screen, ["Regatta: the {round}", "200 m to go", "still have your second chance"])
}

// The strip's course, as far as the finish line.
pub fn track(screen: Str) -> Text { screen.lines()[1].cut_text("  Y you").0 }

// The strip's markers, from the start line to the finish.
pub fn markers(screen: Str) -> Text {
  track(screen).replace("-", "").replace("+", "").replace("|", "").trim()
}

// The words and figures in each row of the finish card's table, after the distance.
pub fn table_rows(screen: Str) -> List<List<Text>> {
  screen.lines().filter_map(line => {
    (_, after) = line.cut_text("0 m  ")
    (figures, end) = (try after).cut('%')
    end.map(_ => figures.words().map(word => copy word))
  })
}

// With another boat, the columns are my time, its time, the gap, a word for that and "Together".
pub fn column(screen: Str, at: Int) -> List<Text> { table_rows(screen).map(row => row[at]) }

pub fn are_near(shown: [Text], wanted: [F64], tolerance: F64 = 0.2) -> Bool {
  shown.size == wanted.size and every n in 0..shown.size {
    shown[n].to_float() is some(figure) and (figure - wanted[n]).abs() <= tolerance
  }
}
