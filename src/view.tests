// A Session runs the view with no terminal.

test "the screen shows the tempo that's tapped" {
  var game = Game.new(), session = ui.Session.new((80, 24)), screen = ""
  for _ in 0..2 {
    session.advance(750ms)
    session.send_keys(" ")
    frame =
      session.render((edit provider) => with ui.View = edit provider { show(edit game, true) })
    screen = frame.text()
  }

  expect screen.contains("Drum 80/min")
}
