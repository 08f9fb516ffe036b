// What the screen shows, and what each key does.
import colors { ColorSupport }
import extra/term_ui as ui
import extra/tui { Run }
import ./game { Game }
import ./hud
import ./scene

const frame_time = 25ms

// This runs again after every key or timer, so the state only changes inside a handler.
pub fn show(edit game: Game, palette: ColorSupport) {
  if ui.every("frame", frame_time) { game.catch_up(ui.elapsed()) }
  if ui.is_pressed(:char(' ')) {
    // A beat is timed by its key, and not by the last frame.
    game.catch_up(ui.elapsed())
    game.beat()
  }

  if ui.is_pressed(:char('r')) { game.restart() }
  if ui.is_pressed(:char('q')) { ui.quit() }

  line(hud.status(game))
  ui.canvas((edit frame) => {
    scene.paint(edit frame, game, palette)
    hud.paint_card(edit frame, hud.card(game))
  })

  line(hud.tempo_gauge(game))
  line(hud.legend())
}

// One row that never wraps, so that the river doesn't jump when the words change.
fn line(runs: [Run]) {
  ui.canvas(height: :fixed(1), (edit frame) => frame.put_row(0, 0, runs))
}
