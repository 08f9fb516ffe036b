// What the screen shows, and what each key does.
import extra/term_ui as ui
import ./boat { meter }
import ./game { Game }
import ./scene
import ./units { per_minute }

const frame_time = 25ms

// This runs again after every key or timer, so the state only changes inside a handler.
pub fn show(edit game: Game, has_color: Bool) {
  if ui.every("frame", frame_time) { game.catch_up(ui.elapsed()) }
  if ui.is_pressed(:char(' '), help: "drum") {
    // A beat is timed by its key, and not by the last frame.
    game.catch_up(ui.elapsed())
    game.beat()
  }

  if ui.is_pressed(:char('r'), help: "restart") { game.restart() }
  if ui.is_pressed(:char('q'), help: "quit") { ui.quit() }

  cue = game.race.cue()
  ui.label(if cue is some(heard) { "Drum {heard.tempo / per_minute}/min" } else { "Drum silent" })
  ui.label("{game.race.boat.distance / meter} m")
  ui.canvas((edit frame) => scene.paint(edit frame, game, has_color))
  ui.key_help()
}
