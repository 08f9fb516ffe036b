// What the screen shows, and what each key does.
import extra/term_ui as ui
import ./drum { Drum }
import ./units { per_minute }

const frame_time = 25ms

// This runs again after every key or timer, so the state only changes inside a handler.
pub fn show(edit drum: Drum) {
  _ = ui.every("frame", frame_time)
  if ui.is_pressed(:char(' '), help: "drum") { drum.strike(ui.elapsed()) }
  if ui.is_pressed(:char('q'), help: "quit") { ui.quit() }

  cue = drum.cue(ui.elapsed())
  ui.label(if cue is some(heard) { "Drum {heard.tempo / per_minute}/min" } else { "Drum silent" })
  ui.key_help()
}
