// What the screen shows, and what each key does.
import colors { ColorSupport }
import extra/term_ui as ui
import extra/tui { Run }
import ./card
import ./command { Command }
import ./game { Game }
import ./hud
import ./keyboard { Input }
import ./scene
import ./strip

const frame_time = 25ms

// This runs again after every key or timer, so the state only changes inside a handler.
pub fn show(edit game: Game, palette: ColorSupport, take_inputs: fn() -> List<Input>) {
  is_frame_due = ui.every("frame", frame_time)
  pressed = Command.all.first_where(each => ui.is_pressed(:char(each.key)))
  if pressed == :quit {
    ui.quit()
  } else if is_frame_due or pressed is not none {
    for input in take_inputs() { play(edit game, input) }
  }

  line(hud.status(game))
  ui.with_size((columns, rows) => {
    if columns >= strip.least_columns and rows > scene.full_rows {
      ui.canvas(height: :fixed(1), (edit frame) => strip.paint(edit frame, game))
    }

    ui.canvas((edit frame) => {
      scene.paint(edit frame, game, palette)
      if card.of(game) is some(shown) {
        card.paint(edit frame, shown, scene.rows_above_boat(frame))
      }
    })
  })

  line(hud.tempo_gauge(game))
  line(hud.legend(game))
}

// A key takes effect at the time that it arrived, however long ago that was.
fn play(edit game: Game, input: Input) {
  game.catch_up(input.time)
  some(:char(key)) = input.key else return
  pressed = command.of(key) else return
  match pressed {
    :beat => game.beat()
    :restart => game.restart()
    :toggle_regatta => game.toggle_regatta()
    :pick_heat => game.pick_round(:mill_ducks)
    :pick_quarter_final => game.pick_round(:firecrackers)
    :pick_semi_final => game.pick_round(:herons)
    :pick_final => game.pick_round(:golden_dragons)
    // The inputs run ahead of the screen's library, so `show` quits when that gets to the key.
    // Otherwise q could overtake a Ctrl-C or a Ctrl-Z that was typed before it.
    :quit => {}
  }
}

// One row that never wraps, so that the river doesn't jump when the words change.
fn line(runs: [Run]) {
  ui.canvas(height: :fixed(1), (edit frame) => frame.put_row(0, 0, runs))
}
