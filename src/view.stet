// What the screen shows, and what each key does.
import colors { ColorSupport }
import extra/term_ui as ui
import extra/tui { Run }
import ./card
import ./game { Game }
import ./hud
import ./keyboard { Input, game_keys }
import ./rival { Rival }
import ./scene
import ./strip

const frame_time = 25ms

// This runs again after every key or timer, so the state only changes inside a handler.
pub fn show(edit game: Game, palette: ColorSupport, take_inputs: fn() -> List<Input>) {
  if ui.every("frame", frame_time) or game_keys.chars.any(key => ui.is_pressed(:char(key))) {
    for input in take_inputs() { play(edit game, input) }
  }

  if ui.is_pressed(:char('q')) { ui.quit() }

  line(hud.status(game))
  ui.with_size((columns, rows) => {
    if columns >= strip.least_columns and rows > scene.full_rows {
      ui.canvas(height: :fixed(1), (edit frame) => strip.paint(edit frame, game))
    }

    ui.canvas((edit frame) => {
      scene.paint(edit frame, game, palette)
      if card.of(game) is some(shown) {
        card.paint(edit frame, shown, scene.rows_above_boat(frame))
      }
    })
  })

  line(hud.tempo_gauge(game))
  line(hud.legend(game))
}

// A key takes effect at the time that it arrived, however long ago that was.
fn play(edit game: Game, input: Input) {
  game.catch_up(input.time)
  match input.key {
    some(:char(' ')) => game.beat()
    some(:char('r')) => game.restart()
    some(:char('g')) => game.toggle_regatta()
    some(:char(digit)) if digit is '1'..='4' => game.pick_round(Rival.all[Int(digit) - Int('1')])
    else => {}
  }
}

// One row that never wraps, so that the river doesn't jump when the words change.
fn line(runs: [Run]) {
  ui.canvas(height: :fixed(1), (edit frame) => frame.put_row(0, 0, runs))
}
