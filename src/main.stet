// dragonboat
//
// Runs the game on the whole terminal until the player quits.
import cli
import io
import screen_io { ScreenIo }
import tasks
import terminal
import extra/term_ui as ui
import ./game { Game }
import ./keyboard { Keyboard }
import ./view

// Dragon Boat Drummer: tap Space to beat time for twenty paddlers.
data Options is cli.Cli {}

// How long the program has to finish after a signal such as SIGTERM.
const time_to_stop = 5s

fn run_view(edit game: Game) -> ui.Ending {
  palette = ScreenIo.palette()
  options = ui.Options { uses_mouse: false }
  ui.run(edit game, options, (edit draft, edit provider) => with ui.View = edit provider {
    view.show(edit draft, palette, () => Keyboard.take_inputs())
  })
}

// Takes over the terminal, runs the view until it ends, and then puts the terminal back.
fn run_on_screen(edit game: Game) -> ui.Ending {
  (ending, received) = terminal.full_screen(time_to_stop, screen => {
    arrivals = tasks.Notify.new()
    with ScreenIo = screen.io(), Keyboard = keyboard.Inbox.new() {
      tasks.cancel_when(
        () => with ScreenIo = keyboard.Relay { arrivals } { run_view(edit game) },
        () => keyboard.listen(arrivals),
      )
    }
  })

  // If a signal stopped the program, it exits by that signal once main has returned.
  if received is some(signal) { Signals.exit_with_signal(signal) }
  ending
}

fn main() -> u8 {
  _ = cli.read<Options>("dragonboat") catch e { return cli.report(e) }
  var game = Game.new()
  ending = run_on_screen(edit game) catch e {
    return io.report(1, "dragonboat: can't use the terminal: {e}")
  }

  match ending {
    :quit => 0
    :interrupted => 130  // as a shell reports Ctrl-C
  }
}
