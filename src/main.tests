// These tests run the real main on a fake terminal. Time is simulated, so waiting takes no time.
import sim
import sockets { FakeSignals }
import system { FakeEnv, FakeLog, FakeStdin, FakeStdout }
import tasks
import unix { FakeTerminal }

with Env = FakeEnv.new(),
  Log = FakeLog.new(),
  Signals = FakeSignals.new(),
  Stdin = FakeStdin { input: [], stays_open: true },
  Stdout, Console = FakeStdout.new(),
  Terminal = FakeTerminal.new()

test "q quits, and the terminal is put back" {
  // If the q were lost, the program would rightly keep running.
  run_as_written()
  Stdin.after(1s, " ")
  Stdin.after(2s, "q")
  expect main() == 0 and Terminal.mode is :normal
  expect Stdout.out.contains("Drum")
}

test "Ctrl-C isn't a success" {
  run_as_written()
  Stdin.after(1s, "\x03")
  expect main() == 130
}

test "the terminal is put back after SIGTERM" {
  run_as_written()  // If the signal were lost, the program would rightly keep running.
  Signals.after(1s, :term)
  _ = main()
  expect Terminal.mode is :normal and Signals.exit_signal == :term
}

test "it says so if there's no terminal" {
  Terminal.attached = false
  expect main() == 1 and Log.lines.any(line => line.contains("can't use the terminal"))
}

test "a whole race is played from the keyboard" {
  run_as_written()
  set_time_limit(120s)
  var time = 1s, tempo = 80
  while time < 60s {
    Stdin.after(time, " ")
    time += 1m / tempo
    tempo = min(tempo + 1, 125)
  }

  Stdin.after(61s, "q")
  expect main() == 0 and Stdout.out.contains("That run is now your ghost")
}

// A terminal that takes this long to show each frame, as over a poor connection.
type SlowTerminal { delay: Duration }

SlowTerminal is Stdout {
  forward write, flush

  fn write_unbuffered(self, data: [u8], more_ms: Int) -> Stdout.write_unbuffered {
    _ = tasks.sleep(@delay)
    Stdout.write_unbuffered(data, more_ms)
  }
}

test "a steady beat is heard as steady on a terminal that can't keep up" {
  run_as_written()
  sim.set_max_delay(0ms)  // No program could tell a key that's delivered late from a late tap.
  for count in 0..8 { Stdin.after(1s + 737ms * count, " ") }
  Stdin.after(10s, "q")
  var game = Game.new()
  with Stdout = SlowTerminal { delay: each(200ms, 3s) } { _ = run_on_screen(edit game) }
  expect game.race.drum.beats == List.filled_by(8, count => 737ms * count)
}
