// These tests run the real main on a fake terminal. Time is simulated, so waiting takes no time.
import sim
import sockets { FakeSignals }
import system { FakeEnv, FakeLog, FakeStdin, FakeStdout }
import unix { FakeTerminal }
import ./strays
import ./units { per_minute }

with Env = FakeEnv.new(),
  Log = FakeLog.new(),
  Signals = FakeSignals.new(),
  Stdin = FakeStdin { input: [], stays_open: true },
  Stdout, Console = FakeStdout.new(),
  Terminal = FakeTerminal.new()

test "q quits, and the terminal is put back" {
  // If the q were lost, the program would rightly keep running.
  run_as_written()
  Stdin.after(1s, " ")
  Stdin.after(2s, "q")
  expect main() == 0 and Terminal.mode is :normal
  expect Stdout.out.contains("Drum")
}

test "Ctrl-C isn't a success" {
  run_as_written()
  Stdin.after(1s, "\x03")
  expect main() == 130
}

test "q and Ctrl-C count in the order that they were typed, even if they arrive together" {
  run_as_written()
  (keys, exit_code) = each((" \x03q", 130), (" q\x03", 0))
  Stdin.after(1s, keys)
  expect main() == exit_code
}

test "the terminal is put back after SIGTERM" {
  run_as_written()  // If the signal were lost, the program would rightly keep running.
  Signals.after(1s, :term)
  _ = main()
  expect Terminal.mode is :normal and Signals.exit_signal == :term
}

test "the end of the input ends the program" {
  run_as_written()
  Stdin.stays_open = false
  Stdin.after(1s, " ")
  expect main() == 130 and Terminal.mode is :normal
}

test "it says so if there's no terminal" {
  Terminal.attached = false
  expect main() == 1 and Log.lines.any(line => line.contains("can't use the terminal"))
}

test "a whole race is played from the keyboard" {
  run_as_written()
  set_time_limit(120s)
  var time = 1s, tempo = 80
  while time < 60s {
    Stdin.after(time, " ")
    time += 1m / tempo
    tempo = min(tempo + 1, 125)
  }

  Stdin.after(61s, "q")
  expect main() == 0 and Stdout.out.contains("That run is now your ghost")
}

// A terminal that's slow to show a frame, as over a poor connection. It has one of these delays for
// each second in turn.
type SlowTerminal { delays: List<Duration> }

SlowTerminal is Stdout {
  forward write, flush

  fn write_unbuffered(self, data: [u8], more_ms: Int) -> Stdout.write_unbuffered {
    _ = tasks.sleep(@delays[Clock.now().seconds() % @delays.size])
    Stdout.write_unbuffered(data, more_ms)
  }
}

// Types each key at its time, and then q. Expects the program to quit within a few frames.
fn play_on(slow: SlowTerminal, keys: [(Duration, Str)]) -> Game {
  run_as_written()
  sim.set_max_delay(0ms)  // No program could tell a key that's delivered late from a late tap.
  for (time, key) in keys { Stdin.after(time, key) }
  quit_at = (keys.last()?.0 else 0s) + 100ms
  Stdin.after(quit_at, "q")
  Signals.after(quit_at + 20s, :term)  // If the q is lost, the test fails and doesn't hang.

  var game = Game.new()
  start = Clock.monotonic()
  with Stdout = slow { expect run_on_screen(edit game) == :quit }
  expect Clock.monotonic() - start <= quit_at + 4 * (slow.delays.max() else 0s) + 100ms
  game
}

test "a steady beat is heard as steady on a terminal that can't keep up" {
  taps = List.filled_by(8, count => (1s + 737ms * count, " "))
  game = play_on(SlowTerminal { delays: [each(200ms, 3s)] }, taps)
  expect game.race.drum.beats == List.filled_by(8, count => 737ms * count)
}

type Gap = Int where 1 <= it <= 2500
type Delay = short(u8) | long(Gap)
type Stroke = tap(Gap) | quick_tap(u8) | restart(Gap)

test "however slow the terminal is, the race has just the beats that were played" (
  strokes: [Stroke; 8],
  delays: [Delay; 4],
) {
  set_time_limit(120s)
  var keys = List<(Duration, Str)>(), played = List<Duration>(), time = 0s
  for stroke in strokes {
    time += match stroke {
      :tap(gap) | :restart(gap) => 1ms * gap
      :quick_tap(gap) => 1ms + 1ms * gap
    }

    if stroke is :restart(_) {
      keys.push((time, "r"))
      played.clear()
    } else {
      keys.push((time, " "))
      played.push(time)
    }
  }

  slow = SlowTerminal {
    delays: delays.map(delay => match delay {
      :short(ms) => 1ms * ms
      :long(ms) => 1ms * ms
    }),
  }

  expect play_on(slow, keys).race.drum.beats == played.map(at => at - played[0])
}

fn play(keys: [(Duration, Str)]) -> Game { play_on(SlowTerminal { delays: [0s] }, keys) }

test "Alt-[ just before a tap costs that tap at most, and q still quits" {
  set_time_limit(120s)
  lead = each(30ms, 200ms)
  taps = List.filled_by(27, count => 750ms * count)
  var keys: List<(Duration, Str)> = [(500ms, "g")]
  keys.extend(taps.map(tap => (1s + tap, " ")))
  keys.insert(11, (1s + taps[10] - lead, "\x1b["))
  keys.push((1s + 19900ms, ""))

  race = play(keys).race
  expect race.drum.beats == taps or (lead == 30ms and race.drum.beats == taps[..10] + taps[11..])
  expect race.cue()?.tempo == 80 * per_minute and race.crew.togetherness() >= 90
}

test "q quits soon after Alt-[ and a space" {
  run_as_written()
  Stdin.after(1s, "\x1b[")
  Stdin.after(1030ms, " ")
  Stdin.after(2030ms - each(0ms, 250ms), "q")
  Signals.after(3s, :term)
  expect main() == 0
}

test "F5 and Ctrl-Up do nothing" {
  game = play([(1s, "\x1b[15~"), (2s, "\x1b[1;5A")])
  expect game.stage() == :ready and game.regatta is none
}

test "no stray key stops me from drumming, or from quitting by q" {
  set_time_limit(120s)
  stray = each(strays.unfinished)
  taps = List.filled_by(4, count => (1030ms + 240ms * count, " "))
  beats = play([(1s, stray[..])] + taps + [(2s, stray[..]), (2030ms, " ")]).race.drum.beats
  expect beats.first_items(3) == [0s, 240ms, 480ms]
}

test "no stray key stops me from quitting by Ctrl-C" {
  run_as_written()
  Stdin.after(1s, each(strays.unfinished))
  Stdin.after(1500ms, "\x03")
  Signals.after(2s, :term)
  expect main() == 130 and Signals.exit_signal is none
}
