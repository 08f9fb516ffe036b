// The words and gauges around the river.
import extra/tui { Run, Style }
import ./boat { meter }
import ./boat_art
import ./coach { Call }
import ./crew { alarming_rush }
import ./game { Game }
import ./ghost { finishes_with }
import ./picture { Ink }
import ./race { course_length }
import ./timing { Timing }
import ./units { per_minute }

// The tempo gauge starts here, and each of its cells is this much faster than the last.
const gauge_start = 50 * per_minute
const gauge_step = 3 * per_minute
const gauge_cells = 36

const bold = Style { bold: true }
const dim = Style { dim: true }

fn run(text: Str, style: Style = Style {}) -> Run { Run { text, style } }

pub fn status(game: Game) -> List<Run> {
  race = game.race
  to_go = max(course_length - race.boat.distance, 0).ceil_div(meter)
  km_per_hour = F64(race.boat.speed) * 3.6 / F64(meter)
  together = race.crew.togetherness()
  [
    run(" {seconds(race.now).pad_start(8)}", bold),
    run("  {"{to_go}".pad_start(3)} m to go  {km_per_hour.to_fixed(1).pad_start(4)} km/h"),
    run("  Together {"{together}".pad_start(3)}%", Style {
      color: if together >= 80 { :green } else { :red },
    }),
    opponent_gap(game),
  ]
}

fn opponent_gap(game: Game) -> Run {
  // Once I've crossed the line, it agrees with the result, however narrow that was.
  claim if game.outcome() is some(:won) { result.text.ends_with(" behind") }
  claim if game.outcome() is some(:lost) and not game.has_given_up {
    result.text.ends_with(" finished")
  }

  other = game.opponent else return run("  No ghost yet", dim)
  name = other.who.title()

  // The outcome goes by the other boat's whole race, and its replay finishes at that same time.
  proof finishes_with(other.replay, other.original)

  if other.replay.is_finished() {
    return run("  {name} {other.who.has_or_have()} finished", Style { color: :red })
  }

  lead = game.race.boat.distance - other.replay.boat.distance
  gap = (F64(lead.abs()) / F64(meter)).to_fixed(1)
  if gap == "0.0" and game.outcome() is some(:won) {
    run("  {name} just behind", Style { color: :green })
  } else if gap == "0.0" {
    run("  Level with the {other.who.noun()}")
  } else if lead > 0 {
    run("  {name} {gap} m behind", Style { color: :green })
  } else {
    run("  {name} {gap} m ahead", Style { color: :red })
  }
}

// The drum's tempo, as a needle over what the crew is ready for.
pub fn tempo_gauge(game: Game) -> List<Run> {
  race = game.race
  tempo = race.cue()?.tempo
  needle = tempo.map(it => ((it - gauge_start) / gauge_step).clamp(0, gauge_cells - 1))
  var runs: List<Run> = [run(" Drum {tempo_text(tempo).pad_start(4)}/min ", bold)]
  for cell in 0..gauge_cells {
    excess = gauge_start + cell * gauge_step - race.crew.ready_tempo
    runs.push(
      if needle == cell {
        run("█", bold)
      } else if excess <= 0 {
        run("=", Style { color: :green })
      } else if excess < alarming_rush {
        run("-", Style { color: :yellow })
      } else {
        run(".", Style { color: :red })
      }
    )
  }

  if game.stage() == :racing {
    call = coach.call(race)
    runs.push(run(" {call.words()}", Style { color: call_color(call), bold: true }))
  }

  runs
}

fn tempo_text(tempo: Size?) -> Text {
  rounded = ((tempo else return "--") + per_minute / 2) / per_minute
  if rounded > 999 { "999+" } else { "{rounded}" }
}

table call_color(call: Call) -> tui.Color {
  :build or :at_the_limit => :green
  :ease_off(_)            => :red
  :no_beat or :falling_behind or :running_ahead or :hold_steady => :yellow
}

pub fn legend(game: Game) -> List<Run> {
  r_does = if not game.is_regatta_race() {
    "restart"
  } else if game.stage() is :finished {
    "go on"
  } else {
    "give up"
  }

  var runs: List<Run> = [
    run(" space", bold),
    run(" drum  "),
    run("r", bold),
    run(" {r_does}  "),
    run("g", bold),
    run(if game.has_undecided_regatta() { " leave regatta  " } else { " regatta  " }),
    run("q", bold),
    run(" quit  "),
  ]
  for timing in Timing.all {
    (letter, ink) = boat_art.mark(timing) else continue
    runs.extend([run(" {letter} ", ink.as_badge()), run(" {timing.name}  ")])
  }

  runs.extend([run(" * ", Ink.spark.as_badge()), run(" clash")])
  runs
}

pub fn seconds(time: Duration) -> Text { "{hundredths(time)} s" }

pub fn hundredths(time: Duration) -> Text {
  "{time.seconds()}.{(time.ms() / 10 % 100).zero_pad(2)}"
}
