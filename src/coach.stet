// What the steerer calls out to the drummer.
import ./race { Race }
import ./timing { Timing }
import ./units { per_minute }

pub type Call =
  | no_beat
  | ease_off(tempo: Int)
  | falling_behind
  | running_ahead
  | hold_steady
  | at_the_limit
  | build

// This many paddlers have to be out of time before it's worth a call.
const noticeable = 4

// A crew that's less together than this needs a steady beat before a faster one.
const tight = 80

// A drummer who's further than this past what the crew is ready for isn't urged on.
const spare_tempo = 2 * per_minute

pub fn call(race: Race) -> Call {
  cue = race.cue() else return :no_beat
  if race.crew.rush(cue) > 0 { return :ease_off(race.crew.ready_tempo / per_minute) }
  if race.crew.togetherness() < tight { return :hold_steady }
  if count(race, :late) >= noticeable { return :falling_behind }
  if count(race, :early) >= noticeable { return :running_ahead }
  if cue.tempo > race.crew.ready_tempo + spare_tempo { return :at_the_limit }
  :build
}

fn count(race: Race, timing: Timing) -> Int {
  var total = 0
  for n in 0..race.crew.paddlers.size {
    if race.timing(n) == timing { total += 1 }
  }

  total
}

pub fn Call.words(self) -> Text {
  match self {
    :no_beat => "Give us a beat!"
    :ease_off(tempo) => "Too fast! Ease off to {tempo}"
    :falling_behind => "They're late. Hold it there"
    :running_ahead => "They're ahead of you"
    :hold_steady => "Steady... let them find it"
    :at_the_limit => "Good! No faster just yet"
    :build => "Together! A touch faster"
  }
}
