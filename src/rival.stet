// The crews of the regatta. Each has a drummer of its own, and races by the player's rules.
import ./race { Race }

pub table Rival  | title: Str       | round: Str {
  mill_ducks     | "Mill Ducks"     | "heat"
  firecrackers   | "Firecrackers"   | "quarter-final"
  herons         | "Herons"         | "semi-final"
  golden_dragons | "Golden Dragons" | "final"
}

// A drummer's tempo is in millionths of a beat a minute. So one that rises by a beat a minute in
// each second gains one of those in each microsecond.
const bpm = 1_000_000

fn Rival.tempo(self, time: Duration) -> Int {
  t = time.micros()
  match self {
    :mill_ducks => 80 * bpm
    :firecrackers if time < 20s => 80 * bpm + 2 * t
    :firecrackers if time < 25s => 150 * bpm
    :firecrackers => 90 * bpm
    :herons => min(75 * bpm + t, 120 * bpm)
    :golden_dragons => min(80 * bpm + t * 6 / 5, 125 * bpm)
  }
}

fn Rival.next_beat(self, beat: Duration) -> Duration { beat + 1m * bpm / @tempo(beat) }

// The rival's whole race. It's run before the player's starts, so nothing they do can change it.
pub fn Rival.run(self) -> Race {
  var race = Race.new()
  while not race.is_finished() {
    race.beat()
    race.run_until(@next_beat(race.now))
  }

  race
}
