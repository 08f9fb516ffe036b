// The crews of the regatta. Each has a drummer of its own, and races by the player's rules.
import ./ghost { finishes_with }
import ./race { Race }

pub table Rival  | title: Str       | round: Str {
  mill_ducks     | "Mill Ducks"     | "heat"
  firecrackers   | "Firecrackers"   | "quarter-final"
  herons         | "Herons"         | "semi-final"
  golden_dragons | "Golden Dragons" | "final"
}

// A drummer's tempo is in millionths of a beat a minute. So one that rises by a beat a minute in
// each second gains one of those in each microsecond.
const bpm = 1_000_000

fn Rival.tempo(self, time: Duration) -> Int {
  t = time.micros()
  match self {
    :mill_ducks => 80 * bpm
    :firecrackers if time < 20s => 80 * bpm + 2 * t
    :firecrackers if time < 25s => 150 * bpm
    :firecrackers => 90 * bpm
    :herons => min(75 * bpm + t, 120 * bpm)
    :golden_dragons => min(80 * bpm + t * 6 / 5, 125 * bpm)
  }
}

fn Rival.next_beat(self, beat: Duration) -> Duration { beat + 1m * bpm / @tempo(beat) }

// The race has had this rival's beats from the start, with none added and none missed.
pub spec fn has_beats_of(race: Race, rival: Rival) -> Bool {
  beats = race.drum.beats
  beats.first() == 0s
    and (every n in 1..beats.size { beats[n] == rival.next_beat(beats[n - 1]) })
    and rival.next_beat(beats[beats.size - 1]) >= race.now
}

// The rival's whole race. It's run before the player's starts, so nothing they do can change it.
pub fn Rival.run(self) -> Race {
  claim result.is_finished() and has_beats_of(result, self)

  var race = Race.new()
  while not race.is_finished() {
    invariant if race.drum.beats.last() is some(last) {
      has_beats_of(race, self) and (race.is_finished() or race.now == @next_beat(last))
    } else {
      race.now == 0s and not race.is_finished()
    }

    race.beat()
    race.run_until(@next_beat(race.now))
  }

  race
}

// Whoever plays a rival's beats to the finish gets the rival's time.
pub proof fn same_beats_tie(rival: Rival, mine: Race, theirs: Race) {
  require mine.is_finished() and has_beats_of(mine, rival)
  require theirs.is_finished() and has_beats_of(theirs, rival)

  claim mine.now == theirs.now

  beats_agree(rival, mine, theirs, min(mine.drum.beats.size, theirs.drum.beats.size))
  if mine.drum.beats.size <= theirs.drum.beats.size {
    finishes_with(mine, theirs)
  } else {
    finishes_with(theirs, mine)
  }
}

proof fn beats_agree(rival: Rival, mine: Race, theirs: Race, count: Int) {
  require has_beats_of(mine, rival) and has_beats_of(theirs, rival)
  require 1 <= count <= min(mine.drum.beats.size, theirs.drum.beats.size)

  claim every n in 0..count { mine.drum.beats[n] == theirs.drum.beats[n] }

  if count > 1 { beats_agree(rival, mine, theirs, count - 1) }
}
