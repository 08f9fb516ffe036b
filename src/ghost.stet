// An earlier race, run again from its beats so that every stroke is the same.
import ./race { Race }

pub type Ghost { pub readonly original: Race, pub readonly replay: Race = Race.new() }

pub fn Ghost.new(take original: Race) -> Ghost { Ghost { original } }

pub fn Ghost.run_until(edit self, time: Duration) {
  for beat in @original.drum.beats[@replay.drum.beats.size..] {
    if beat > time { break }
    @replay.run_until(beat)
    @replay.beat()
  }

  @replay.run_until(time)
}
