// What a race has to be after each tick, given its beats. Only claims use this.
import ./blade { blades_of }
import ./boat { Boat }
import ./crew { Crew }
import ./drum { Cue, cue_after }
import ./race { course_length }
import ./units { tick }

pub data Snapshot { crew: Crew, boat: Boat }

// The crew hears the drum and moves, and then its own blades drive the boat. The drum has no other
// way to reach the boat. The result is only optional so that a proof can follow the calls.
pub fn next_snapshot(before: Snapshot, cue: Cue?, now: Duration) -> Snapshot? {
  var crew = copy before.crew
  crew.step(cue, now)
  Snapshot { crew, boat: before.boat.stepped(blades_of(crew)) }
}

pub fn start_line() -> Snapshot? { Snapshot { crew: Crew.new(), boat: Boat.new() } }

// The race as it is after the tick that ends at `time`, or none if it was over before then. A tick
// hears the beats that were played before its end.
pub spec fn snapshot_at(beats: [Duration], time: Duration) -> Snapshot? {
  decreases (beats.size, time.micros())

  if time < tick { return start_line() }
  if beats.last() is some(last) and last >= time {
    return snapshot_at(beats[..beats.size - 1], time)
  }

  before = try snapshot_at(beats, time - tick)
  if before.boat.distance >= course_length { return none }
  next_snapshot(before, cue_after(beats, time - tick), time)
}
