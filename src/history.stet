// What a race has to be after each tick, given its beats. Only claims use this.
import ./blade { Blade, blades_of }
import ./boat { Boat }
import ./crew { Crew, crew_size }
import ./drum { Cue, cue_after }
import ./paddler { Paddler }
import ./race { course_length }
import ./units { tick }

pub data Snapshot { crew: Crew, boat: Boat }

spec fn is_in_water(paddler: Paddler) -> Bool {
  Blade { phase: paddler.phase, rate: paddler.rate }.is_in_water()
}

// The crew hears the drum and moves, and then its own blades drive the boat. The drum has no other
// way to reach the boat. The result is only optional so that a proof can follow the calls.
pub fn next_snapshot(before: Snapshot, cue: Cue?, now: Duration) -> Snapshot? {
  // A catch is noted, with this tick's time, exactly when that paddler's blade enters the water.
  claim if result is some(after) {
    every n in 0..crew_size {
      was = before.crew.paddlers[n]
      paddler = after.crew.paddlers[n]
      if not is_in_water(was) and is_in_water(paddler) {
        paddler.last_catch == now and paddler.catch_before == was.last_catch
      } else {
        paddler.last_catch == was.last_catch and paddler.catch_before == was.catch_before
      }
    }
  }

  var crew = copy before.crew
  crew.step(cue, now)
  Snapshot { crew, boat: before.boat.stepped(blades_of(crew)) }
}

pub fn start_line() -> Snapshot? { Snapshot { crew: Crew.new(), boat: Boat.new() } }

// The race as it is after the tick that ends at `time`, or none if it was over before then. A tick
// hears the beats that were played before its end.
pub spec fn snapshot_at(beats: [Duration], time: Duration) -> Snapshot? {
  decreases (beats.size, time.micros())

  if time < tick { return start_line() }
  if beats.last() is some(last) and last >= time {
    return snapshot_at(beats[..beats.size - 1], time)
  }

  before = try snapshot_at(beats, time - tick)
  if before.boat.distance >= course_length { return none }
  next_snapshot(before, cue_after(beats, time - tick), time)
}

// The boat is short of `distance` before the tick that ends at `time`, and not after it.
pub spec fn gets_to(beats: [Duration], distance: Int, time: Duration) -> Bool {
  snapshot_at(beats, time - tick) is some(before)
    and snapshot_at(beats, time) is some(after)
    and before.boat.distance < distance <= after.boat.distance
}

pub proof fn later_beats_change_nothing(beats: [Duration], played: Int, time: Duration) {
  require 0 <= played <= beats.size and every later in played..beats.size { beats[later] >= time }

  claim snapshot_at(beats, time) == snapshot_at(beats[..played], time)

  if played < beats.size {
    later_beats_change_nothing(beats[..beats.size - 1], played, time)
  }
}

// A race that reaches the tick at `late` wasn't over at an earlier one.
pub proof fn not_over_before(beats: [Duration], early: Duration, late: Duration) {
  require 0s <= early < late and early % tick == 0s and late % tick == 0s
  require snapshot_at(beats, late) is not none
  decreases (beats.size, late.micros())

  claim snapshot_at(beats, early) is some(then) and then.boat.distance < course_length

  if beats.last() is some(last) and last >= late {
    not_over_before(beats[..beats.size - 1], early, late)
  } else if early < late - tick {
    not_over_before(beats, early, late - tick)
  }
}
