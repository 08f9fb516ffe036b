// One boat's run down the course. It depends only on when the beats were played.
import ./blade { blades_of }
import ./boat { Boat, meter }
import ./crew { Crew }
import ./drum { Cue, Drum }
import ./timing { Timing }
import ./units { tick }

pub const course_length = 200 * meter

pub type Race {
  pub readonly drum: Drum = Drum.new(),
  pub readonly crew: Crew = Crew.new(),
  pub readonly boat: Boat = Boat.new(),
  // The time since the start, which stops at the finish line.
  pub readonly now: Duration = 0s,
  // The end of the last whole tick. Beats keep their exact times, which fall between ticks.
  stepped_to: Duration = 0s,
}

pub fn Race.new() -> Race { Race {} }

pub fn Race.is_finished(self) -> Bool { @boat.distance >= course_length }

pub fn Race.cue(self) -> Cue? { @drum.cue(@now) }

// The mark that paddler `n` has earned, by the beats of this race.
pub fn Race.timing(self, n: Size) -> Timing? { @crew.paddlers[n].timing(@drum.beats, @now) }

pub fn Race.beat(edit self) {
  // A tap never moves the boat or a paddle by itself.
  claim @boat == old @boat and @crew == old @crew

  if not @is_finished() { @drum.strike(@now) }
}

// Runs the race up to `time` since its start, or to the finish line if that comes first.
pub fn Race.run_until(edit self, time: Duration) {
  require time >= @now

  while not @is_finished() and @stepped_to + tick <= time {
    @crew.step(@drum.cue(@stepped_to), @stepped_to + tick)
    @boat.step(blades_of(@crew))
    @stepped_to += tick
  }

  @now = if @is_finished() { @stepped_to } else { time }
}
