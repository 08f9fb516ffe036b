// One boat's run down the course. It depends only on when the beats were played.
import ./blade { blades_of }
import ./boat { Boat, meter }
import ./crew { Crew }
import ./drum { Cue, Drum }
import ./history { gets_to, snapshot_at }
import ./splits { Splits }
import ./timing { Timing }
import ./units { tick }

pub const course_length = 200 * meter

pub type Race {
  pub readonly drum: Drum = Drum.new(),
  pub readonly crew: Crew = Crew.new(),
  pub readonly boat: Boat = Boat.new(),
  pub readonly splits: Splits = Splits.new(),
  // The time since the start, which stops at the finish line.
  pub readonly now: Duration = 0s,
  // The end of the last whole tick. Beats keep their exact times, which fall between ticks.
  pub readonly stepped_to: Duration = 0s,
}
  // In every tick so far, the crew followed the beats and its own blades drove the boat.
  claim snapshot_at(@drum.beats, @stepped_to) is some(due)
    and due.crew == @crew
    and due.boat == @boat

  // No tick is skipped or run ahead of its time, and no beat is from the future.
  claim 0s <= @stepped_to <= @now and @now - @stepped_to < tick and @stepped_to % tick == 0s
  claim if is_past_the_line(@boat) { @now == @stepped_to }
  claim every beat in @drum.beats { 0s <= beat <= @now }
  claim if is_past_the_line(@boat) and @drum.beats.last() is some(last) { last < @now }

  // There's a split for every 50 m so far, timed by the tick in which the boat got there.
  claim 0 <= @boat.distance < course_length + meter
  claim @splits.passed.size == @boat.distance / (50 * meter)
  claim every n in 0..@splits.passed.size {
    @splits.passed[n].time <= @stepped_to
      and gets_to(@drum.beats, (n + 1) * 50 * meter, @splits.passed[n].time)
  }

  claim if is_past_the_line(@boat) { @splits.passed.last()?.time == @now }

  // The past never changes: time only goes on, and beats are only added.
  claim every method { @now >= old @now and has_kept_to(old self, self) }

// So far, `race` has had the beats that `whole` had, and has missed none of them.
pub spec fn has_kept_to(race: Race, whole: Race) -> Bool {
  race.drum.beats.is_prefix_of(whole.drum.beats)
    and every later in race.drum.beats.size..whole.drum.beats.size {
      whole.drum.beats[later] >= race.now
    }
}

pub fn Race.new() -> Race { Race {} }

fn is_past_the_line(boat: Boat) -> Bool { boat.distance >= course_length }

pub fn Race.is_finished(self) -> Bool { is_past_the_line(@boat) }

// Between two finished boats it's the times that count, since each stops wherever its last tick
// took it, a little past the line.
pub fn Race.is_behind(self, other: Race) -> Bool {
  if @is_finished() and other.is_finished() {
    @now > other.now
  } else {
    @boat.distance < other.boat.distance
  }
}

pub fn Race.cue(self) -> Cue? { @drum.cue(@now) }

// The mark that paddler `n` has earned, by the beats of this race.
pub fn Race.timing(self, n: Size) -> Timing? {
  claim @crew.paddlers[n].has_earned(result, @drum.beats, @now)

  @crew.paddlers[n].timing(@drum.beats, @now)
}

pub fn Race.beat(edit self) {
  // A tap never moves the boat or a paddle by itself.
  claim @boat == old @boat and @crew == old @crew

  // Until the finish, it's kept as a beat at this very moment.
  claim @now == old @now
  claim if (old self).is_finished() or (old @drum.beats).last() == @now {
    @drum == old @drum
  } else {
    @drum.beats == old @drum.beats + [@now]
  }

  if not @is_finished() { @drum.strike(@now) }
}

// Runs the race up to `time` since its start, or to the finish line if that comes first.
pub fn Race.run_until(edit self, time: Duration) {
  require time >= @now

  // The clock gets to `time` unless the race ends first, and no beat is added or lost.
  claim if @is_finished() { old @now <= @now <= time } else { @now == time }
  claim @drum == old @drum

  while not is_past_the_line(@boat) and time - @stepped_to >= tick {
    invariant snapshot_at(@drum.beats, @stepped_to) is some(due)
      and due.crew == @crew
      and due.boat == @boat
    invariant old @stepped_to <= @stepped_to <= time and @stepped_to % tick == 0s
    invariant @splits.passed.size == @boat.distance / (50 * meter)
    invariant every n in 0..@splits.passed.size {
      @splits.passed[n].time <= @stepped_to
        and gets_to(@drum.beats, (n + 1) * 50 * meter, @splits.passed[n].time)
    }

    @crew.step(@drum.cue(@stepped_to), @stepped_to + tick)
    @boat.step(blades_of(@crew))
    @stepped_to += tick
    @splits.note(@stepped_to, @boat.distance, @crew.togetherness())
  }

  @now = if is_past_the_line(@boat) { @stepped_to } else { time }
}
