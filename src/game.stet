// A session: one race after another, each against the best so far.
import ./ghost { Ghost }
import ./race { Race }

// The time is noted several times a second, so a longer gap means that the program was suspended.
const longest_frame = 1s

pub type Stage = ready | racing | finished

pub type Game {
  pub readonly race: Race = Race.new(),
  pub readonly best: Race? = none,
  // The boat in the other lane.
  pub readonly opponent: Ghost? = none,
  // The program's clock when the game was last brought up to date.
  pub readonly clock: Duration = 0s,
}
  // Only a finished race can be the best, and no finished race is overlooked.
  claim if @best is some(best) { best.is_finished() }
  claim if @race.is_finished() { @best is some(best) and best.now <= @race.now }

  // Until this race is over, the ghost is the best one.
  claim if not @race.is_finished() { @opponent?.original == @best }

  // The ghost is always as far into its race as the player is into this one.
  claim if @opponent is some(ghost) { ghost.replay.now == min(@race.now, ghost.original.now) }

  // The best is only ever replaced by the race that was just run, and only if that was faster.
  claim every method {
    @best == old @best
      or (@best == @race and if old @best is some(before) { @race.now < before.now })
  }

pub fn Game.new() -> Game { Game {} }

pub fn Game.stage(self) -> Stage {
  if @race.is_finished() {
    :finished
  } else if @race.drum.beats.is_empty() {
    :ready
  } else {
    :racing
  }
}

// Brings the game up to date with the program's clock.
pub fn Game.catch_up(edit self, clock: Duration) {
  require clock >= @clock

  passed = clock - replace(edit @clock, clock)
  if @stage() is not :racing or passed > longest_frame { return }

  @race.run_until(@race.now + passed)
  if edit @opponent is some(ghost) { ghost.run_until(@race.now) }
  if @race.is_finished() and (@best is not some(best) or @race.now < best.now) { @best = @race }
}

// The first beat starts the race. One after the finish does nothing, since a drummer is still
// tapping as the boat crosses the line.
pub fn Game.beat(edit self) { @race.beat() }

// Goes back to the start line, and gives up the race if it's still on.
pub fn Game.restart(edit self) {
  @race = Race.new()
  @opponent = @best.map(best => Ghost.new(best))
}
