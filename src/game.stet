// A session: one race after another, each against the best so far or a regatta's rival.
import ./ghost { Ghost }
import ./race { Race }
import ./regatta { Outcome, Regatta, Result, Standing, outcome_of }
import ./rival { Rival, has_beats_of }

// The time is noted several times a second, so a longer gap means that the program was suspended.
const longest_frame = 1s

pub type Stage = ready | racing | finished

pub type Game {
  pub readonly race: Race = Race.new(),
  pub readonly best: Race? = none,
  // The boat in the other lane, which replays either the best race or a rival's.
  pub readonly opponent: Ghost? = none,
  // The regatta as it stood at this race's start line.
  pub readonly regatta: Regatta? = none,
  pub readonly has_given_up: Bool = false,
  // The program's clock when the game was last brought up to date.
  pub readonly clock: Duration = 0s,
}
  // Only a finished race can be the best, and no finished race is overlooked.
  claim if @best is some(best) { best.is_finished() }
  claim if @race.is_finished() { @best is some(best) and best.now <= @race.now }

  // Outside a regatta, the ghost is the best race until this one is over.
  claim if @regatta is none and not @race.is_finished() { @opponent?.original == @best }

  // In a regatta, the other boat has the beats of that round's rival, whatever the player does.
  claim if @regatta is some(regatta) {
    @opponent is some(other) and has_beats_of(other.original, regatta.rival)
  }

  // The other boat is shown as that rival in a regatta, and as the ghost outside one.
  claim if @opponent is some(other) {
    if @regatta is some(regatta) { other.who == :rival(regatta.rival) } else { other.who == :ghost }
  }

  // The other boat is always as far into its race as the player is into this one.
  claim if @opponent is some(ghost) { ghost.replay.now == min(@race.now, ghost.original.now) }

  // The best is only ever replaced by the race that was just run, and only if that was faster.
  claim every method {
    @best == old @best
      or (@best == @race and if old @best is some(before) { @race.now < before.now })
  }

  // There's no way out of a regatta race but to finish it, or to give it up before then.
  claim if @has_given_up { @regatta is not none and not @race.is_finished() }
  claim every method {
    if old @regatta is not none and (old self).stage() is :racing {
      @regatta is not none and @stage() is not :ready
    }
  }

  // A regatta begins with no results, and only ever gains that of the race that has just ended.
  // The round that it began at never changes.
  claim every method {
    if @regatta is some(after) {
      (@stage() is :ready and after.results.is_empty())
        or (old @regatta is some(before)
          and after.first_rival == before.first_rival
          and if @stage() is :ready and (old self).outcome() is some(outcome) {
            after.results == before.results + [Result { rival: before.rival, outcome }]
          } else {
            after.results == before.results
          })
    }
  }

pub fn Game.new() -> Game { Game {} }

pub fn Game.stage(self) -> Stage {
  if @race.is_finished() or @has_given_up {
    :finished
  } else if @race.drum.beats.is_empty() {
    :ready
  } else {
    :racing
  }
}

// Brings the game up to date with the program's clock.
pub fn Game.catch_up(edit self, clock: Duration) {
  require clock >= @clock

  passed = clock - replace(edit @clock, clock)
  if @stage() is not :racing or passed > longest_frame { return }

  @race.run_until(@race.now + passed)
  if edit @opponent is some(ghost) { ghost.run_until(@race.now) }
  if @race.is_finished() and (@best is not some(best) or @race.now < best.now) { @best = @race }
}

// The first beat starts the race. One after the finish does nothing, since a drummer is still
// tapping as the boat crosses the line.
pub fn Game.beat(edit self) {
  if @stage() is not :finished { @race.beat() }
}

// How the race went against the other boat, once it's over.
pub fn Game.outcome(self) -> Outcome? {
  // A win takes a finished race that was faster, and giving up never escapes a loss.
  claim if @opponent is some(other) {
    is_run = @race.is_finished() and not @has_given_up
    (result is some(:won)) == (is_run and @race.now < other.original.now)
      and (result is some(:lost)) == (@has_given_up or (is_run and @race.now > other.original.now))
      and (result is some(:dead_heat)) == (is_run and @race.now == other.original.now)
  }

  if @has_given_up { return :lost }
  if not @race.is_finished() { return none }
  outcome_of(@race.now, (try @opponent).original.now)
}

// Where a regatta race leaves the player, once it's over.
pub fn Game.standing(self) -> Standing? {
  claim (result is some(:champion | :won_without_title))
    == (@regatta?.rival == :golden_dragons and @outcome() is some(:won))

  (try @regatta).after(try @outcome())
}

// This race is one of a regatta's, from its start card to its finish card.
pub fn Game.is_regatta_race(self) -> Bool { @regatta is not none }

// There's a regatta that the player can still win or lose. That's not so on its last card, once
// they've won the final or are out.
pub fn Game.has_undecided_regatta(self) -> Bool {
  @is_regatta_race() and @standing() is not some(:champion | :won_without_title | :out)
}

// Goes to the start line of the next race. But a regatta race that's still on is only given up, so
// that the player sees what that has cost.
pub fn Game.restart(edit self) {
  claim if @regatta is some(regatta) { regatta.first_rival == (old @regatta)?.first_rival }

  match @stage() {
    :ready => {}
    :racing if @is_regatta_race() => @has_given_up = true
    :finished if @standing() is some(:still_in(next)) => self = @lined_up(next)
    :racing | :finished => self = @lined_up(none)
  }
}

// Begins a regatta, or leaves the one that the player is in, unless a race is on.
pub fn Game.toggle_regatta(edit self) {
  claim if @stage() is :ready and @regatta is some(regatta) { regatta.rival == :mill_ducks }

  if @stage() is :racing { return }
  self = @lined_up(if @has_undecided_regatta() { none } else { Regatta.new(:mill_ducks) })
}

// Begins a new regatta at this rival's round, in place of any other, unless a race is on.
pub fn Game.pick_round(edit self, rival: Rival) {
  claim if (old self).stage() is :racing {
    identical(self, old self)
  } else {
    @stage() is :ready
      and @regatta is some(regatta)
      and regatta.rival == rival
      and regatta.has_second_chance
      and regatta.results.is_empty()
  }

  if @stage() is :racing { return }
  self = @lined_up(Regatta.new(rival))
}

// The start line of a race in `regatta`, or of one against the ghost if that's none.
fn Game.lined_up(self, take regatta: Regatta?) -> Game {
  opponent: Ghost? = match regatta {
    some(entered) => Ghost.new(:rival(entered.rival), entered.rival.run())
    none => @best.map(best => Ghost.new(:ghost, best))
  }

  Game { best: copy @best, opponent, regatta, clock: @clock }
}
