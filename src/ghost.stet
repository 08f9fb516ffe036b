// An earlier race, run again from its beats so that every stroke is the same.
import ./history { later_beats_change_nothing, not_over_before, snapshot_at }
import ./opponent { Opponent }
import ./race { Race, has_kept_to }

pub type Ghost {
  // Whose race it was: the player's own, or a rival's.
  pub readonly who: Opponent,
  pub readonly original: Race,
  pub readonly replay: Race = Race.new(),
}
  claim @original.is_finished() and has_kept_to(@replay, @original)

pub fn Ghost.new(who: Opponent, take original: Race) -> Ghost {
  require original.is_finished()

  Ghost { who, original }
}

pub fn Ghost.run_until(edit self, time: Duration) {
  // It keeps up with the clock, and crosses the line exactly when the original did.
  claim @replay.now == min(time, @original.now)
  claim @replay.is_finished() == (time >= @original.now)
  claim @original == old @original

  for count, beat in @original.drum.beats[@replay.drum.beats.size..] {
    invariant @replay.drum.beats.size == (old @replay).drum.beats.size + count

    if beat > time { break }
    @replay.run_until(beat)
    proof finishes_with(@replay, @original)
    @replay.beat()
  }

  @replay.run_until(time)
  proof finishes_with(@replay, @original)
}

// `earlier` stands for the original race, as it was at the time that the ghost has now reached.
// Every paddle of the ghost is where it was then, and so is the boat.
pub proof fn is_stroke_for_stroke(ghost: Ghost, earlier: Race) {
  require has_kept_to(earlier, ghost.original) and earlier.now == ghost.replay.now

  claim ghost.replay.crew == earlier.crew and ghost.replay.boat == earlier.boat

  follows_beats_of(earlier, ghost.original)
  follows_beats_of(ghost.replay, ghost.original)
}

proof fn follows_beats_of(race: Race, whole: Race) {
  require has_kept_to(race, whole)

  claim snapshot_at(whole.drum.beats, race.stepped_to)
    == snapshot_at(race.drum.beats, race.stepped_to)

  later_beats_change_nothing(whole.drum.beats, race.drum.beats.size, race.stepped_to)
}

pub proof fn finishes_with(race: Race, whole: Race) {
  require has_kept_to(race, whole) and whole.is_finished()

  claim race.now <= whole.now and race.is_finished() == (race.now == whole.now)

  follows_beats_of(race, whole)
  if race.stepped_to < whole.stepped_to {
    not_over_before(whole.drum.beats, race.stepped_to, whole.stepped_to)
  } else if race.stepped_to > whole.stepped_to {
    not_over_before(whole.drum.beats, whole.stepped_to, race.stepped_to)
  }
}
