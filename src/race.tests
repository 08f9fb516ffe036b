// A race's clock, and a ragged crew's speed. See also mashing.tests and rising.tests.
import ./drummers { Drummable, Drummer, Meters, Rise, coaxed, run, wobbly_hand }
import ./ghost { Ghost }
import ./units { per_minute }

type LimpGap = Int where 300 <= it <= 1400

// A gap between beats, as a percentage of the one that the crew is ready for.
type Lurch = Int where 70 <= it <= 125

// How together the crew was, on average over the whole race.
fn Race.mean_togetherness(self) -> Int {
  var ghost = Ghost.new(:ghost, self), total = 0, samples = 0
  while not ghost.replay.is_finished() {
    samples += 1
    ghost.run_until(330ms * samples)
    total += ghost.replay.crew.togetherness()
  }

  total / samples
}

test "the frame rate doesn't change the race" {
  whole = run(:rising(Rise { from: 80, tenths: 15, top: 140 }), wobbly_hand(30))
  frame = each(7ms, 25ms, 400ms)
  var race = Race.new()
  for beat in whole.drum.beats {
    while race.now < beat { race.run_until(min(race.now + frame, beat)) }
    race.beat()
  }

  race.run_until(10m)
  expect race == whole
}

test "nothing moves after the finish" {
  finished = run(:even(1m / 80))
  var race = copy finished
  race.beat()
  race.run_until(1h)
  expect race == finished
}

test "a crew that's together beats one that's drummed faster and ragged" {
  together = run(:even(1m / 60))
  ragged = run(:even(1m / each(100, 120, 160, 240)))
  expect together.crew.togetherness() >= 90 and ragged.crew.togetherness() < 30
  expect together.now < ragged.now
}

// The next test goes by 74 s, since a steady 80 beats that.
expect run(:even(1m / 80)).now < 74s

test "a limping beat only beats a steady 80 if the crew holds together" (a: LimpGap, b: LimpGap) {
  set_time_limit(120s)
  race = run(:repeating([1ms * a, 1ms * b]))
  expect race.now > 74s or race.mean_togetherness() >= 70
}

// These keep the crew near 96 strokes a minute, and ragged, without ever quite scattering it.
test "a fast, lurching beat loses to a crew that's together at 80" {
  race = run(
    each(
      Drummer.repeating([546ms, 658ms]),
      :repeating([661ms, 608ms, 501ms]),
      :repeating([638ms, 518ms, 659ms, 641ms, 513ms]),
    )
  )
  expect race.mean_togetherness() < 70
  expect race.now > run(:even(1m / 80)).now
}

test "whatever the rhythm, a crew that stays ragged is slower than one that's together at 80" (
  from: Meters,
  lurches: [Lurch; 3],
) {
  set_time_limit(120s)
  var race = coaxed(from), together_at = race.now, distances = List<Int>()
  usual = 1m * per_minute / race.crew.ready_tempo
  race.watch(:repeating(lurches.map(lurch => usual * lurch / 100)), until: :time(30s), seen => {
    distances.push(seen.boat.distance)
    if seen.crew.togetherness() >= 70 { together_at = seen.now }

    // The boat has a second and a half to lose its way, and is then timed for as long again.
    if seen.now - together_at > 3s {
      expect seen.boat.distance - distances[distances.size - 1 - 1500ms / tick] < 4 * meter
    }
  })
}

// That's two strokes at 80, and a crew that's together covers more than 2 meters with each.
expect run(:even(1m / 80)).drum.beats.size < course_length / (2 * meter)
