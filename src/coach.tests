import ./drummers { Drummable }

test "the calls follow a rush, and doing as they say mends it" {
  var race = Race.new()
  race.play(:even(1m / 75), :taps(1))
  expect call(race) == :no_beat
  race.play(:even(1m / 75), :taps(8))
  expect call(race) == :build
  race.play(:even(1m / 120), :taps(10))
  expect call(race) == :ease_off(80)
  race.play(:even(1m / 80), :taps(2))
  expect call(race) == :hold_steady
  race.play(:even(1m / 80), :taps(5))
  expect call(race) == :build
}

test "late strokes are called before the crew is alarmed" {
  var race = Race.new()
  race.play(:even(1m / 75), :taps(8))
  race.play(:even(1m / 88), :taps(3))
  expect call(race) == :falling_behind
}

test "a drummer who keeps doing as they're told is never led into a rush" {
  var race = Race.new(), tempo = 75
  while not race.is_finished() {
    race.play(:even(1m / tempo), :taps(1))
    expect call(race) is not :ease_off(_)
    if call(race) == :build { tempo += 2 }
  }

  expect race.now < 55s
}
