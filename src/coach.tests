fn Race.play(edit self, tempo: Int, beats: Int) {
  for _ in 0..beats {
    @beat()
    @run_until(@now + 1m / tempo)
  }
}

test "the calls follow a rush, and doing as they say mends it" {
  var race = Race.new()
  race.play(75, 1)
  expect call(race) == :no_beat
  race.play(75, 8)
  expect call(race) == :build
  race.play(120, 10)
  expect call(race) == :ease_off(80)
  race.play(80, 2)
  expect call(race) == :hold_steady
  race.play(80, 5)
  expect call(race) == :build
}

test "late strokes are called before the crew is alarmed" {
  var race = Race.new()
  race.play(75, 8)
  race.play(88, 3)
  expect call(race) == :falling_behind
}

test "a drummer who keeps doing as they're told is never led into a rush" {
  var race = Race.new(), tempo = 75
  while not race.is_finished() {
    race.play(tempo, 1)
    expect call(race) is not :ease_off(_)
    if call(race) == :build { tempo += 2 }
  }

  expect race.now < 55s
}
