import ./drummers { Drummer, run }

test "a fair race takes about a minute, even with an unsteady hand" {
  race = run(:building(10, 130), each(0ms, 20ms, 40ms))
  expect race.is_finished() and 50s < race.now < 60s
  expect race.crew.togetherness() >= 90
}

test "coaxing the tempo up beats holding it, and holding it beats rushing" {
  expect run(:building(20, 130)).now < run(:building(10, 130)).now < run(:steady(80)).now
  expect run(:steady(80)).now < run(each(Drummer.building(40, 130), :pushing(16))).now
}

test "a crew that's together beats one that's drummed faster and ragged" {
  together = run(:steady(60))
  ragged = run(:steady(each(100, 120, 160, 240)))
  expect together.crew.togetherness() >= 90 and ragged.crew.togetherness() < 30
  expect together.now < ragged.now
}

test "holding the key, or mashing it, is worse than not drumming at all" {
  drummer = each(
    Drummer.holding(250ms, 33ms),
    :holding(660ms, 40ms),
    :holding(500ms, 100ms),
    :holding(1ms, 1ms),
    :mashing(60ms, 250ms),
  )
  race = run(drummer)
  expect race.is_finished() and race.now > run(:silent).now > run(:steady(45)).now
}

type MashGap = Int where 20 <= it <= 350
type Taps = Int where 3 <= it <= 12
type Pause = Int where 200 <= it <= 2500

test "any mashing loses to easy drumming" (a: MashGap, b: MashGap, seed: u8) {
  set_time_limit(120s)
  expect run(:mashing(1ms * min(a, b), 1ms * max(a, b)), seed: seed).now > 100s
}

test "mashing in bursts loses to easy drumming" (taps: Taps, pause: Pause) {
  set_time_limit(120s)
  expect run(:bursts(taps, 1ms * pause)).now > 100s
}

expect run(:steady(60)).now < 100s

// Drums steadily for `time`, and calls `watch` after every tick.
fn Race.play(edit self, tempo: Int, time: Duration, watch: fn(Race)) {
  interval = 1m / tempo / tick
  for count in 0..time / tick {
    if count % interval == 0 { @beat() }
    @run_until(@now + tick)
    watch(self)
  }
}

test "a rush makes strokes late, then blades clash and speed drains, and easing off mends it" {
  var race = Race.new(), most_late = 0, has_clashed = false
  race.play(80, 12s, _ => {})
  cruising_speed = race.boat.speed

  race.play(110, 6s, seen => {
    has_clashed = has_clashed or blades_of(seen.crew).any(each => each.is_clashing)
    if not has_clashed {
      late = seen.crew.paddlers.count(each => each.timing(seen.drum.beats, seen.now) == :late)
      most_late = max(most_late, late)
    }
  })

  expect most_late >= 10 and has_clashed and race.boat.speed < cruising_speed * 6 / 10

  race.play(75, 4800ms, _ => {})
  expect race.crew.paddlers.all(each => each.timing(race.drum.beats, race.now) == :on_time)
  expect race.boat.speed > cruising_speed * 7 / 10
}

test "the frame rate doesn't change the race" {
  whole = run(:building(15, 140), 30ms)
  frame = each(7ms, 25ms, 400ms)
  var race = Race.new()
  for beat in whole.drum.beats {
    while race.now < beat { race.run_until(min(race.now + frame, beat)) }
    race.beat()
  }

  race.run_until(10m)
  expect race == whole
}

test "nothing moves after the finish" {
  finished = run(:steady(80))
  var race = copy finished
  race.beat()
  race.run_until(1h)
  expect race == finished
}

test "as the tempo climbs too fast, late marks begin at the bow and spread to the stern" {
  var race = Race.new(), first_late: List<Duration?> = List.filled(20, none)
  race.play(80, 7500ms, _ => {})
  for tempo in 82..=130 by 2 {
    race.play(tempo, 1m / tempo, seen => {
      for n, edit time in first_late {
        if time is none and seen.timing(n) == :late { time = seen.now }
      }
    })
  }

  times = first_late.map(time => time else panic("someone was never late"))
  expect times[0] + 1s < times[10] and times[10] + 1s < times[18]
  expect times[1] + 1s < times[11] and times[11] + 1s < times[19]
}
