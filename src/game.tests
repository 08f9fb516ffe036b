import ./boat { Boat }
import ./crew { Crew }

fn Game.wait(edit self, time: Duration) { @catch_up(@clock + time) }

// Drums from the start line to the finish, and returns the time.
fn Game.race_at(edit self, interval: Duration) -> Duration {
  @restart()
  while @stage() is not :finished {
    @beat()
    @wait(interval)
  }

  @race.now
}

test "the race waits for the first beat" {
  var game = Game.new()
  game.wait(900ms)
  expect game.stage() == :ready and game.race == Race.new()
  game.beat()
  game.wait(500ms)
  expect game.stage() == :racing and game.race.now == 500ms
}

test "the ghost is the fastest race so far" {
  var game = Game.new()
  first = game.race_at(900ms)
  expect game.opponent is none and game.best?.now == first
  expect game.race_at(1s) > first and game.opponent?.original.now == first
  fastest = game.race_at(750ms)
  expect fastest < first and game.opponent?.original.now == first
  game.restart()
  expect game.opponent?.original.now == fastest and game.opponent?.replay == Race.new()
}

test "the same beats keep level with the ghost, stroke for stroke" {
  var game = Game.new()
  _ = game.race_at(777ms)
  game.restart()
  while game.stage() is not :finished {
    game.beat()
    for part in [300ms, 477ms] {
      game.wait(part)
      expect game.opponent?.replay.boat == game.race.boat
      expect game.opponent?.replay.crew == game.race.crew
    }
  }
}

const frame = 130ms

// Drums these gaps over and over from the start line to the finish, and calls `watch` after every
// frame. Beats fall between the frames, as keys do.
fn Game.race_with(edit self, gaps: [Duration], watch: fn(Game)) {
  @restart()
  var next_beat = @clock, next_frame = @clock + frame, count = 0
  while @stage() is not :finished {
    @catch_up(min(next_beat, next_frame))
    if @clock == next_beat {
      @beat()
      next_beat += gaps[count % gaps.size]
      count += 1
    } else {
      next_frame += frame
      watch(self)
    }
  }
}

// Expects the ghost to show in every frame what the player saw in the first race, while the player
// is now slower and on other beats.
fn expect_faithful_ghost(gaps: [Duration]) {
  var game = Game.new(), seen = Map<Duration, (Crew, Boat)>(), frames = 0
  game.race_with(gaps, first => { seen[first.race.now] = (first.race.crew, first.race.boat) })
  original = copy game.race
  seen[original.now] = (original.crew, original.boat)

  game.race_with([311ms], second => {
    replay = second.opponent?.replay else panic("there's no ghost")
    if second.stage() is :finished { return }
    expect seen.get(min(second.race.now, original.now)) == (replay.crew, replay.boat)
    frames += 1
  })

  expect frames >= 50s / frame
  if game.race.now >= original.now { expect game.opponent?.replay == original }
}

test "the ghost repeats a race of uneven beats, mashing and rests, stroke for stroke" {
  set_time_limit(120s)
  steady = List.filled(12, 750ms)
  expect_faithful_ghost(
    each(
      [701_337us, 799ms, 760ms, 689_999us, 1us],
      steady + List.filled(40, 33ms),
      steady + [0s, 3ms, 4ms, 10ms, 0s],
      steady + [2s, 2_000_001us, 9s],
      [1h],
    )
  )
}

type Millis = Int where 0 <= it <= 2500
type Gap = ticks(u8) | millis(Millis) | micros(u16)

test "the ghost repeats any race, stroke for stroke" (gaps: [Gap; 6]) {
  set_time_limit(120s)
  uneven = gaps.map(gap => match gap {
    :ticks(count) => 10ms * count
    :millis(count) => 1ms * count
    :micros(count) => 1us * count
  })

  expect_faithful_ghost(uneven + List.filled(6, 750ms))
}

test "a race that's given up doesn't count" {
  var game = Game.new()
  game.beat()
  game.wait(1s)
  game.restart()
  expect game.stage() == :ready and game.best is none and game.opponent is none
}

test "a beat after the finish doesn't start another race" {
  var game = Game.new()
  time = game.race_at(750ms)
  game.beat()
  game.wait(1s)
  expect game.stage() == :finished and game.race.now == time
}

test "the race is paused while the program is suspended" {
  var game = Game.new()
  game.beat()
  game.wait(1h)
  game.wait(20ms)
  expect game.race.now == 20ms
}
