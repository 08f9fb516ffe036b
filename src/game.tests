fn Game.wait(edit self, time: Duration) { @catch_up(@clock + time) }

// Drums from the start line to the finish, and returns the time.
fn Game.race_at(edit self, interval: Duration) -> Duration {
  @restart()
  while @stage() is not :finished {
    @beat()
    @wait(interval)
  }

  @race.now
}

test "the race waits for the first beat" {
  var game = Game.new()
  game.wait(900ms)
  expect game.stage() == :ready and game.race == Race.new()
  game.beat()
  game.wait(500ms)
  expect game.stage() == :racing and game.race.now == 500ms
}

test "the ghost is the fastest race so far" {
  var game = Game.new()
  first = game.race_at(900ms)
  expect game.ghost is none and game.best?.now == first
  expect game.race_at(1s) > first and game.ghost?.original.now == first
  fastest = game.race_at(750ms)
  expect fastest < first and game.ghost?.original.now == first
  game.restart()
  expect game.ghost?.original.now == fastest and game.ghost?.replay == Race.new()
}

test "the same beats keep level with the ghost, stroke for stroke" {
  var game = Game.new()
  _ = game.race_at(777ms)
  game.restart()
  while game.stage() is not :finished {
    game.beat()
    for part in [300ms, 477ms] {
      game.wait(part)
      expect game.ghost?.replay.boat == game.race.boat
      expect game.ghost?.replay.crew == game.race.crew
    }
  }
}

test "a race that's given up doesn't count" {
  var game = Game.new()
  game.beat()
  game.wait(1s)
  game.restart()
  expect game.stage() == :ready and game.best is none and game.ghost is none
}

test "a beat after the finish doesn't start another race" {
  var game = Game.new()
  time = game.race_at(750ms)
  game.beat()
  game.wait(1s)
  expect game.stage() == :finished and game.race.now == time
}

test "the race is paused while the program is suspended" {
  var game = Game.new()
  game.beat()
  game.wait(1h)
  game.wait(20ms)
  expect game.race.now == 20ms
}
