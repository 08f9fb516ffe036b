import ./boat { Boat }
import ./crew { Crew }
import ./drummers { Drummable, Drummer, coaxing }
import ./rival { Rival }

fn Game.wait(edit self, time: Duration) { @catch_up(@clock + time) }

// Goes to the next start line, drums to the finish, and returns the time.
fn Game.race_next(edit self, drummer: Drummer) -> Duration {
  @restart()
  @play(drummer)
  @race.now
}

test "the race waits for the first beat" {
  var game = Game.new()
  game.wait(900ms)
  expect game.stage() == :ready and game.race == Race.new()
  game.beat()
  game.wait(500ms)
  expect game.stage() == :racing and game.race.now == 500ms
}

test "the ghost is the fastest race so far" {
  var game = Game.new()
  first = game.race_next(:even(900ms))
  expect game.opponent is none and game.best?.now == first
  expect game.race_next(:even(1s)) > first and game.opponent?.original.now == first
  fastest = game.race_next(:even(750ms))
  expect fastest < first and game.opponent?.original.now == first
  game.restart()
  expect game.opponent?.original.now == fastest and game.opponent?.replay == Race.new()
}

test "the same beats keep level with the ghost, stroke for stroke" {
  var game = Game.new()
  _ = game.race_next(:even(777ms))
  game.restart()
  game.watch(:even(777ms), frame: 111ms, seen => {
    expect seen.opponent?.replay.boat == seen.race.boat
    expect seen.opponent?.replay.crew == seen.race.crew
  })
}

// Beats fall between frames of this length, as keys do.
const frame = 130ms

// Expects the ghost to show in every frame what the player saw in the first race, while the player
// is now slower and on other beats.
fn expect_faithful_ghost(gaps: [Duration]) {
  var game = Game.new(), seen = Map<Duration, (Crew, Boat)>(), frames = 0
  game.watch(:repeating(gaps), frame: frame, first => {
    seen[first.race.now] = (first.race.crew, first.race.boat)
  })

  original = copy game.race
  seen[original.now] = (original.crew, original.boat)

  game.restart()
  game.watch(:even(311ms), frame: frame, second => {
    replay = second.opponent?.replay else panic("there's no ghost")
    if second.stage() is :finished { return }
    expect seen.get(min(second.race.now, original.now)) == (replay.crew, replay.boat)
    frames += 1
  })

  expect frames >= 50s / frame
  if game.race.now >= original.now { expect game.opponent?.replay == original }
}

test "the ghost repeats a race of uneven beats, mashing and rests, stroke for stroke" {
  set_time_limit(120s)
  steady = List.filled(12, 750ms)
  expect_faithful_ghost(
    each(
      [701_337us, 799ms, 760ms, 689_999us, 1us],
      steady + List.filled(40, 33ms),
      steady + [0s, 3ms, 4ms, 10ms, 0s],
      steady + [2s, 2_000_001us, 9s],
      [1h],
    )
  )
}

type Millis = Int where 0 <= it <= 2500
type Gap = ticks(u8) | millis(Millis) | micros(u16)

test "the ghost repeats any race, stroke for stroke" (gaps: [Gap; 6]) {
  set_time_limit(120s)
  uneven = gaps.map(gap => match gap {
    :ticks(count) => 10ms * count
    :millis(count) => 1ms * count
    :micros(count) => 1us * count
  })

  expect_faithful_ghost(uneven + List.filled(6, 750ms))
}

test "a race that's given up doesn't count" {
  var game = Game.new()
  game.beat()
  game.wait(1s)
  game.restart()
  expect game.stage() == :ready and game.best is none and game.opponent is none
}

test "a beat after the finish doesn't start another race" {
  var game = Game.new()
  time = game.race_next(:even(750ms))
  game.beat()
  game.wait(1s)
  expect game.stage() == :finished and game.race.now == time
}

test "the race is paused while the program is suspended" {
  var game = Game.new()
  game.beat()
  game.wait(1h)
  game.wait(20ms)
  expect game.race.now == 20ms
}

fn in_the_heat() -> Game {
  var game = Game.new()
  game.toggle_regatta()
  game
}

// Plays the beats of that rival's race, and then its last gap again.
fn drummer_of(rival: Rival) -> Drummer {
  beats = rival.run().drum.beats
  gaps = List.filled_by(beats.size - 1, n => beats[n + 1] - beats[n])
  :repeating(gaps + [gaps[gaps.size - 1]])
}

test "if I play a rival's beats, we tie, stroke for stroke, and that costs nothing" {
  var game = in_the_heat()
  for rival in Rival.all {
    _ = game.race_next(drummer_of(rival))
    expect game.regatta?.rival == rival and game.outcome() == :dead_heat
    expect game.opponent?.replay == game.race
    game.restart()
    expect game.regatta?.rival == rival and game.regatta?.has_second_chance == true
    game.play(coaxing)
  }

  expect game.standing() is some(:champion)

  // That regatta is over, so the next one begins afresh.
  game.toggle_regatta()
  expect game.stage() == :ready and game.regatta?.rival == :mill_ducks
  expect game.regatta?.has_second_chance == true
}

test "a rival takes no notice of me" {
  var game = in_the_heat(), alone = Ghost.new(:rival(:mill_ducks), Rival.mill_ducks.run())
  game.watch(:even(each(33ms, 600ms, 1h)), frame: frame, seen => {
    alone.run_until(seen.race.now)
    expect seen.opponent?.replay == alone.replay
  })
}

test "a rival races the same race, whichever round I began at" {
  set_time_limit(120s)
  first = each(Rival.all)
  var game = Game.new()
  game.pick_round(first)
  for rival in Rival.all[Int(first)..] {
    game.restart()
    var alone = Ghost.new(:rival(rival), rival.run())
    while game.stage() is not :finished {
      game.play(coaxing, :taps(1))
      alone.run_until(game.race.now)
      expect game.opponent == alone
    }
  }
}

test "the wins of a regatta that I left don't count in the one that I pick" {
  var game = in_the_heat()
  for _ in 0..3 { _ = game.race_next(drummer_of(:golden_dragons)) }
  expect game.standing() is some(:still_in(next)) and next.rival == :golden_dragons
  game.pick_round(:golden_dragons)
  expect game.regatta?.after(:won) is some(:won_without_title)
}

test "a regatta race that I finish counts for my ghost, won or lost, and a rival's never does" {
  var game = in_the_heat()
  lost = game.race_next(:even(1s))
  expect game.outcome() == :lost and game.best?.now == lost
  won = game.race_next(:even(700ms))
  expect game.outcome() == :won and game.best?.now == won
  game.toggle_regatta()
  expect game.regatta is none and game.stage() == :ready and game.opponent?.original.now == won
}

test "giving up is a loss that stops both boats, and doesn't count for my ghost" {
  var game = in_the_heat()
  game.beat()
  game.wait(900ms)
  game.restart()
  (race, opponent) = (game.race, game.opponent)
  game.wait(900ms)
  game.beat()
  expect game.race == race and game.opponent == opponent and game.best is none
  expect game.stage() == :finished and game.outcome() == :lost
}

test "once I'm out, I can go back to the ghost, or begin a new regatta afresh" {
  var game = in_the_heat()
  for _ in 0..2 { _ = game.race_next(:even(1s)) }
  expect game.standing() is some(:out)

  var again = copy game
  again.toggle_regatta()
  expect again.stage() == :ready and again.regatta?.has_second_chance == true
  game.restart()
  expect game.regatta is none and game.opponent?.original == game.best
}

test "the rival is paused with me while the program is suspended" {
  var game = in_the_heat()
  game.beat()
  game.wait(900ms)
  (race, opponent) = (game.race, game.opponent)
  game.wait(5s)
  expect game.race == race and game.opponent == opponent
}
