fn strip(game: Game) -> Text {
  var frame = Frame.new((60, 1))
  paint(edit frame, game)
  frame.text().trim_end()
}

fn Game.drum(edit self, interval: Duration, beats: Int) {
  for _ in 0..beats {
    @beat()
    @catch_up(@clock + interval)
  }
}

test "the first race has only my marker, which goes from line to line" {
  var game = Game.new()
  expect strip(game) == " Y---------+---------+---------+----------|  Y you"
  game.drum(750ms, 100)
  expect strip(game) == " |---------+---------+---------+----------Y  Y you"
}

test "both markers show, when we're level and when we're far apart" {
  var game = Game.new()
  game.drum(750ms, 100)
  game.restart()
  expect strip(game) == "GY---------+---------+---------+----------|  Y you  G ghost"
  game.drum(750ms, 40)
  expect strip(game) == " |---------+---GY----+---------+----------|  Y you  G ghost"
  game.drum(100ms, 450)
  expect strip(game).cut('Y').0.size < 30 and strip(game).ends_with("-+----------G  Y you  G ghost")
}

test "in the first cell, the boat behind drops back behind the start line" {
  (interval, start) = each((1s, "YG-"), (700ms, "GY-"))
  var game = Game.new()
  game.drum(750ms, 100)
  game.restart()
  game.drum(interval, 3)
  expect game.opponent?.replay.boat.distance != game.race.boat.distance
  expect strip(game).starts_with(start)
}
