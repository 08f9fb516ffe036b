import ./drummers { Drummable }

fn strip(game: Game) -> Text {
  var frame = Frame.new((60, 1))
  paint(edit frame, game)
  frame.text().trim_end()
}

test "the first race has only my marker, which goes from line to line" {
  var game = Game.new()
  expect strip(game) == " Y---------+---------+---------+----------|  Y you"
  game.play(:even(750ms))
  expect strip(game) == " |---------+---------+---------+----------Y  Y you"
}

test "both markers show, when we're level and when we're far apart" {
  var game = Game.new()
  game.play(:even(750ms))
  game.restart()
  expect strip(game) == "GY---------+---------+---------+----------|  Y you  G ghost"
  game.play(:even(750ms), :taps(40))
  expect strip(game) == " |---------+---GY----+---------+----------|  Y you  G ghost"
  game.play(:even(100ms), :taps(450))
  expect strip(game).cut('Y').0.size < 30 and strip(game).ends_with("-+----------G  Y you  G ghost")
}

test "in the first cell, the boat behind drops back behind the start line" {
  (gap, start) = each((1s, "YG-"), (700ms, "GY-"))
  var game = Game.new()
  game.play(:even(750ms))
  game.restart()
  game.play(:even(gap), :taps(3))
  expect game.opponent?.replay.boat.distance != game.race.boat.distance
  expect strip(game).starts_with(start)
}
