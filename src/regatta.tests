// Where a new regatta stands after these races.
fn after(outcomes: [Outcome], from: Rival = :mill_ducks) -> Text {
  var regatta = Regatta.new(from)
  for outcome in outcomes {
    regatta = match regatta.after(outcome) {
      :still_in(next) => next
      :champion => return "champion"
      :won_without_title => return "won without the title"
      :out => return "out"
    }
  }

  "{regatta.rival.round}{if regatta.has_second_chance { "" } else { ", last chance" }}"
}

test "each win leads to the next round, and the fourth wins the regatta" {
  standings = List.filled_by(5, wins => after(List.filled(wins, :won)))
  expect standings == ["heat", "quarter-final", "semi-final", "final", "champion"]
}

test "the first loss is raced again, and the second, in any round, puts me out" {
  expect after([:won, :lost]) == "quarter-final, last chance"
  expect after([:lost, :won, :won, :won, :won]) == "champion"
  expect after([Outcome.lost] + List.filled(each(0..4), Outcome.won) + [Outcome.lost]) == "out"
}

test "a dead heat is raced again, and costs nothing" {
  expect after([:won, :won, :dead_heat, :dead_heat]) == "semi-final"
  expect after([:lost, :dead_heat]) == "heat, last chance"
}

test "a regatta that begins at a later round goes on by the same rules" {
  expect after([], from: :herons) == "semi-final"
  expect after([:won], from: :firecrackers) == "semi-final"
  expect after([:dead_heat], from: :golden_dragons) == "final"
  expect after([:lost, :won], from: :herons) == "final, last chance"
  expect after([:lost, :lost], from: each(Rival.all)) == "out"
}

test "winning the final doesn't win the regatta if I skipped a round" {
  expect after([:won], from: :golden_dragons) == "won without the title"
  expect after([:won, :lost, :won], from: :herons) == "won without the title"
  expect after([:won, :won, :won], from: :firecrackers) == "won without the title"
}

expect outcome_of(60s, 60010ms) == :won and outcome_of(60010ms, 60s) == :lost
expect outcome_of(60s, 60s) == :dead_heat
