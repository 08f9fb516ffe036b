// Who the player races next in a regatta, and when it's won or lost.
import ./rival { Rival }

pub type Outcome = won | lost | dead_heat

pub fn outcome_of(my_time: Duration, their_time: Duration) -> Outcome {
  if my_time < their_time { :won } else if my_time > their_time { :lost } else { :dead_heat }
}

// A race of the regatta that's over.
pub data Result { rival: Rival, outcome: Outcome }

spec fn beaten(results: [Result]) -> [Rival] {
  results.filter(each => each.outcome == :won).map(each => each.rival)
}

spec fn losses(results: [Result]) -> Int { results.count(each => each.outcome == :lost) }

// A regatta that the player is still in, and the rival that they have to beat next.
pub type Regatta {
  // The player began at this rival's round, and skipped any before it.
  pub readonly first_rival: Rival,
  pub readonly rival: Rival,
  pub readonly has_second_chance: Bool = true,
  pub readonly results: ProofOnly<List<Result>> = proof_only([]),
}
  claim Int(@first_rival) <= Int(@rival)
  claim beaten(@results) == Rival.all[Int(@first_rival)..Int(@rival)]
  claim losses(@results) == if @has_second_chance { 0 } else { 1 }

// Winning the final ends a regatta, but only a player who skipped no round is its champion.
pub type Standing = still_in(Regatta) | champion | won_without_title | out

pub fn Regatta.new(first_rival: Rival) -> Regatta { Regatta { first_rival, rival: first_rival } }

pub fn Regatta.is_for_the_title(self) -> Bool { @first_rival == :mill_ducks }

// Where the player stands, once the race against this round's rival has had that outcome.
pub fn Regatta.after(self, outcome: Outcome) -> Standing {
  spec all_results = @results + [Result { rival: @rival, outcome }]

  // It's won exactly when all four have been beaten in order, and that's with one loss at most.
  claim (result is :champion)
    == (beaten(all_results) == [Rival.mill_ducks, :firecrackers, :herons, :golden_dragons])
  claim if result is :champion { losses(all_results) <= 1 }
  claim (result is :out) == (losses(all_results) >= 2)

  // No race is forgotten or made up, and no more rounds are skipped.
  claim if result is :still_in(next) {
    next.results == all_results and next.first_rival == @first_rival
  }

  results: ProofOnly<List<Result>> = proof_only(all_results)
  match outcome {
    :won if Rival.all.get(Int(@rival) + 1) is some(rival) =>
      :still_in(Regatta { ..self, rival, results })
    :won if @is_for_the_title() => :champion
    :won => :won_without_title
    :lost if @has_second_chance => :still_in(Regatta { ..self, has_second_chance: false, results })
    :lost => :out
    :dead_heat => :still_in(Regatta { ..self, results })
  }
}

// How the regatta ends if the player wins every race from here on.
pub spec fn after_winning_on(regatta: Regatta) -> Standing {
  decreases 4 - Int(regatta.rival)

  standing = regatta.after(:won)
  if standing is :still_in(next) { after_winning_on(next) } else { standing }
}
