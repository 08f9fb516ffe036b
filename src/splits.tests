import ./drummers { Drummer, coaxing, run }
import ./race { Race }

// Plays the beats of `whole` again, and watches the boat and the crew in every tick.
fn watched_splits(whole: Race) -> List<Split> {
  var race = Race.new(), seen = List<(Duration, Int, Int)>()
  while not race.is_finished() {
    end = race.now + tick
    while whole.drum.beats.get(race.drum.beats.size) is some(beat) and beat < end {
      race.run_until(beat)
      race.beat()
    }

    race.run_until(end)
    seen.push((end, race.boat.distance, race.crew.togetherness()))
  }

  var splits = List<Split>(), from = 0
  for meters in [50, 100, 150, 200] {
    at = seen.find_where(each => each.1 >= meters * meter) else panic("it never got there")
    mean = F64(seen[from..at + 1].sum(each => each.2)) / F64(at + 1 - from)
    splits.push(Split { time: seen[at].0, together: mean.round().to_int() else panic("no ticks") })
    from = at + 1
  }

  splits
}

test "the splits are what an onlooker saw, and the last is the finish" {
  race =
    run(each(Drummer.silent, :even(1m / 80), coaxing, :pushing(16), :mashing(60ms, 250ms, seed: 1)))
  expect race.splits.passed == watched_splits(race)
  expect race.splits.passed.last()?.time == race.now
}

test "a boat that's exactly on the mark has got there" {
  var splits = Splits.new()
  splits.note(10ms, 50 * meter - 1, 90)
  expect splits.passed.is_empty()
  splits.note(20ms, 50 * meter, 93)
  splits.note(30ms, 100 * meter, 10)
  expect splits.passed == [Split { time: 20ms, together: 92 }, Split { time: 30ms, together: 10 }]
}
