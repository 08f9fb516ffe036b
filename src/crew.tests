import ./drum { Drum }
import ./units { tick }

// A crew and its drum, with no boat.
type Practice { crew: Crew = Crew.new(), drum: Drum = Drum.new(), now: Duration = 0s }

fn Practice.rest(edit self, time: Duration) {
  for _ in 0..time / tick {
    @crew.step(@drum.cue(@now))
    @now += tick
  }
}

// Drums at `tempo` beats a minute.
fn Practice.play(edit self, tempo: Int, time: Duration) {
  end = @now + time
  while @now < end {
    @drum.strike(@now)
    @rest(1m / tempo)
  }
}

// How far each paddler is behind the drum, in hundredths of a stroke.
fn Practice.lags(self) -> List<Int> {
  cue = @drum.cue(@now) else panic("the drum is silent")
  @crew.paddlers.map(each => lag(each.phase, cue.phase) * 100 / cycle)
}

test "the crew falls in with a steady drum" {
  var practice = Practice {}
  practice.play(each(45, 60, 80), 6s)
  expect practice.lags().all(behind => behind.abs() <= 4)
  expect practice.crew.togetherness() >= 90
}

test "to a steady drum, the most eager paddler leads and the slowest trails" {
  var practice = Practice {}
  practice.play(60, 10s)
  expect natural_paces[9] == 68 and practice.lags()[9] < 0
  expect natural_paces[16] == 53 and practice.lags()[16] > 0
}

test "with no drum, the crew drifts apart" {
  var practice = Practice {}
  practice.rest(15s)
  expect practice.crew.togetherness() < 50
}

test "a paddler is drawn toward each neighbor, and toward nobody else" {
  leader = each(0..crew_size)
  var paddlers = [Paddler.new(average_pace); crew_size]
  for _ in 0..10 { paddlers[leader].step(average_pace, 0) }
  tug = neighbors_tug(paddlers, 8)
  expect tug.sign() == if leader == 8 { -1 } else if leader is 6 | 9 | 10 { 1 } else { 0 }
}
