import ./blade { blades_of }
import ./boat { Boat, meter }
import ./drum { Drum }
import ./drummers { Drummable, Drummer, Progress, SteadyHand }
import ./timing { Timing }
import ./units { tick }

// A crew, its drum and its boat, with no finish line. Its clock only moves by whole ticks, so the
// time of each tap is rounded down to one.
type Practice {
  crew: Crew = Crew.new(),
  drum: Drum = Drum.new(),
  boat: Boat = Boat.new(),
  now: Duration = 0s,
}

fn Practice.rest(edit self, time: Duration) {
  for _ in 0..time / tick {
    @crew.step(@drum.cue(@now), @now + tick)
    @boat.step(blades_of(@crew))
    @now += tick
  }
}

Practice is Drummable {
  fn tap(edit self) { @drum.strike(@now) }
  fn wait_until(edit self, clock: Duration) { @rest(clock - @now) }

  fn progress(self) -> Progress {
    Progress {
      clock: @now,
      meters: @boat.distance / meter,
      ready_tempo: @crew.ready_tempo,
      is_over: false,
    }
  }
}

// Rounds a gap down to whole ticks, so that an even beat stays even.
fn in_ticks(gap: Duration) -> Duration { gap.round_down(tick) }

// Plays whole beats at `tempo` a minute, until they've lasted `time`.
fn Practice.keep_tempo(edit self, tempo: Int, time: Duration) {
  gap = in_ticks(1m / tempo)
  @play(:even(gap), :taps(time.micros().ceil_div(gap.micros())))
}

// How far each paddler is behind the drum, in hundredths of a stroke.
fn Practice.lags(self) -> List<Int> {
  cue = @drum.cue(@now) else panic("the drum is silent")
  @crew.paddlers.map(each => lag(each.phase, cue.phase) * 100 / cycle)
}

test "the crew falls in with a steady drum" {
  var practice = Practice {}
  practice.keep_tempo(each(45, 60, 80), 6s)
  expect practice.lags().all(behind => behind.abs() <= 4)
  expect practice.crew.togetherness() >= 90
}

test "to a steady drum, the most eager paddler leads and the slowest trails" {
  var practice = Practice {}
  practice.keep_tempo(60, 10s)
  expect roster[19].0 == 68 and practice.lags()[19] < 0
  expect roster[0].0 == 53 and practice.lags()[0] > 0
}

test "with no drum, the crew drifts apart" {
  var practice = Practice {}
  practice.rest(15s)
  expect practice.crew.togetherness() < 50
}

test "a paddler is drawn toward each neighbor, and toward nobody else" {
  leader = each(0..crew_size)
  var paddlers = Crew.new().paddlers
  for _ in 0..10 { paddlers[leader].step(average_pace, 0, 0, 0s) }
  tug = neighbors_tug(paddlers, 8)
  expect tug.sign() == if leader == 8 { -1 } else if leader is 6 | 9 | 10 { 1 } else { 0 }
}

// Raises the tempo by `rise` beats a minute each second, and returns the worst lag on the way.
fn Practice.build_up(edit self, from: Int, to: Int, rise: Int) -> Int {
  var worst = 0
  for tempo in from..=to by rise {
    @keep_tempo(tempo, 1s)
    for behind in @lags() { worst = max(worst, behind.abs()) }
  }

  worst
}

test "the crew comes with a tempo that rises gently" {
  var practice = Practice {}
  practice.keep_tempo(80, 4s)
  expect practice.build_up(80, 125, 1) <= 6
  expect practice.crew.togetherness() >= 90
}

test "the same tempo scatters a crew that's rushed to it" {
  var practice = Practice {}
  practice.keep_tempo(80, 4s)
  _ = practice.build_up(80, 125, 9)
  practice.keep_tempo(125, 2s)
  expect practice.crew.togetherness() < 30
}

test "a rush flusters the bow first, and then each bench in turn" {
  var practice = Practice {}, flustered_benches = List<Int>()
  practice.keep_tempo(80, 4s)
  for _ in 0..8 {
    practice.keep_tempo(120, 500ms)
    paddlers = practice.crew.paddlers
    for n in 2..crew_size { expect paddlers[n].fluster <= paddlers[n - 2].fluster }
    flustered_benches.push(paddlers.count(each => each.fluster > full_fluster / 2) / 2)
  }

  expect flustered_benches.is_sorted() and flustered_benches.last() == benches
  expect flustered_benches.count(count => 0 < count < benches) >= 3
}

test "waiting doesn't get a rushed crew ready" {
  var practice = Practice {}
  practice.keep_tempo(each(110, 150, 1500), 30s)
  expect practice.crew.ready_tempo == easy_tempo
}

type Tempo = Int where 20 <= it <= 2000
type Seconds = Int where 1 <= it <= 6
type Percent = Int where 0 <= it <= 100
type Spell = play(Tempo, Seconds) | coax(Seconds) | rest(Seconds)

// Expects steady drumming to stop the clashes in four seconds and clear the marks in seven, both
// for good, and to have the boat within a tenth of its usual 2 meters a stroke in ten.
fn Practice.expect_visible_recovery(edit self, tempo: Int) {
  start = @now
  var stroke_length = 0
  while @now - start < 10s {
    from = @boat.distance
    @watch(:even(in_ticks(1m / tempo)), until: :taps(1), seen => {
      if seen.now - start >= 4s {
        expect not blades_of(seen.crew).any(each => each.is_clashing)
      }

      if seen.now - start >= 7s { expect seen.count(:on_time) == crew_size }
    })

    stroke_length = @boat.distance - from
  }

  expect stroke_length >= 2 * meter * 9 / 10
}

// Also expects five seconds of it to bring everyone within a twentieth of a stroke.
fn Practice.expect_recovery(edit self, tempo: Int) {
  var watched = copy self
  watched.expect_visible_recovery(tempo)

  @keep_tempo(tempo, 5s)
  expect @lags().all(behind => behind.abs() <= 5)
  expect @crew.togetherness() >= 85
}

// Expects the crew to be together and clear of clashes within five seconds, and to stay so.
fn Practice.expect_recovery_by_hand(edit self, drummer: Drummer, hand: [Int] = [0]) {
  start = @now
  @watch(drummer, until: :time(14s), hand: hand, seen => {
    if seen.now - start >= 5s {
      expect not blades_of(seen.crew).any(each => each.is_clashing)
      expect seen.crew.togetherness() >= 80
    }
  })
}

fn Practice.go_through(edit self, spells: [Spell]) {
  for spell in spells {
    match spell {
      :play(tempo, seconds) => @keep_tempo(tempo, 1s * seconds)
      :coax(seconds) => for _ in 0..seconds * 2 { @keep_tempo(@crew.ready_tempo / per_minute, 1s) }
      :rest(seconds) => @rest(1s * seconds)
    }
  }
}

// A tempo from 45 up to what the crew is ready for.
fn Practice.easier_tempo(self, effort: Percent) -> Int {
  45 + (@crew.ready_tempo / per_minute - 45) * effort / 100
}

test "whatever was played, any tempo that the crew is ready for brings it back" (
  spells: [Spell; 5],
  effort: Percent,
) {
  set_time_limit(120s)
  var practice = Practice {}
  practice.go_through(spells)
  practice.expect_recovery(practice.easier_tempo(effort))
}

type Wobble = Int where -40 <= it <= 40
type EasyTempo = Int where 45 <= it <= 80

// Marks still come and go here, and rightly, since the crew can't foresee a beat that's off.
test "an unsteady hand brings a scattered crew back too" (
  rush: Tempo,
  seconds: Seconds,
  tempo: EasyTempo,
  wobbles: [Wobble; 7],
) {
  var practice = Practice {}
  practice.keep_tempo(rush, 1s * seconds)
  gaps = wobbles.map(wobble => in_ticks(1m / tempo + 1ms * wobble))
  practice.expect_recovery_by_hand(:repeating(gaps))
}

// The change from the pause to the steady beat mustn't be smoothed over as a wobble, which would
// take so long that the marks stayed.
test "a slow beat clears the marks after a pause of any length" {
  var practice = Practice {}
  practice.keep_tempo(130, 5s)
  practice.drum.strike(practice.now)
  practice.rest(50ms * each(16..36))
  practice.expect_recovery(each(45, 50, 55))
}

test "an even 45 clears the marks after a gap of 1.1 s" {
  var practice = Practice {}
  practice.keep_tempo(130, 5s)
  practice.drum.strike(practice.now)
  practice.rest(1100ms)
  practice.expect_recovery(45)
}

test "easing off to 75 brings the crew back, with taps 30 ms late and early in turn" {
  var practice = Practice {}
  practice.keep_tempo(130, 5s)
  off = each(30, -30)
  practice.expect_recovery_by_hand(:even(1m / 75), [off, -off])
}

test "whatever was played, any steady hand brings the crew back at a tempo that it's ready for" (
  spells: [Spell; 5],
  effort: Percent,
  hand: SteadyHand,
) {
  set_time_limit(120s)
  var practice = Practice {}
  practice.go_through(spells)
  practice.expect_recovery_by_hand(:even(1m / practice.easier_tempo(effort)), hand)
}

test "a steady hand brings a crew back at the end of the green, however far it was coaxed" {
  var practice = Practice {}
  practice.go_through(List.filled(each(1, 2, 4), Spell.coax(6)))
  practice.keep_tempo(200, 3s)
  hand: List<Int> = each([30, -30], [-30, 30], [0, 30, -30], [30, 30, -30], [30, -30, -30, 30])
  practice.expect_recovery_by_hand(:even(1m / practice.easier_tempo(100)), hand)
}

// The pause is too far from the beat to be smoothed over, but the hand has played the beat lately.
test "a slow beat clears the marks after a stumble and a pause" {
  var practice = Practice {}
  practice.keep_tempo(45, 8s)
  practice.keep_tempo(170, 350ms)
  practice.drum.strike(practice.now)
  practice.rest(10ms * each(118..150))
  practice.expect_recovery(45)
}

// A twist of 50 puts every bench half a stroke from the next, and one of 10 is a wave that's as
// long as the boat. Those are where neighbors could hold each other out of time.
test "easy drumming undoes any wave in the crew" {
  twist = each(5, 10, 20, 25, 33, 50, 75, 90)
  var practice = Practice {}
  for n, edit member in practice.crew.paddlers {
    place = (n / 2 * twist + n % 2 * 50) % 100
    while member.phase * 100 / cycle != place { member.step(50 * per_minute, 0, 0, 0s) }
  }

  practice.expect_recovery(each(45, 60, 80))
}

fn Practice.count(self, timing: Timing) -> Int {
  @crew.paddlers.count(each => each.timing(@drum.beats, @now) == timing)
}

test "a crew that's settled is on time, and a change of tempo leaves it late or early" {
  var practice = Practice {}
  practice.keep_tempo(80, 6s)
  expect practice.count(:on_time) == crew_size

  var hurried = copy practice, slowed = copy practice
  hurried.keep_tempo(100, 1800ms)
  expect hurried.count(:late) >= 15 and hurried.count(:early) == 0
  slowed.keep_tempo(60, 1500ms)
  expect slowed.count(:early) >= 15 and slowed.count(:late) == 0
}

test "the marks go away when the drum stops" {
  var practice = Practice {}
  practice.keep_tempo(130, 5s)
  practice.rest(5s)
  expect practice.crew.paddlers.all(each => each.timing(practice.drum.beats, practice.now) is none)
}

test "togetherness comes from the gap between every two paddles" (tempo: u8, ticks: u8) {
  var crew = Crew.new()
  for count in 0..10 * Int(ticks) {
    crew.step(Cue { tempo: tempo * per_minute, phase: count * tempo * per_minute % cycle }, 0s)
  }

  total_gap = crew.paddlers.sum(a => crew.paddlers.sum(b => lag(a.phase, b.phase).abs()))
  expect crew.togetherness() == 100 - total_gap * 100 / (400 * cycle / 4)
}
