fn played(beats_ms: [Int]) -> Drum {
  var drum = Drum.new()
  for ms in beats_ms { drum.strike(Duration.from_ms(ms)) }
  drum
}

test "two beats set the tempo, and the phase runs on from the last one" {
  expect played([0]).cue(100ms) is none
  expect played([0, 500]).cue(500ms) == Cue { tempo: 120 * per_minute, phase: 0 }
  expect played([0, 500]).cue(750ms) == Cue { tempo: 120 * per_minute, phase: cycle / 2 }
}

test "a wobble is smoothed, and a large change is heard at once" {
  expect played([0, 580, 1220]).cue(1220ms)?.tempo == 100 * per_minute
  expect played([0, 500, 1500]).cue(1500ms)?.tempo == 60 * per_minute
  expect played([0, 1100, 2300]).cue(2300ms)?.tempo == 50 * per_minute
}

test "the rhythm carries over one missed beat, and then fades" {
  expect played([0, 500]).cue(1499ms) is not none
  expect played([0, 500]).cue(1500ms) is none
  expect played([0, 500, 2501]).cue(2501ms) is none
}

test "two taps at once are one beat" { expect played([0, 500, 500]) == played([0, 500]) }

type Gap = Int where 1 <= it <= 2000

// The tempo that's heard at the last beat, if these are the gaps between the beats.
fn tempo_after(gaps_ms: [Int]) -> Size? {
  beats_ms = List.filled_by(gaps_ms.size + 1, n => gaps_ms[..n].sum())
  played(beats_ms).cue(1ms * gaps_ms.sum())?.tempo
}

test "after an even beat, any change of 80 ms or more is heard at once" (usual: Gap, gap: Gap) {
  if (gap - usual).abs() >= 80 {
    expect tempo_after([usual, usual, usual, usual, usual, gap]) == tempo_after([gap])
  }
}

test "a rush from 80 to 90 or more is heard at once" {
  gap = each(600..=670)
  expect tempo_after([750, 750, 750, 750, 750, gap]) == tempo_after([gap])
}
