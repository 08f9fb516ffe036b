test "a catch within 60 ms of a beat is on time" {
  expect judge(each(940ms, 1s, 1060ms), [0s, 1s], 2s) == :on_time
  expect judge(939ms, [0s, 1s], 2s) == :early
  expect judge(1061ms, [0s, 1s], 2s) == :late
}

test "the beat that was played counts, and not the one that was due" {
  expect judge(2s, [0s, 1s, 1800ms], 3s) == :late
  expect judge(2s, [0s, 1s, 2200ms], 3s) == :early
}

test "there's no verdict while the next beat could change it" {
  expect judge(1200ms, [0s, 1s], 1399ms) is none
  expect judge(1200ms, [0s, 1s], 1400ms) == :late
  expect judge(1200ms, [0s, 1s, 1300ms], 1300ms) == :early
}

test "a catch that's midway between two beats is late for the first" {
  expect judge(500ms, [0s, 1s], 1s) == :late
}

test "there's no verdict without a beat" { expect judge(1s, [], 1h) is none }

test "later beats never overturn a verdict" (gaps_ms: List<u8>, caught_ms: u8) {
  caught_at = 4ms * caught_ms
  var beats = List<Duration>(), now = 0s, verdict: Timing? = none
  for gap_ms in gaps_ms {
    now += 3ms * gap_ms
    if verdict is none and now >= caught_at { verdict = judge(caught_at, beats, now) }
    beats.push(now)
    if verdict is not none { expect judge(caught_at, beats, now) == verdict }
  }
}
