import ./blade { blades_of }
import ./ghost { Ghost }
import ./units { tick }

// The tempos as NOTES.md gives them, at `t` seconds.
fn plain_tempo(rival: Rival, t: F64) -> F64 {
  match rival {
    :mill_ducks => 80.0
    :firecrackers => if t < 20.0 { 80.0 + 2.0 * t } else if t < 25.0 { 150.0 } else { 90.0 }
    :herons => min(75.0 + t, 120.0)
    :golden_dragons => min(80.0 + 1.2 * t, 125.0)
  }
}

test "a rival beats its tempo from the start to the finish" {
  rival = each(Rival.all)
  race = rival.run()
  var due = 0.0
  for beat in race.drum.beats {
    expect (beat.float_seconds() - due).abs() < 0.0002
    due += 60.0 / plain_tempo(rival, due)
  }

  expect race.is_finished() and due >= race.now.float_seconds()
}

test "the rivals make their times" {
  (rival, times) = each(
    (Rival.mill_ducks, [20150ms, 37930ms, 55710ms, 73490ms]),
    (Rival.firecrackers, [17110ms, 35100ms, 50930ms, 66760ms]),
    (Rival.herons, [19330ms, 33560ms, 46090ms, 57940ms]),
  )
  splits = rival.run().splits.passed
  expect splits.size == 4 and every n in 0..4 { (splits[n].time - times[n]).abs() <= 200ms }
}

expect (Rival.golden_dragons.run().now - 54290ms).abs() <= 200ms

test "only the Firecrackers clash, from about 21 s to 27 s, and then they pull together again" {
  rival = each(Rival.all)
  var ghost = Ghost.new(:rival(rival), rival.run()), clashes = List<Duration>()
  while not ghost.replay.is_finished() {
    ghost.run_until(ghost.replay.now + tick)
    if blades_of(ghost.replay.crew).any(each => each.is_clashing) { clashes.push(ghost.replay.now) }
  }

  if rival == :firecrackers {
    expect clashes.first() is some(first) and (first - 21s).abs() <= 500ms
    expect clashes.last() is some(last) and (last - 27s).abs() <= 500ms
  } else {
    expect clashes.is_empty()
  }

  expect ghost.replay.crew.togetherness() >= 90
}
