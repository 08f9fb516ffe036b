// Judges a stroke against the beats that were really played, and never against a predicted one.

// A catch that's this close to a beat is on time.
const tolerance = 60ms

pub type Timing = early | on_time | late

// No beat is nearer to the catch than `gap`, including any beat that's played from now on.
spec fn is_nearest(gap: Duration, beats: [Duration], caught_at: Duration, now: Duration) -> Bool {
  gap <= now - caught_at and every beat in beats { gap <= (caught_at - beat).abs() }
}

// No beat that's still to come could change the verdict on this catch.
pub spec fn is_settled(caught_at: Duration, beats: [Duration], now: Duration) -> Bool {
  any beat in beats { (caught_at - beat).abs() <= max(60ms, now - caught_at) }
}

// The catch really was that. One that's midway between two beats is late, and not early, so long as
// the beats are in order, as a drum's always are.
pub spec fn is_true_of(
  verdict: Timing,
  caught_at: Duration,
  beats: [Duration],
  now: Duration,
) -> Bool {
  match verdict {
    :on_time => any beat in beats { (caught_at - beat).abs() <= 60ms }
    :late => any beat in beats {
      caught_at - beat > 60ms and is_nearest(caught_at - beat, beats, caught_at, now)
    }
    :early => any beat in beats {
      beat - caught_at > 60ms
        and is_nearest(beat - caught_at, beats, caught_at, now)
        and if beats.is_sorted() {
          every other in beats { other >= caught_at or caught_at - other > beat - caught_at }
        }
    }
  }
}

// Judges a catch by the beat that's nearest to it. Returns none while a beat that's still to come
// could turn out nearer, since a stroke that looks late for one beat may be early for the next.
pub fn judge(caught_at: Duration, beats: [Duration], now: Duration) -> Timing? {
  // There's a verdict as soon as it's certain, so nobody is let off, and it's always the truth.
  claim (result is not none) == is_settled(caught_at, beats, now)
  claim if result is some(verdict) { is_true_of(verdict, caught_at, beats, now) }

  nearest = try beats.min_by(beat => (caught_at - beat).abs())
  gap = (caught_at - nearest).abs()
  if gap <= tolerance { return :on_time }
  if gap > now - caught_at { return none }
  if caught_at > nearest { :late } else { :early }
}
