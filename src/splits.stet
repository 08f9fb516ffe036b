// When a boat first got to each 50 m of the course, and how together its crew was on the way.
import ./boat { meter }
import ./units { tick }

pub const split_length = 50 * meter

// `together` is the crew's average togetherness since the split before.
pub data Split { time: Duration, together: Int }

// `together_total` adds up the ticks since the last split.
pub type Splits { pub readonly passed: List<Split> = [], together_total: Int = 0 }

pub fn Splits.new() -> Splits { Splits {} }

// Notes how far the boat had got, and how together its crew was, after the tick that ends `now`.
pub fn Splits.note(edit self, now: Duration, distance: Int, together: Int) {
  @together_total += together
  if distance < (@passed.size + 1) * split_length { return }

  ticks = (now - (@passed.last()?.time else 0s)) / tick
  @passed.push(Split { time: now, together: (@together_total + ticks / 2) / ticks })
  @together_total = 0
}
