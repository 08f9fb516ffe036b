// One paddler: where they are in the stroke, and the pace that they've settled into.
import ./units { Phase, cycle, per_minute }

// However hard they're tugged, nobody stops, goes backward or thrashes.
const slowest_rate = 10 * per_minute
const fastest_rate = 200 * per_minute

// A paddler takes about this many ticks to settle into a new pace.
const ticks_to_settle = 50

// How fast a paddle is moving through its stroke.
pub type Rate = Int where slowest_rate <= it <= fastest_rate

pub type Paddler {
  pub readonly natural_pace: Int,
  pace: Int,
  pub readonly rate: Rate = slowest_rate,
  pub readonly phase: Phase = cycle - 1,
}

// A new paddler is reaching forward, about to catch.
pub fn Paddler.new(natural_pace: Int) -> Paddler { Paddler { natural_pace, pace: natural_pace } }

// Moves on by a tick. The paddler settles toward `wanted_pace`, and `tug` hurries them or holds
// them back for this tick alone.
pub fn Paddler.step(edit self, wanted_pace: Int, tug: Int) {
  @pace += (wanted_pace - @pace) / ticks_to_settle
  @rate = (@pace + tug).clamp(slowest_rate, fastest_rate)
  @phase = (@phase + @rate) % cycle
}
