// One paddler: where they are in the stroke, and the pace that they've settled into.
import ./timing { Timing, is_settled, is_true_of, judge }
import ./units { Phase, cycle, per_minute }

// However hard they're tugged, nobody stops, goes backward or thrashes.
const slowest_rate = 10 * per_minute
const fastest_rate = 200 * per_minute

// A paddler takes about this many ticks to settle into a new pace.
const ticks_to_settle = 50

// Fluster comes and goes over about this many ticks. It sets how fast a ripple runs down the boat.
const ticks_to_fluster = 20

pub const full_fluster = 10_000

// How far a paddler has lost the plot, from calm to `full_fluster`.
pub type Fluster = Int where 0 <= it <= full_fluster

// What sets a paddler apart. `hesitation` is the percentage of their pace that fluster can cost.
pub data Temperament { natural_pace: Int, hesitation: Int }

// How fast a paddle is moving through its stroke.
pub type Rate = Int where slowest_rate <= it <= fastest_rate

pub type Paddler {
  pub readonly temperament: Temperament,
  pace: Int,
  pub readonly fluster: Fluster = 0,
  pub readonly rate: Rate = slowest_rate,
  pub readonly phase: Phase = cycle - 1,
  // The times of the paddler's last two catches.
  pub readonly last_catch: Duration? = none,
  pub readonly catch_before: Duration? = none,
}

// A new paddler is reaching forward, about to catch.
pub fn Paddler.new(temperament: Temperament) -> Paddler {
  Paddler { temperament, pace: temperament.natural_pace }
}

// Moves on by the tick that ends `now`. The paddler settles toward `wanted_pace`, and `tug` hurries
// them or holds them back for this tick alone. As `alarm` flusters them, they hesitate and stop
// heeding the tug.
pub fn Paddler.step(edit self, wanted_pace: Int, tug: Int, alarm: Fluster, now: Duration) {
  // A catch is recorded exactly when the paddle starts a new stroke.
  claim if @phase < old @phase {
    @last_catch == now and @catch_before == old @last_catch
  } else {
    @last_catch == old @last_catch and @catch_before == old @catch_before
  }

  @pace += (wanted_pace - @pace) / ticks_to_settle
  @fluster = (@fluster * (ticks_to_fluster - 1) + alarm) / ticks_to_fluster

  held_back = @pace * @temperament.hesitation / 100 * @fluster / full_fluster
  heeded_tug = tug * (full_fluster - @fluster) / full_fluster
  @rate = (@pace - held_back + heeded_tug).clamp(slowest_rate, fastest_rate)
  if @phase + @rate >= cycle { (@catch_before, @last_catch) = (@last_catch, now) }
  @phase = (@phase + @rate) % cycle
}

// `mark` is the truth about the last stroke as soon as that's settled, and until then about the
// one before. There's no mark only if neither is settled.
pub spec fn Paddler.has_earned(self, mark: Timing?, beats: [Duration], now: Duration) -> Bool {
  last = @last_catch else return mark is none
  if is_settled(last, beats, now) {
    mark is some(verdict) and is_true_of(verdict, last, beats, now)
  } else if @catch_before is some(before) and is_settled(before, beats, now) {
    mark is some(verdict) and is_true_of(verdict, before, beats, now)
  } else {
    mark is none
  }
}

// The verdict on the paddler's last stroke, or on the one before while that's still undecided.
pub fn Paddler.timing(self, beats: [Duration], now: Duration) -> Timing? {
  claim @has_earned(result, beats, now)

  judge(try @last_catch, beats, now) else judge(try @catch_before, beats, now)
}
