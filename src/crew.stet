// Twenty paddlers, each tugged toward the drum and toward the paddles next to them.
//
// They're numbered from the bow, with the even numbers on the left. So `n / 2` is a paddler's
// bench, and `n - 2` sits in front of them.
import arrays
import ./drum { Cue }
import ./paddler { Paddler }
import ./units { cycle, lag, per_minute }

pub const benches = 10
pub const crew_size = 2 * benches

// In strokes a minute. They're the same in every race, so that the ghost had the same crew.
const natural_paces: [Int; crew_size] = [
  63, 66, 58, 61, 67, 64, 60, 55, 65, 68, 56, 59, 62, 54, 66, 60, 53, 57, 61, 55,
]

const average_pace = 60 * per_minute

// The most that each pull can add to a paddler's rate, or take from it. Even at the stern, the drum
// has to outweigh the three neighbors together, or a wave could stay in the crew for good.
const drum_pull_at_bow = 22 * per_minute
const drum_pull_lost_per_bench = 1 * per_minute
const pull_from_ahead = 6 * per_minute
const pull_from_beside = 3 * per_minute
const pull_from_behind = 3 * per_minute / 2

pub type Crew { pub readonly paddlers: [Paddler; crew_size] }

pub fn Crew.new() -> Crew {
  Crew { paddlers: arrays.map(natural_paces, pace => Paddler.new(pace * per_minute)) }
}

// Moves on by a tick. `cue` is from the start of that tick, and is none while the drum is silent.
pub fn Crew.step(edit self, cue: Cue?) {
  // Everyone reacts to where the others were, so that the order of the loop doesn't matter.
  before = @paddlers
  for n in 0..crew_size {
    me = before[n]
    var wanted_pace = me.natural_pace, tug = neighbors_tug(before, n)
    if cue is some(heard) {
      // Even to a drum, the eager push a little and the slow drag.
      wanted_pace = heard.tempo + (me.natural_pace - average_pace) / 3
      tug += drum_tug(lag(me.phase, heard.phase), n / 2)
    }

    @paddlers[n].step(wanted_pace, tug)
  }
}

// The drum pulls at full strength on anyone who's a sixth of a stroke out or more, so nobody can
// hang on the offbeat.
fn drum_tug(behind: Int, bench: Int) -> Int {
  strength = drum_pull_at_bow - bench * drum_pull_lost_per_bench
  (strength * behind * 6 / cycle).clamp(-strength, strength)
}

fn neighbors_tug(paddlers: [Paddler; crew_size], n: Size) -> Int {
  me = paddlers[n]
  var tug = paddle_tug(me, paddlers[n ^ 1], pull_from_beside)
  if paddlers.get(n - 2) is some(ahead) { tug += paddle_tug(me, ahead, pull_from_ahead) }
  if paddlers.get(n + 2) is some(behind) { tug += paddle_tug(me, behind, pull_from_behind) }
  tug
}

// A paddle pulls hardest from a quarter of a stroke away, and not at all from half a stroke.
fn paddle_tug(me: Paddler, neighbor: Paddler, strength: Int) -> Int {
  behind = lag(me.phase, neighbor.phase)
  behind.sign() * min(behind.abs(), cycle / 2 - behind.abs()) * strength * 4 / cycle
}

// Returns 100 if all the paddles move as one, and about 0 if they're all over the place.
pub fn Crew.togetherness(self) -> Int {
  total_gap = @paddlers.sum(a => @paddlers.sum(b => lag(a.phase, b.phase).abs()))

  // Paddles that are placed at random are a quarter of a stroke apart on average.
  100 - total_gap * 100 / (crew_size * crew_size * cycle / 4)
}
