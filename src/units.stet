// The units that the drum, the crew and the boat share. They're whole numbers, so that the same
// beats always give the same race.

// The race moves on in steps of this length.
pub const tick = 10ms

// Paces and tempos are counted in thousandths of a stroke a minute, so `80 * per_minute` is 80
// strokes a minute.
pub const per_minute = 1000

// One whole stroke, chosen so that a pace is also how far the phase moves in one tick.
pub const cycle = 6_000_000

// How far a stroke has got. It's 0 at the catch, when the blade enters the water.
pub type Phase = Int where 0 <= it < cycle

// How far `phase` is behind `leader`, the short way round. It's negative if `phase` is ahead.
pub fn lag(phase: Phase, leader: Phase) -> Int {
  claim -cycle / 2 <= result < cycle / 2

  (leader - phase + cycle / 2).floor_mod(cycle) - cycle / 2
}

expect lag(100, 300) == 200 and lag(300, 100) == -200
expect lag(cycle - 100, 100) == 200 and lag(100, cycle - 100) == -200
