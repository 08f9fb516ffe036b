// Stray keys, for the tests to press.

// The front of each kind of sequence that a terminal sends. A parser waits for the rest of these.
pub const unfinished: List<Text> = [
  "\x1b",
  "\x1b\x1b[",
  "\x1b[",
  "\x1b[1;",
  "\x1b[[",
  "\x1b[<",
  "\x1b[M",
  "\x1b[200",
  "\x1b[200~",
  "\x1bO",
  "\x1b]",
  "\x1b]0;",
  "\x1bP",
  "\x1bP>|",
  "\x1b_G",
]

// Up, F1, F2, F5, F12, Shift-Up and Ctrl-Up. Most have digits that would pick a round.
pub const arrows_and_functions: List<Text> = [
  "\x1b[A",
  "\x1bOP",
  "\x1b[12~",
  "\x1b[15~",
  "\x1b[24~",
  "\x1b[1;2A",
  "\x1b[1;5A",
]
