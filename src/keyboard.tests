// The times of the plain spaces among these bytes, each of which arrives at its own time.
fn spaces(arrivals: [(Duration, Str)]) -> List<Duration> {
  var log = KeyLog.new()
  for (time, bytes) in arrivals { log.note(bytes, time) }
  log.take_inputs().filter(input => input.key == :char(' ')).map(input => input.time)
}

test "a key has the time of its own bytes" {
  expect spaces([(1s, " "), (2s, ""), (3s, "x \x1b[A ")]) == [1s, 3s, 3s]
}

test "a space that's pasted, or typed with Alt, isn't a tap" {
  expect spaces([(1s, "\x1b[200~a "), (2s, " \x1b[201~"), (3s, "\x1b "), (4s, " ")]) == [4s]
}

test "a stray Esc doesn't swallow the next tap" {
  expect spaces([(1s, "\x1b"), (1040ms, ""), (1060ms, " ")]) == [1060ms]
}
