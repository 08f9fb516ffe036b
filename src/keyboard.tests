import ./strays

// The times of the plain spaces among these bytes, each of which arrives at its own time.
fn spaces(arrivals: [(Duration, Str)]) -> List<Duration> {
  var log = KeyLog.new()
  for (time, bytes) in arrivals { log.note(bytes, time) }
  log.take_inputs().filter(input => input.key == :char(' ')).map(input => input.time)
}

test "a key has the time of its own bytes" {
  expect spaces([(1s, " "), (2s, ""), (3s, "x \x1b[A ")]) == [1s, 3s, 3s]
}

test "a space that's pasted, or typed with Alt, isn't a tap" {
  expect spaces([(1s, "\x1b[200~a "), (2s, " \x1b[201~"), (3s, "\x1b "), (4s, " ")]) == [4s]
}

test "a stray Esc doesn't swallow the next tap" {
  expect spaces([(1s, "\x1b"), (1040ms, ""), (1060ms, " ")]) == [1060ms]
}

// The keys that do something in the game, among those that have been noted since the last call.
fn KeyLog.take_game_keys(edit self) -> List<Input> {
  @take_inputs().filter(input => input.key is some(:char(' ' | 'r' | 'g' | 'q' | '1'..='4')))
}

// Presses each key that long after the one before, and expects it to be noted at once. Only the
// first may be lost, and only if it comes within half a second of `stray`.
fn expect_keys_after(stray: [u8], presses: [(Duration, Char)]) {
  var log = KeyLog.new(), time = 0s
  log.note(stray, time)
  _ = log.take_inputs()
  for n, (pause, key) in presses {
    time += pause
    log.note("{key}", time)
    var noted = log.take_game_keys()

    // The stray bytes may have a 2 of their own, which is held back in case it begins a paste.
    if n == 0 and stray.contains("[2") { noted.retain(input => input.key != :char('2')) }

    may_be_lost = n == 0 and time < 500ms
    expect noted == [Input { time, key: :char(key) }] or (may_be_lost and noted.is_empty())
  }
}

// Bytes that come closer together than this are one key's.
type Pause = Int where 10 <= it <= 1200
type DigitPause = Int where 50 <= it <= 1200
type Press = tap(Pause) | restart(Pause) | regatta(Pause) | quit(Pause) | digit(DigitPause)

test "whatever bytes a stray key sends, it costs the next key at most" (
  front: u8,
  rest: List<u8>,
  presses: List<Press>,
) {
  fronts = strays.unfinished + [""]
  expect_keys_after(
    concat([fronts[front % fronts.size], rest]),
    presses.map(press => match press {
      :tap(ms) => (1ms * ms, ' ')
      :restart(ms) => (1ms * ms, 'r')
      :regatta(ms) => (1ms * ms, 'g')
      :quit(ms) => (1ms * ms, 'q')
      :digit(ms) => (1ms * ms, '3')
    }),
  )
}

test "whatever bytes a stray key sends, the screen's library isn't left waiting for more" (
  front: u8,
  rest: List<u8>,
) {
  var log = KeyLog.new(), parser = tui.InputParser.new(max_input_bytes)
  log.note(concat([strays.unfinished[front % strays.unfinished.size], rest]), 0s)
  log.note([], 2s)
  while log.take_bytes(max_input_bytes) is some(bytes) { parser.push(bytes) }
  while parser.next() is not none {}
  expect not parser.is_waiting() and parser.bytes_to_end_paste() is none
}

test "a stray key that ends like the front of a paste costs no q" {
  expect_keys_after("\x1b[[\x1b[2", [(50ms, 'q'), (50ms, 'q')])
}

test "no unfinished sequence swallows a key that's held, or pressed over and over" {
  key = each(' ', 'q', '1')
  pause = each(if key == '1' { 50ms } else { 33ms }, 240ms, 500ms, 750ms, 2s)
  expect_keys_after(each(strays.unfinished), List.filled(4, (pause, key)))
}

test "keys that arrive together half a second after a stray key are all heard" {
  expect spaces([(1s, each(strays.unfinished)), (1500ms, "  ")]) == [1500ms, 1500ms]
}

test "an arrow or a function key does nothing, even straight after a stray key" {
  var log = KeyLog.new()
  log.note(each(strays.unfinished), 0s)
  log.note(each(strays.arrows_and_functions), each(30ms, 200ms, 2s))
  log.note([], 5s)
  expect log.take_game_keys().is_empty()
}

test "an arrow or a function key does nothing, even if it arrives a byte at a time" {
  var log = KeyLog.new()
  pause = each(0ms, 20ms, 45ms)
  for n, byte in each(strays.arrows_and_functions).bytes { log.note([byte], pause * n) }
  expect log.take_game_keys().is_empty()
}

test "a function key does nothing, even if its end is held up" {
  var log = KeyLog.new()
  log.note("\x1b[2", 0s)
  log.note("4~", each(100ms, 900ms))
  expect log.take_game_keys().is_empty()
}

test "a paste isn't drumming, even if it arrives in pieces" {
  paste = "\x1b[200~a  b c\x1b[201~"
  (first, last) = (each(6..12), each(13..paste.size))
  pause = each(0ms, 100ms, 2s)
  pieces = [(1s, paste[..first]), (1s + pause, paste[first..last]), (1s + 2 * pause, paste[last..])]
  expect spaces(pieces + [(9s, " ")]) == [9s]
}
