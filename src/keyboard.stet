// Notes each key with the time that it arrived. The view gets no keys while the terminal is taking
// a frame, so on a slow terminal its own times would put the beats where nobody played them.
import screen_io { ScreenIo }
import tasks
import extra/tui
import ./command { known_keys }

// The time is noted at least this often, so that a long gap can only mean that the program stopped.
const longest_wait = 250ms

const max_input_bytes = 4096

// A time on the program's clock, and the key that was pressed then, if one was.
pub data Input { time: Duration, key: tui.Key? = none }

pub type KeyLog {
  parser: tui.InputParser = tui.InputParser.new(max_input_bytes),
  // When the parser last got any bytes.
  typed_at: Duration = 0s,
  inputs: List<Input> = [],
  // The bytes of whole keys, for the screen's library. Its own parser would wait for the rest of
  // anything less, and miss a q or a Ctrl-C.
  unread: List<u8> = [],
}

pub fn KeyLog.new() -> KeyLog { KeyLog {} }

// Notes that `bytes` arrived at `time`. They're empty if only time has passed.
pub fn KeyLog.note(edit self, bytes: [u8], time: Duration) {
  // An Esc that nothing followed is a key of its own, and doesn't make the next one an Alt key.
  if @parser.next_timeout() is some(timeout) and time - @typed_at >= timeout {
    @parser.flush()
    @note_keys(time)
  }

  if not bytes.is_empty() {
    // A stray key may have begun a sequence or a paste that will never end.
    if @are_new_keys(bytes, time - @typed_at) { @parser = tui.InputParser.new(max_input_bytes) }
    @parser.push(bytes)
    @typed_at = time
    @note_keys(time)
  }

  @inputs.push(Input { time })
}

// Whether `bytes`, which came `gap` after the last ones, are keys of their own. If not, they may be
// the rest of what those began.
fn KeyLog.are_new_keys(self, bytes: [u8], gap: Duration) -> Bool {
  if is_too_soon_for_a_hand(gap) {
    false
  } else if @parser.bytes_to_end_paste() is not none {
    are_typed_during_paste(bytes, gap)
  } else if bytes[0].is_digit() {
    are_typed_digits(bytes, gap)
  } else {
    begins_a_key(bytes[0])
  }
}

// No hand presses one key this soon after another.
fn is_too_soon_for_a_hand(gap: Duration) -> Bool { gap < 10ms }

// A paste's next piece may have nothing but known keys in it. So they only count as typed if one
// comes by itself, or the paste has stalled for half a second.
fn are_typed_during_paste(bytes: [u8], gap: Duration) -> Bool {
  are_all_known(bytes) and (bytes.size == 1 or gap >= 500ms)
}

// Function keys have digits in them, and over a slow line their bytes may be up to 50 ms apart.
fn are_typed_digits(bytes: [u8], gap: Duration) -> Bool { are_all_known(bytes) and gap >= 50ms }

// An Esc begins an arrow or a function key, which mustn't be read as the end of a stray one.
fn begins_a_key(byte: u8) -> Bool { known_keys.has(byte) or byte == '\x1b' }

fn are_all_known(bytes: [u8]) -> Bool { bytes.all(byte => known_keys.has(byte)) }

fn KeyLog.note_keys(edit self, time: Duration) {
  while @parser.next() is some(event) {
    if event is :key(key, :plain) { @inputs.push(Input { time, key }) }
    if event is :key(:char(_), :plain | :ctrl) { @unread.extend(@parser.last_bytes()) }
  }
}

// Returns what has been noted since the last call, in order.
pub fn KeyLog.take_inputs(edit self) -> List<Input> { replace(edit @inputs, []) }

fn KeyLog.take_bytes(edit self, max_bytes: Size) -> List<u8>? {
  if @unread.is_empty() { return none }

  rest = @unread.split_off(min(max_bytes, @unread.size))
  replace(edit @unread, rest)
}

// What `listen` has read.
pub type Inbox { start: MonotonicTime, log: KeyLog = KeyLog.new() }

pub fn Inbox.new() -> Inbox { Inbox { start: Clock.monotonic() } }

fn Inbox.receive(edit self, bytes: [u8]) { @log.note(bytes, Clock.monotonic() - @start) }

// Returns the inputs since the last call, in order. The last of them has the present time.
fn Inbox.take_inputs(edit self) -> List<Input> {
  @receive([])
  @log.take_inputs()
}

fn Inbox.take_bytes(edit self, max_bytes: Size) -> List<u8>? { @log.take_bytes(max_bytes) }

pub shared port Keyboard = Inbox { receive, take_inputs, take_bytes }

// Reads the terminal until its input ends or the task is canceled. Run it in a task of its own.
pub fn listen(arrivals: tasks.Notify) {
  loop {
    match tasks.limit_waits(longest_wait, () => ScreenIo.read(max_input_bytes)) {
      :bytes(bytes) => Keyboard.receive(bytes)
      :timed_out => Keyboard.receive([])
      :closed | :malformed | :canceled => return
    }

    arrivals.wake_all()
  }
}

// The screen as its library sees it, with input that has come through `listen`.
pub data Relay { arrivals: tasks.Notify }

pub Relay is ScreenIo {
  forward size, palette, is_full_screen, hold, release, draw, write, wait_for_resize, suspend

  fn read(self, max_bytes: Size) -> ScreenIo.read {
    match @arrivals.wait_for_item(() => Keyboard.take_bytes(max_bytes)) {
      :ok(bytes) => :bytes(bytes)
      :not_yet | :done => :canceled
    }
  }
}
