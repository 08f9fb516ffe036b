// Notes each key with the time that it arrived. The view gets no keys while the terminal is taking
// a frame, so on a slow terminal its own times would put the beats where nobody played them.
import screen_io { ScreenIo }
import tasks
import extra/tui

// The time is noted at least this often, so that a long gap can only mean that the program stopped.
const longest_wait = 250ms

const max_input_bytes = 4096

// A time on the program's clock, and the key that was pressed then, if one was.
pub data Input { time: Duration, key: tui.Key? = none }

pub type KeyLog {
  parser: tui.InputParser = tui.InputParser.new(max_input_bytes),
  // When the parser last got any bytes.
  typed_at: Duration = 0s,
  inputs: List<Input> = [],
}

pub fn KeyLog.new() -> KeyLog { KeyLog {} }

// Notes that `bytes` arrived at `time`. They're empty if only time has passed.
pub fn KeyLog.note(edit self, bytes: [u8], time: Duration) {
  // An Esc that nothing followed is a key of its own, and doesn't make the next one an Alt key.
  if @parser.next_timeout() is some(timeout) and time - @typed_at >= timeout {
    @parser.flush()
    @note_keys(time)
  }

  if not bytes.is_empty() {
    @parser.push(bytes)
    @typed_at = time
    @note_keys(time)
  }

  @inputs.push(Input { time })
}

fn KeyLog.note_keys(edit self, time: Duration) {
  while @parser.next() is some(event) {
    if event is :key(key, :plain) { @inputs.push(Input { time, key }) }
  }
}

// Returns what has been noted since the last call, in order.
pub fn KeyLog.take_inputs(edit self) -> List<Input> { replace(edit @inputs, []) }

// What `listen` has read. The screen's library still needs the bytes, for keys such as Ctrl-C.
pub type Inbox { start: MonotonicTime, log: KeyLog = KeyLog.new(), unread: List<u8> = [] }

pub fn Inbox.new() -> Inbox { Inbox { start: Clock.monotonic() } }

fn Inbox.receive(edit self, bytes: [u8]) {
  @log.note(bytes, Clock.monotonic() - @start)
  @unread.extend(bytes)
}

// Returns the inputs since the last call, in order. The last of them has the present time.
fn Inbox.take_inputs(edit self) -> List<Input> {
  @receive([])
  @log.take_inputs()
}

fn Inbox.take_bytes(edit self, max_bytes: Size) -> List<u8>? {
  if @unread.is_empty() { return none }

  rest = @unread.split_off(min(max_bytes, @unread.size))
  replace(edit @unread, rest)
}

pub shared port Keyboard = Inbox { receive, take_inputs, take_bytes }

// Reads the terminal until its input ends or the task is canceled. Run it in a task of its own.
pub fn listen(arrivals: tasks.Notify) {
  loop {
    match tasks.limit_waits(longest_wait, () => ScreenIo.read(max_input_bytes)) {
      :bytes(bytes) => Keyboard.receive(bytes)
      :timed_out => Keyboard.receive([])
      :closed | :malformed | :canceled => return
    }

    arrivals.wake_all()
  }
}

// The screen as its library sees it, with input that has come through `listen`.
pub data Relay { arrivals: tasks.Notify }

pub Relay is ScreenIo {
  forward size, palette, is_full_screen, hold, release, draw, write, wait_for_resize, suspend

  fn read(self, max_bytes: Size) -> ScreenIo.read {
    match @arrivals.wait_for_item(() => Keyboard.take_bytes(max_bytes)) {
      :ok(bytes) => :bytes(bytes)
      :not_yet | :done => :canceled
    }
  }
}
