// All the keys that do something. The keyboard and the view both go by this list.

pub table Command    | key: Char {
  beat               | ' '
  restart            | 'r'
  toggle_regatta     | 'g'
  pick_heat          | '1'
  pick_quarter_final | '2'
  pick_semi_final    | '3'
  pick_final         | '4'
  quit               | 'q'
}

pub fn of(key: Char) -> Command? { Command.all.first_where(command => command.key == key) }

// The screen's library acts on Ctrl-C, Ctrl-L and Ctrl-Z by itself.
const library_keys = "\x03\x0c\x1a"

// The bytes of the keys that the game or the screen's library acts on.
pub const known_keys = ascii_set_where(byte => of(Char(byte)) is not none or library_keys.has(byte))

// No key has two commands, and each is one of the bytes that end a stray sequence.
expect Command.all.all(command => of(command.key) == command)
expect Command.all.all(command => u8.of(Int(command.key)) is some(byte) and known_keys.has(byte))
