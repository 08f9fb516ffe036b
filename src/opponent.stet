// Who's in the other lane, and what they're called.
import ./rival { Rival }

pub type Opponent = ghost | rival(Rival)

// The name by itself, as at the head of a column.
pub fn Opponent.title(self) -> Str {
  match self {
    :ghost => "Ghost"
    :rival(rival) => rival.title
  }
}

// The name in a sentence, after "the".
pub fn Opponent.noun(self) -> Str {
  match self {
    :ghost => "ghost"
    :rival(rival) => rival.title
  }
}

// A crew's name is plural.
pub fn Opponent.has_or_have(self) -> Str {
  match self {
    :ghost => "has"
    :rival(_) => "have"
  }
}
