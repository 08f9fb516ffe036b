// The card that's shown over the river before and after a race.
import unicode
import extra/tui { Frame, Style }
import ./boat { meter }
import ./game { Game }
import ./hud { hundredths, seconds }
import ./picture { Ink }
import ./regatta { Regatta, after_winning_on, outcome_of }
import ./rival { Rival }
import ./splits { Split, split_length }

// The parts go from top to bottom. `times` has the lines of a table, which are all the same width.
pub data Card { title: Text, lines: List<Text>, times: List<Text> = [], prompt: Text? = none }

// A card has this many blank columns on each side.
const margin = 2

const no_title = "No title this time. Press 1 to race all four rounds"

pub fn of(game: Game) -> Card? {
  match game.stage() {
    :racing => none
    :ready if game.regatta is some(regatta) => regatta_start(regatta)
    :ready if game.best is some(best) => Card {
      title: "Time to beat: {seconds(best.now)}",
      lines: ["Tap space to start"],
      prompt: "Or press g for a regatta, or 1 to 4 to pick a round",
    }
    :ready => Card {
      title: "DRAGON BOAT DRUMMER",
      lines: [
        "Tap space in time with the blinking drum to start.",
        "Then speed up gently, and keep the needle near the end of the green.",
      ],
      prompt: "Or press g for a regatta against four rivals, or 1 to 4 to pick a round.",
    }
    :finished => finish(game)
  }
}

fn regatta_start(regatta: Regatta) -> Card {
  // It warns the player exactly when even winning every race wouldn't make them champion.
  claim result.lines.has(no_title) == (after_winning_on(regatta) is not :champion)

  chance = if regatta.has_second_chance { "You still have" } else { "You've used" }
  var lines: List<Text> = ["You race the {regatta.rival.title}", "{chance} your second chance"]
  if not regatta.is_for_the_title() { lines.push(no_title) }
  Card { title: "Regatta: the {regatta.rival.round}", lines, prompt: "Tap space to start" }
}

fn finish(game: Game) -> Card {
  prompt = what_comes_next(game)
  if game.has_given_up and game.opponent?.who is some(:rival(rival)) {
    return Card { title: "You gave up", lines: ["The {rival.title} won the {rival.round}"], prompt }
  }

  Card {
    title: if game.standing() is some(:champion) {
      `\o/  CHAMPIONS OF THE RIVER!  \o/`
    } else {
      "Finished in {seconds(game.race.now)}"
    },
    lines: [verdict(game)],
    times: times(game),
    prompt,
  }
}

fn verdict(game: Game) -> Text {
  other = game.opponent else return "That run is now your ghost"
  name = other.who.noun()
  lead = seconds((game.race.now - other.original.now).abs())
  match outcome_of(game.race.now, other.original.now) {
    :won if other.who == :ghost => "A new best! You beat the {name} by {lead}"
    :won => "You beat the {name} by {lead}"
    :lost => "The {name} won by {lead}"
    :dead_heat => "A dead heat with the {name}"
  }
}

fn what_comes_next(game: Game) -> Text {
  (some(before), some(standing)) =
    (game.regatta, game.standing()) else return "Press r to race again"
  match standing {
    :champion => "You won the regatta! Press r to go back to the ghost"
    :won_without_title => "You won the final! Press g to race all four rounds, or r for the ghost"
    :out => "You're out. Press r to go back to the ghost"
    :still_in(next) if next.rival != before.rival => "Press r for the {next.rival.round}"
    :still_in(next) if next.has_second_chance != before.has_second_chance =>
      "You have a second chance. Press r to race again"
    :still_in(next) => "Press r to race the {next.rival.round} again"
  }
}

// The other boat's times are from its whole run, so it needn't have got that far yet.
fn times(game: Game) -> List<Text> {
  var rows: List<List<Text>> = [["", "You"]]
  if game.opponent is some(other) { rows[0].extend([other.who.title(), "Gap       "]) }
  rows[0].push("Together")

  for n, split in game.race.splits.passed {
    var row: List<Text> = ["{(n + 1) * split_length / meter} m", hundredths(split.time)]
    if game.opponent is some(other) {
      theirs = other.original.splits.passed[n]
      row.extend([hundredths(theirs.time), gap(split, theirs)])
    }

    rows.push(row + ["{split.together}%"])
  }

  unicode.format_table(rows, List.filled(rows[0].size, :right)).lines().map(line => copy line)
}

// The words are padded, so that the numbers line up.
fn gap(mine: Split, theirs: Split) -> Text {
  lead = theirs.time - mine.time
  word = if lead > 0s { "ahead " } else if lead < 0s { "behind" } else { "level " }
  "{hundredths(lead.abs())} {word}"
}

// The card goes in the top `free_rows`, over the other lane, so that the player's boat stays in
// sight. If there's no room, it loses its table, but the rest goes over the boat.
pub fn paint(edit frame: Frame, card: Card, free_rows: Int) {
  var lines = card.lines_with(card.times)
  if lines.size > free_rows or widest(lines) > frame.columns { lines = card.lines_with([]) }

  padding = if lines.size + 2 <= free_rows { 1 } else { 0 }
  (width, height) = (widest(lines) + 2 * margin, lines.size + 2 * padding)
  left = max((frame.columns - width) / 2, 0)
  top = max(min(frame.rows / 4 - 3, free_rows - height), 0)
  style = Style { color: Ink.white.color(), background: Ink.deck.color() }
  for row in 0..height { frame.put(left, top + row, " ".repeat(width), style) }
  for row, line in lines {
    column = max((frame.columns - line.char_count()) / 2, 0)
    frame.put(
      column,
      top + padding + row,
      line,
      if row == 0 { Style { ..style, color: Ink.gold.color(), bold: true } } else { style },
    )
  }
}

fn Card.lines_with(self, times: [Text]) -> List<Text> {
  var lines: List<Text> = [@title]
  lines.extend(@lines)
  lines.extend(times)
  if @prompt is some(prompt) { lines.push(prompt) }
  lines
}

fn widest(lines: [Text]) -> Int { lines.map(line => line.char_count()).max() else 0 }
