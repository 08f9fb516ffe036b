import ./blade { blades_of }
import ./drummers { Drummable, coaxing }
import ./picture { Ink }
import ./rival { Rival }
import ./units { tick }

fn screen(game: Game, size: (Int, Int), palette: ColorSupport = :ansi256) -> Frame {
  var frame = Frame.new(size)
  paint(edit frame, game, palette)
  frame
}

// At 80 by 42, the player's keel is above row 29, and the bow paddlers sit in column 53.
fn seat_column(n: Int) -> Int { 53 - n / 2 * 4 }

test "a blade is shown deep in the water exactly when it's pulling" {
  var game = Game.new()
  game.watch(:even(each(750ms, 500ms)), until: :time(4s), seen => {
    picture = draw(seen, 80, 42)
    blades = blades_of(seen.race.crew)
    for side, row in [20, 37] {
      var shown = 0, pulling = 0
      for x in 0..70 {
        if picture.at(x, row) == :blade { shown += 1 }
      }

      for n in side..20 by 2 {
        if blades[n].is_pulling() { pulling += 1 }
      }

      expect shown == pulling
    }
  })
}

// This watches the paddles itself, and keeps its own list of the beats.
test "a letter on a paddler agrees with when their blade was seen to enter the water" {
  var game = Game.new(), beats = List<Duration>(), letters = 0
  var catches = List.filled(20, List<Duration>()), was_in = [false; 20]
  for gap in [75, 75, 75, 75, 62, 60, 55, 50, 50, 45, 12, 9, 110, 100, 100, 130, 75, 75, 75] {
    beats.push(game.clock)
    game.watch(:even(tick * gap), until: :taps(1), seen => {
      lines = screen(seen, (80, 21)).text().lines().map(line => line.char_list())
      for n, blade in blades_of(seen.race.crew) {
        if blade.is_in_water() and not was_in[n] { catches[n].push(seen.clock) }
        was_in[n] = blade.is_in_water()

        letter = lines[if n % 2 == 0 { 13 } else { 15 }][seat_column(n)]
        if letter is not ('E' | 'L') { continue }
        letters += 1
        expect catches[n].last_items(2).any(at => {
          nearest = beats.min_by(beat => (at - beat).abs()) else panic("there's no beat")
          if letter == 'L' { at - nearest > 60ms } else { nearest - at > 60ms }
        })
      }
    })
  }

  expect letters > 1000
}

// The letter that one catch deserves, or none while a beat that's still to come could be nearer.
fn letter_for(caught_at: Duration, beats: [Duration], now: Duration) -> Char? {
  behind = beats.last_where(beat => beat <= caught_at).map(beat => caught_at - beat) else 1h
  ahead = beats.first_where(beat => beat > caught_at).map(beat => beat - caught_at) else 1h
  if min(behind, ahead) <= 60ms { return ' ' }
  if min(behind, ahead) > now - caught_at { return none }
  if behind <= ahead { 'L' } else { 'E' }
}

// Drums with these gaps, and expects each paddler to show exactly the letter that they deserve.
// Returns the letters that were seen.
fn watch_letters(gaps: [Duration], zoom: Int, palette: ColorSupport) -> Set<Char> {
  var game = Game.new(), beats = List<Duration>(), letters = Set<Char>()
  var catches = List.filled(20, List<Duration>()), was_in = [false; 20]
  for gap in gaps {
    beats.push(game.clock)
    game.watch(:even(gap), until: :taps(1), seen => {
      for n, blade in blades_of(seen.race.crew) {
        if blade.is_in_water() and not was_in[n] { catches[n].push(seen.clock) }
        was_in[n] = blade.is_in_water()
      }

      if seen.clock % 70ms != 0s { return }
      lines =
        screen(seen, (80 * zoom, 21 * zoom), palette).text().lines().map(line => line.char_list())
      for n in 0..20 {
        row = (if n % 2 == 0 { 27 } else { 30 }) * zoom / 2

        // A frame's text leaves out the blank cells at the end of a row.
        shown = lines[row].get(seat_column(n) * zoom + zoom / 2) else ' '
        due = catches[n].last_items(2).filter_map(at => letter_for(at, beats, seen.clock)).last()
          else ' '
        expect due == if shown is 'E' | 'L' { shown } else { ' ' }
        letters.add(due)
      }
    })
  }

  letters
}

test "every paddler who's out of time has their letter, in large pixels and without colors too" {
  set_time_limit(120s)
  (zoom, palette) = each((1, ColorSupport.ansi256), (1, :no_color), (2, :ansi16))
  gaps = [750ms, 750ms, 600ms, 500ms, 450ms, 120ms, 90ms, 1100ms, 1s, 3s, 750ms]
  expect watch_letters(gaps, zoom, palette) == Set.of(['E', 'L', ' '])
}

type GapTicks = Int where 1 <= it <= 220

test "the letters are right however unevenly the drum is played" (gaps: [GapTicks; 6]) {
  set_time_limit(120s)
  _ = watch_letters(gaps.map(gap => tick * gap), 1, :ansi256)
}

test "clashes are shown, with or without colors" {
  palette = each(ColorSupport.all)
  var game = Game.new()
  game.play(:even(750ms), :time(6s))
  expect not screen(game, (80, 21), palette).text().contains("*")
  game.play(:even(400ms), :time(6s))
  expect screen(game, (80, 21), palette).text().contains("*")
}

// The column of the frontmost pixel of the ghost.
fn ghost_nose(game: Game) -> Int? {
  picture = draw(game, 80, 42)
  for x in reverse 0..80 {
    if picture.at(x, 11) == :ghost { return x }
  }

  none
}

test "the ghost starts level, and drops back if the player is faster" {
  var game = Game.new()
  game.play(:even(800ms))
  expect ghost_nose(game) is none
  game.restart()
  expect ghost_nose(game) == 73
  game.play(:even(700ms), :time(15s))
  expect ghost_nose(game) is some(x) and 30 < x < 65
}

test "the ghost's paddles move to its own beats, and not to the player's" {
  var game = Game.new(), differences = 0
  game.play(:even(800ms))
  game.restart()
  game.watch(:even(850ms), until: :time(4s), seen => {
    picture = draw(seen, 80, 42)
    var shown = 0
    for x in 0..80 {
      if picture.at(x, 19) == :pale_ghost { shown += 1 }
    }

    ghost = seen.opponent else panic("there's no ghost")
    expect shown == right_blades_in_water(ghost.replay)
    if shown != right_blades_in_water(seen.race) { differences += 1 }
  })

  expect differences > 20
}

fn right_blades_in_water(race: Race) -> Int {
  blades = blades_of(race.crew)
  var count = 0
  for n in 1..20 by 2 {
    if blades[n].is_in_water() { count += 1 }
  }

  count
}

fn at_the_start_against(rival: Rival) -> Game {
  var game = Game.new()
  game.toggle_regatta()
  for _ in 0..Int(rival) {
    game.play(coaxing)
    game.restart()
  }

  game
}

test "each rival is a solid boat in colors of its own, whose blades are shown as they pull" {
  rival = each(Rival.all)
  (hull, deck) = boat_art.colors_of(rival)
  others = Rival.all.filter(other => other != rival).map(other => boat_art.colors_of(other).0)
  expect (others + [Ink.hull, Ink.ghost]).all(ink => {
    ink.shade != hull.shade and ink.basic_shade != hull.basic_shade
  })

  var game = at_the_start_against(rival)
  expect draw(game, 80, 40).at(30, 7) == hull and draw(game, 80, 40).at(30, 10) == deck
  game.watch(:even(850ms), until: :time(2s), seen => {
    picture = draw(seen, 80, 40)
    var shown = 0
    for x in 0..80 {
      if picture.at(x, 19) == :blade { shown += 1 }
    }

    expect shown == right_blades_in_water(seen.opponent?.replay else panic("there's no rival"))
  })
}

test "the Firecrackers' clashes are in plain sight, and their paddlers have no marks" {
  palette = each(ColorSupport.ansi256, :no_color)
  var game = at_the_start_against(:firecrackers), clashes = List<Duration>()
  for beat in Rival.herons.run().drum.beats.filter(beat => beat < 35s) {
    game.catch_up(game.clock + beat - game.race.now)
    game.beat()
    their_lane = screen(game, (80, 20), palette).text().lines()[..10].join("")
    expect not their_lane.has('E') and not their_lane.has('L')
    if their_lane.has('*') { clashes.push(beat) }
  }

  expect clashes.size >= 6 and clashes.all(beat => 20500ms <= beat <= 27500ms)
}

test "confetti falls for winning the final, and for no other race" {
  rival = each(Rival.all)
  var game = at_the_start_against(rival), scraps = 0
  if each(false, true) { game.pick_round(rival) }
  game.play(coaxing)
  picture = draw(game, 80, 40)
  for x in 0..80 {
    for y in 20..40 {
      if picture.at(x, y) == :cracker { scraps += 1 }
    }
  }

  expect (scraps > 0) == (rival == :golden_dragons)
}
