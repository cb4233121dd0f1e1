// Puts the board and the escape into words.
import ./board { Board, Outcome, Refusal }
import ./hints { Hint }
import ./horses { Count, Horse }
import ./moves { Clash }
import ./naming { BadLetter }
import ./picture
import ./recipe { Flaw, max_free_poles, max_wishes, min_horses }
import ./ride { Leap }
import ./wishes { Wish }

const line_width = 78

// The carousel, the horses that still need poles, and the wishes.
pub fn scene(board: Board) -> List<Text> {
  var lines = picture.draw(board)
  key = if board.puzzle.bolted.is_empty() { "" } else { " Bolted horses have a *." }
  lines.push("{opening(board.puzzle.opening)}{key}")
  waiting = board.waiting().map(horse => "{horse.title} {picture.badge(horse)}")
  if waiting.is_empty() {
    lines.push("Every horse has a pole. Type ride to start the music.")
  } else {
    lines.append(wrapped("To place:", waiting))
  }

  lines.push("Wishes:")
  for i, wish in board.puzzle.wishes { lines.push("  {i + 1}. {wish_text(wish)}") }
  lines
}

pub fn winners(count: Size) -> Text {
  "It has {count} winning {if count == 1 { "arrangement" } else { "arrangements" }}."
}

fn opening(count: Count) -> Text {
  match count {
    0 => "Counting from A, the first horse leaps at once."
    1 => "Counting from A, 1 goes by and the next leaps."
    else => "Counting from A, {count} go by and the next leaps."
  }
}

// Lists the items after a label, on as many lines as they need.
fn wrapped(label: Str, items: [Text]) -> List<Text> {
  var lines = List<Text>(), line: Text = label
  for i, item in items {
    piece = if i < items.size - 1 { " {item}," } else { " {item}" }
    if line.size + piece.size > line_width {
      lines.push(replace(edit line, " ".repeat(label.size)))
    }

    line.add(piece)
  }

  lines + [line]
}

fn wish_text(wish: Wish) -> Text {
  match wish {
    :follows(foal, mother) =>
      "Little {foal.title} wants to leave right after Mother {mother.title}."
    :last(leader) => "{leader.title}, the leader, wants to leave last."
    :on_turn(horse, turn) => "{horse.title} wants to leave {ordinal(turn)}."
    :before(earlier, later) => "{later.title} wants to leave at any time after {earlier.title}."
  }
}

fn ordinal(number: Int) -> Text {
  ending = match (number / 10 % 10 == 1, number % 10) {
    (false, 1) => "st"
    (false, 2) => "nd"
    (false, 3) => "rd"
    else => "th"
  }

  "{number}{ending}"
}

// Every leap, and then the first wish that was broken, if any was.
pub fn escape(wishes: [Wish], outcome: Outcome) -> List<Text> {
  var lines: List<Text> = ["The music starts, and the horses come past the gate."]
  for at, leap in outcome.leaps {
    passed = leap.passed.map(horse => "{horse.title}... ").join("")
    number = "{at + 1}".pad_start(3)
    lines.push("{number}. {passed}{leap.horse.title.upper_ascii()} leaps from {leap.pole.letter}!")
    if outcome.broken is some(broken) and broken.leap_at == at {
      lines.push("       ^ That breaks wish {broken.wish_at + 1}.")
    }

    if outcome.leaps.get(at + 1) is some(next) {
      for effect in effects(leap, next) { lines.push("       {effect}") }
    }
  }

  lines.push("")
  broken = outcome.broken else return lines + ["Every wish came true. The horses are free!"]
  wish = wishes[broken.wish_at]
  lines.push("First wish broken: {broken.wish_at + 1}. {wish_text(wish)}")
  lines.push(what_went_wrong(wish, outcome.leaps, broken.leap_at))
  lines
}

// How a leap changes the count that leads to the next one.
fn effects(leap: Leap, next: Leap) -> List<Text> {
  var lines = List<Text>()
  ring = leap.pole.ring
  if leap.horse.trick == :reverses { lines.push("The ride reverses.") }
  match (leap.horse.trick == :jumps, next.pole.ring != ring) {
    (true, true) => lines.push("The count jumps to the {ring.other().name} ring.")
    (true, false) => lines.push("The {ring.other().name} ring is empty, so the count stays here.")
    (false, true) => lines.push("The {ring.name} ring is empty, so the count crosses over.")
    (false, false) => {}
  }

  lines
}

// `at` is the first leap that broke this wish.
fn what_went_wrong(wish: Wish, leaps: [Leap], at: Size) -> Text {
  leaper = leaps[at].horse
  name = leaper.title
  match wish {
    :follows(foal, mother) if leaper == foal => "But {name} ran off without {mother.title}."
    :follows(foal, mother) => "But {name} cut in between {mother.title} and {foal.title}."
    :last(_) => "But {name} left {(leaps.size - at - 1).with_noun("horse", "horses")} behind."
    :on_turn(_, _) => "But {name} left {ordinal(at + 1)}."
    :before(earlier, _) => "But {name} left while {earlier.title} was still on the ride."
  }
}

pub fn hint(step: Hint) -> Text {
  match step {
    :ready => "Hint: they're all just where they should be. Type ride."
    :put(horse, pole) => "Hint: so far so good. Put {horse.title} on {pole.letter}."
    :lift(horse, 1) => "Hint: no solution keeps them all where they are. Take {horse.title} off."
    :lift(horse, count) => "Hint: at least {count} horses have to move. Take {horse.title} off."
  }
}

pub fn refusal(reason: Refusal) -> List<Text> {
  match reason {
    :no_such_horse(horse) => ["{horse.title} isn't in this puzzle."]
    :no_such_pole(pole) => ["This carousel has no pole {pole.letter}."]
    :bolted(horse) => ["{horse.title} is bolted on, and can't be moved."]
    :occupied(pole, horse) => ["Pole {pole.letter} isn't empty: {horse.title} is on it."]
    :not_placed(horse) => ["{horse.title} isn't on a pole."]
    :still_waiting(horses) => wrapped("Nobody gets left behind. Still to place:", titles(horses))
  }
}

pub fn bad_letter(reason: BadLetter) -> Text {
  match reason {
    :no_such_initial(letter) => "No horse is called \"{Char(letter.lower_ascii())}\"."
    :empty_pole(pole) => "Pole {pole.letter} is empty."
    :ambiguous(horse, pole) =>
      "{pole.letter} could be {horse.title} or pole {pole.letter}. Type the horse's name."
  }
}

pub fn clash(reason: Clash) -> Text {
  "{reason.first.title} and {reason.second.title} can't both go on pole {reason.pole.letter}."
}

pub fn unwinnable_count(count: Count) -> Text {
  "No arrangement meets all those wishes with a count of {count}."
}

// The old puzzle stays in play, so these speak of the line and never of "this puzzle".
pub fn flaw(reason: Flaw) -> Text {
  match reason {
    :no_outer_pole(pole) => "Inner pole {pole.letter} needs the outer pole on its spoke."
    :listed_twice(horse) => "{horse.title} is listed twice."
    :too_few_horses => "List at least {min_horses} horses."
    :no_leader => "List Major among the horses."
    :too_few_poles => "You listed more horses than poles."
    :not_listed(horse) => "{horse.title} isn't one of the horses that you listed."
    :missing_pole(pole) => "The poles that you asked for don't include {pole.letter}."
    :bolted_twice(horse) => "{horse.title} is bolted twice."
    :shared_pole(pole, first, second) =>
      "{first.title} and {second.title} can't both be bolted to pole {pole.letter}."
    :too_many_wishes => "Type at most {max_wishes} wishes."
    :too_many_free_poles => "Bolt more horses: at most {max_free_poles} poles can be free."
    :unwinnable => "No arrangement meets all those wishes."
  }
}

fn titles(horses: [Horse]) -> List<Text> { horses.map(horse => "{horse.title}") }
