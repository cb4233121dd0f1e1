// Reads one line from the player.
import printf
import ./dealer { Deal, DealNumber, DealSize, last_number, max_size, min_size }
import ./horses { Count, Horse, Letter }
import ./levels { Level, level_count }
import ./naming { Name }
import ./poles { Pole }
import ./recipe { InnerCount, OuterCount, Recipe }
import ./wishes { Turn, Wish }

pub type Command =
  | put(List<(Horse, Pole)>)
  | lift(List<Name>)
  | swap(Name, Name)
  | clear
  | ride
  | hint
  | look
  | list_puzzles
  | open(Level)
  | make(Recipe)
  | deal(Deal)
  | set_opening(Count)
  | next
  | help
  | quit

pub data Misread { message: Text }

// Each of these is only skipped where it can't change the meaning, since a letter such as C may be
// a horse or a pole.
fn is_filler(word: Str) -> Bool { is_and(word) or word is "on" | "off" | "with" }

// A comma means "and", but stays a word of its own, so that a complaint can quote it.
fn is_and(word: Str) -> Bool { word is "and" | "," }

pub fn parse(typed: Str) -> Command {
  spaced = with_ordinary_spaces(typed)
  line = spaced.trim().trim_suffix(".").trim()  // A hint that's pasted in ends with a period.
  plain = line.lower_ascii().replace(",", " , ")
  words = plain.words().list()
  match words {
    [] | ["look"] => :look
    ["put", ..] => :put(parse_seats(words[1..]))
    ["take", "off", ..] => :lift(parse_lifted(words[2..]))
    ["take", ..] => :lift(parse_lifted(words[1..]))
    ["swap", ..] => parse_swap(words[1..])
    ["clear"] => :clear
    ["ride"] => :ride
    ["hint"] => :hint
    ["puzzles"] | ["puzzle"] => :list_puzzles
    ["puzzle", number] => :open(parse_level(number))
    [first, ..] if first.cut(';').0 == "make" => :make(parse_recipe(plain.trim_prefix("make")))
    ["deal", ..] => :deal(parse_deal(words[1..]))
    ["count", ..] => :set_opening(parse_opening(words[1..]))
    ["next"] => :next
    ["help"] | ["rules"] | ["?"] => :help
    ["quit"] | ["exit"] | ["q"] => :quit
    [first, ..] if find_horse(first) is not none => :put(parse_seats(words))
    else => fail Misread { message: "I don't understand {quoted(line)}. Try: help" }
  }
}

// A line that's pasted from a chat or a web page may have spaces that only look ordinary.
fn with_ordinary_spaces(typed: Str) -> Text {
  if typed.is_ascii() { return typed }
  var line = ""
  for character in typed.chars {
    line.push_char(match character {
      '\u{a0}' | '\u{2000}'..='\u{200a}' | '\u{202f}' | '\u{205f}' | '\u{3000}' => ' '
      else => character
    })
  }

  line
}

// "On" may come before a pole, and "and" before a horse.
fn parse_seats(words: [Str], example: Str = "pip a clover b") -> List<(Horse, Pole)> {
  var names = List<Str>()
  for word in words {
    is_skipped = if names.size % 2 == 1 { word == "on" } else { is_and(word) }
    if not is_skipped { names.push(word) }
  }

  if names.is_empty() or names.size % 2 == 1 or names.any(name => is_filler(name)) {
    fail Misread { message: "Give each horse a pole, as in: {example}" }
  }

  var seats = List<(Horse, Pole)>()
  for at in 0..names.size by 2 {
    seats.push((parse_horse(names[at]), parse_pole(names[at + 1])))
  }

  seats
}

// A letter after "on" or "off" was meant for a pole, even if it's a slip that no pole has.
fn parse_lifted(words: [Str]) -> List<Name> {
  for at in 1..words.size {
    if words[at - 1] is "on" | "off" and lone_letter(words[at]) is not none {
      fail Misread { message: "Name each horse without its pole, as in: take pip" }
    }
  }

  names = words.filter(word => not is_filler(word))
  if names.is_empty() {
    fail Misread { message: "Name the horses to take off, as in: take pip" }
  }

  names.map(name => parse_name(name))
}

fn parse_swap(words: [Str]) -> Command {
  [first, second] = words.filter(word => not is_and(word) and word != "with")
    else fail Misread { message: "Name two horses to swap, as in: swap pip clover" }
  :swap(parse_name(first), parse_name(second))
}

fn parse_recipe(line: Str) -> Recipe {
  var poles: (OuterCount, InnerCount)? = none, horses: List<Horse>? = none, opening: Count = 0
  var bolts = List<(Horse, Pole)>(), wishes = List<Wish>(), seen = Set<Text>()
  for part in line.split(';') {
    words = part.words().list()
    first = words.first() else continue
    match first {
      "poles" => poles = parse_pole_counts(words[1..])
      "horses" =>
        horses = words[1..].filter(word => not is_and(word)).map(word => parse_horse(word))
      "count" => opening = parse_opening(words[1..])
      "bolt" => bolts = parse_seats(words[1..], example: "bolt major a pip c")
      else => {
        wishes.push(parse_wish(words))
        continue
      }
    }

    if seen.has(first) {
      fail Misread { message: "Only one part can begin with {quoted(first)}." }
    }

    seen.add(first)
  }

  (some((outer, inner)), some(listed)) = (poles, horses) else fail Misread {
    message: "Give the poles and the horses, as in: make poles 4; horses clover pip major",
  }

  Recipe { outer, inner, horses: listed, opening, bolts, wishes }
}

fn parse_pole_counts(words: [Str]) -> (OuterCount, InnerCount) {
  if number_pair(words, second: 0) is some((first, second))
      and OuterCount.of(first) is some(outer)
      and InnerCount.of(second) is some(inner) {
    return (outer, inner)
  }

  fail Misread { message: "Give 3 to 8 outer poles, and up to 4 inner ones, as in: poles 6 3" }
}

fn parse_deal(words: [Str]) -> Deal {
  if number_pair(words, second: 1) is some((first, second))
      and DealSize.of(first) is some(size)
      and DealNumber.of(second) is some(number) {
    return Deal { size, number }
  }

  horses = "{min_size} to {max_size} horses"
  fail Misread { message: "Deal {horses}, with a number from 1 to {last_number}, as in: deal 7 41" }
}

// Reads two numbers, of which the second may be left out.
fn number_pair(words: [Str], second: Int) -> (Int, Int)? {
  match words {
    [one] => (try one.to_int(), second)
    [one, two] => (try one.to_int(), try two.to_int())
    else => none
  }
}

fn parse_opening(words: [Str]) -> Count {
  if words is [word] and word.to_int() is some(number) and Count.of(number) is some(count) {
    return count
  }

  fail Misread { message: "Give an opening count from 0 to 9, as in: count 2" }
}

fn parse_wish(words: [Str]) -> Wish {
  if words is [later, "after", earlier] {
    wisher = parse_horse(later)
    return :before(parse_horse(earlier), wisher)
  }

  horse = find_horse(words[0])
    else fail Misread { message: "No part can begin with {quoted(words[0])}. Try: help" }
  if words is [_, word] and word.to_int() is some(number) and Turn.of(number) is some(turn) {
    return :on_turn(horse, turn)
  }

  fail Misread { message: "Write a wish as in: kite after dahlia, or as in: juniper 4" }
}

// What a lone letter means depends on the board, so that's left for later.
fn parse_name(word: Str) -> Name {
  if lone_letter(word) is some(letter) { return :letter(letter) }
  :horse(parse_horse(word))
}

fn lone_letter(word: Str) -> Letter? {
  if word.size == 1 { Letter.of(word[0].upper_ascii()) } else { none }
}

// The start of a name is enough.
fn find_horse(word: Str) -> Horse? { Horse.all.first_where(horse => horse.name.starts_with(word)) }

fn parse_horse(word: Str) -> Horse {
  find_horse(word) else fail Misread { message: "No horse is called {quoted(word)}." }
}

fn parse_pole(word: Str) -> Pole {
  Pole.from_name(word) else fail Misread { message: "{quoted(word)} isn't a pole's letter." }
}

fn parse_level(word: Str) -> Level {
  if word.to_int() is some(number) and Level.of(number) is some(level) { return level }
  fail Misread { message: "The puzzles are numbered from 1 to {level_count}." }
}

// Repeats what was typed, but not at such length that it fills the screen.
fn quoted(typed: Str) -> Text {
  start = typed.first_bytes(30)
  "\"{printf.replace_control_chars(start)}{if start.size < typed.size { "..." } else { "" }}\""
}
