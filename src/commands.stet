// Reads one line from the player.
import ./dealer { Deal, DealNumber, DealSize, last_number, max_size, min_size }
import ./horses { Count, Horse, Letter }
import ./levels { Level, level_count }
import ./make_line
import ./naming { Name }
import ./poles { Pole }
import ./recipe { Recipe }
import ./words {
  Misread, find_horse, is_and, is_linking_word, number_pair, parse_horse, parse_opening,
  parse_seats, quoted,
}

pub type Command =
  | put(List<(Horse, Pole)>)
  | lift(List<Name>)
  | swap(Name, Name)
  | clear
  | ride
  | hint
  | look
  | list_puzzles
  | open(Level)
  | make(Recipe)
  | deal(Deal)
  | set_opening(Count)
  | next
  | help
  | quit

pub fn parse(typed: Str) -> Command {
  line = without_final_period(with_ordinary_spaces(typed))
  find_command(line.lower_ascii().replace(",", " , "))
    else fail Misread { message: "I don't understand {quoted(line)}. Try: help" }
}

// The line is in lower case, with each comma as a word of its own. Returns none if it isn't any
// command, and fails if it's one that's written wrongly.
fn find_command(line: Str) -> Command? {
  if make_line.parts_of(line) is some(parts) { return :make(make_line.parse(parts)) }
  words = line.words().list()
  match words {
    [] | ["look"] => :look
    ["put", ..] => :put(parse_seats(words[1..]))
    ["take", "off", ..] => :lift(parse_lifted(words[2..]))
    ["take", ..] => :lift(parse_lifted(words[1..]))
    ["swap", ..] => parse_swap(words[1..])
    ["clear"] => :clear
    ["ride"] => :ride
    ["hint"] => :hint
    ["puzzles"] | ["puzzle"] => :list_puzzles
    ["puzzle", number] => :open(parse_level(number))
    ["deal", ..] => :deal(parse_deal(words[1..]))
    ["count", ..] => :set_opening(parse_opening(words[1..]))
    ["next"] => :next
    ["help"] | ["rules"] | ["?"] => :help
    ["quit"] | ["exit"] | ["q"] => :quit
    [first, ..] if find_horse(first) is not none => :put(parse_seats(words))
    else => none
  }
}

// A hint that's pasted in ends with a period.
fn without_final_period(line: Str) -> Str { line.trim().trim_suffix(".").trim() }

// A line that's pasted from a chat or a web page may have spaces that only look ordinary.
fn with_ordinary_spaces(typed: Str) -> Text {
  if typed.is_ascii() { return typed }
  var line = ""
  for character in typed.chars {
    line.push_char(match character {
      '\u{a0}' | '\u{2000}'..='\u{200a}' | '\u{202f}' | '\u{205f}' | '\u{3000}' => ' '
      else => character
    })
  }

  line
}

// A letter after "on" or "off" was meant for a pole, even if it's a slip that no pole has.
fn parse_lifted(words: [Str]) -> List<Name> {
  for at in 1..words.size {
    if words[at - 1] is "on" | "off" and lone_letter(words[at]) is not none {
      fail Misread { message: "Name each horse without its pole, as in: take pip" }
    }
  }

  names = words.filter(word => not is_linking_word(word))
  if names.is_empty() {
    fail Misread { message: "Name the horses to take off, as in: take pip" }
  }

  names.map(name => parse_name(name))
}

fn parse_swap(words: [Str]) -> Command {
  [first, second] = words.filter(word => not is_and(word) and word != "with")
    else fail Misread { message: "Name two horses to swap, as in: swap pip clover" }
  :swap(parse_name(first), parse_name(second))
}

fn parse_deal(words: [Str]) -> Deal {
  if number_pair(words, second: 1) is some((first, second))
      and DealSize.of(first) is some(size)
      and DealNumber.of(second) is some(number) {
    return Deal { size, number }
  }

  horses = "{min_size} to {max_size} horses"
  fail Misread { message: "Deal {horses}, with a number from 1 to {last_number}, as in: deal 7 41" }
}

// What a lone letter means depends on the board, so that's left for later.
fn parse_name(word: Str) -> Name {
  if lone_letter(word) is some(letter) { return :letter(letter) }
  :horse(parse_horse(word))
}

fn lone_letter(word: Str) -> Letter? {
  if word.size == 1 { Letter.of(word[0].upper_ascii()) } else { none }
}

fn parse_level(word: Str) -> Level {
  if word.to_int() is some(number) and Level.of(number) is some(level) { return level }
  fail Misread { message: "The puzzles are numbered from 1 to {level_count}." }
}
