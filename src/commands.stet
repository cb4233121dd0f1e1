// Reads one line from the player.
import printf
import ./horses { Horse }
import ./levels { Level, level_count }
import ./poles { Pole }

pub type Command =
  | put(List<(Horse, Pole)>)
  | lift(List<Horse>)
  | swap(Horse, Horse)
  | clear
  | ride
  | hint
  | look
  | list_puzzles
  | open(Level)
  | next
  | help
  | quit

pub data Misread { message: Text }

// These may go anywhere, as in "take Pip and Clover off".
const filler_words: List<Text> = ["on", "off", "and", "with"]

pub fn parse(line: Str) -> Command {
  plain = line.lower_ascii().replace(",", " ")
  words = plain.words().list().filter(word => not filler_words.any(filler => filler == word))
  match words {
    [] | ["look"] => :look
    ["put", ..] => :put(parse_seats(words[1..]))
    ["take", _, ..] => :lift(words[1..].map(word => parse_horse(word)))
    ["take"] => fail Misread { message: "Name the horses to take off, as in: take pip" }
    ["swap", first, second] => :swap(parse_horse(first), parse_horse(second))
    ["swap", ..] => fail Misread { message: "Name two horses to swap, as in: swap pip clover" }
    ["clear"] => :clear
    ["ride"] => :ride
    ["hint"] => :hint
    ["puzzles"] | ["puzzle"] => :list_puzzles
    ["puzzle", number] => :open(parse_level(number))
    ["next"] => :next
    ["help"] | ["rules"] | ["?"] => :help
    ["quit"] | ["exit"] | ["q"] => :quit
    [first, ..] if find_horse(first) is not none => :put(parse_seats(words))
    else => fail Misread { message: "I don't understand {quoted(line.trim())}. Try: help" }
  }
}

fn parse_seats(words: [Str]) -> List<(Horse, Pole)> {
  if words.is_empty() or words.size % 2 == 1 {
    fail Misread { message: "Give each horse a pole, as in: pip a clover b" }
  }

  var seats = List<(Horse, Pole)>()
  for at in 0..words.size by 2 {
    seats.push((parse_horse(words[at]), parse_pole(words[at + 1])))
  }

  seats
}

// The start of a name is enough.
fn find_horse(word: Str) -> Horse? { Horse.all.first_where(horse => horse.name.starts_with(word)) }

fn parse_horse(word: Str) -> Horse {
  find_horse(word) else fail Misread { message: "No horse is called {quoted(word)}." }
}

fn parse_pole(word: Str) -> Pole {
  Pole.from_name(word) else fail Misread { message: "{quoted(word)} isn't a pole's letter." }
}

fn parse_level(word: Str) -> Level {
  if word.to_int() is some(number) and Level.of(number) is some(level) { return level }
  fail Misread { message: "The puzzles are numbered from 1 to {level_count}." }
}

// Repeats what was typed, but not at such length that it fills the screen.
fn quoted(typed: Str) -> Text {
  start = typed.first_bytes(30)
  "\"{printf.replace_control_chars(start)}{if start.size < typed.size { "..." } else { "" }}\""
}
