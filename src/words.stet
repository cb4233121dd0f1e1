// Reads the words that a make shares with the other commands. They're already in lower case.
import printf
import ./horses { Count, Horse }
import ./poles { Pole }

pub data Misread { message: Text }

// A comma means "and", but stays a word of its own, so that a complaint can quote it.
pub fn is_and(word: Str) -> Bool { word is "and" | "," }

// Whether the word only links others, and is neither a horse nor a pole.
pub fn is_linking_word(word: Str) -> Bool { is_and(word) or word is "on" | "off" | "with" }

// Reads a horse and then its pole, any number of times. "On" may come before a pole, and "and"
// before a horse. A linking word anywhere else is refused, since it could change the meaning, as in
// `pip off a`.
pub fn parse_seats(words: [Str], example: Str = "pip a clover b") -> List<(Horse, Pole)> {
  var paired = List<Str>()
  for word in words {
    is_pole_next = paired.size % 2 == 1
    is_skipped = if is_pole_next { word == "on" } else { is_and(word) }
    if not is_skipped { paired.push(word) }
  }

  if paired.is_empty() or paired.size % 2 == 1 or paired.any(word => is_linking_word(word)) {
    fail Misread { message: "Give each horse a pole, as in: {example}" }
  }

  var seats = List<(Horse, Pole)>()
  for at in 0..paired.size by 2 {
    seats.push((parse_horse(paired[at]), parse_pole(paired[at + 1])))
  }

  seats
}

// The start of a name is enough.
pub fn find_horse(word: Str) -> Horse? {
  Horse.all.first_where(horse => horse.name.starts_with(word))
}

pub fn parse_horse(word: Str) -> Horse {
  find_horse(word) else fail Misread { message: "No horse is called {quoted(word)}." }
}

fn parse_pole(word: Str) -> Pole {
  Pole.from_name(word) else fail Misread { message: "{quoted(word)} isn't a pole's letter." }
}

// Reads two numbers, of which the second may be left out.
pub fn number_pair(words: [Str], second: Int) -> (Int, Int)? {
  match words {
    [one] => (try one.to_int(), second)
    [one, two] => (try one.to_int(), try two.to_int())
    else => none
  }
}

pub fn parse_opening(words: [Str]) -> Count {
  if words is [word] and word.to_int() is some(number) and Count.of(number) is some(count) {
    return count
  }

  fail Misread { message: "Give an opening count from 0 to 9, as in: count 2" }
}

// Repeats what was typed, but not at such length that it fills the screen.
pub fn quoted(typed: Str) -> Text {
  start = typed.first_bytes(30)
  "\"{printf.replace_control_chars(start)}{if start.size < typed.size { "..." } else { "" }}\""
}
