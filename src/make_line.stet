// The grammar of `make`, whose line is split into parts at its semicolons, and then into words.
import ./horses { Count, Horse }
import ./poles { Pole }
import ./recipe { InnerCount, OuterCount, Recipe }
import ./wishes { Turn, Wish }
import ./words {
  Misread, find_horse, is_and, number_pair, parse_horse, parse_opening, parse_seats, quoted,
}

// Returns what follows "make", if that's the line's first word. A semicolon ends that word as a
// space does, since a stray one may come anywhere, as in `make; poles 4`.
pub fn parts_of(line: Str) -> Str? {
  parts = try line.strip_prefix("make")
  if parts.is_empty() or parts[0] == ';' or parts[0].is_space() { parts } else { none }
}

pub fn parse(parts: Str) -> Recipe {
  var poles: (OuterCount, InnerCount)? = none, horses: List<Horse>? = none, opening: Count = 0
  var bolts = List<(Horse, Pole)>(), wishes = List<Wish>(), seen = Set<Text>()
  for part in parts.split(';') {
    words = part.words().list()
    first = words.first() else continue
    match first {
      "poles" => poles = parse_pole_counts(words[1..])
      "horses" =>
        horses = words[1..].filter(word => not is_and(word)).map(word => parse_horse(word))
      "count" => opening = parse_opening(words[1..])
      "bolt" => bolts = parse_seats(words[1..], example: "bolt major a pip c")
      else => {
        wishes.push(parse_wish(words))
        continue
      }
    }

    if seen.has(first) {
      fail Misread { message: "Only one part can begin with {quoted(first)}." }
    }

    seen.add(first)
  }

  (some((outer, inner)), some(listed)) = (poles, horses) else fail Misread {
    message: "Give the poles and the horses, as in: make poles 4; horses clover pip major",
  }

  Recipe { outer, inner, horses: listed, opening, bolts, wishes }
}

fn parse_pole_counts(words: [Str]) -> (OuterCount, InnerCount) {
  if number_pair(words, second: 0) is some((first, second))
      and OuterCount.of(first) is some(outer)
      and InnerCount.of(second) is some(inner) {
    return (outer, inner)
  }

  fail Misread { message: "Give 3 to 8 outer poles, and up to 4 inner ones, as in: poles 6 3" }
}

fn parse_wish(words: [Str]) -> Wish {
  if words is [later, "after", earlier] {
    wisher = parse_horse(later)
    return :before(parse_horse(earlier), wisher)
  }

  horse = find_horse(words[0])
    else fail Misread { message: "No part can begin with {quoted(words[0])}. Try: help" }
  if words is [_, word] and word.to_int() is some(number) and Turn.of(number) is some(turn) {
    return :on_turn(horse, turn)
  }

  fail Misread { message: "Write a wish as in: kite after dahlia, or as in: juniper 4" }
}
