test parse {
  "put Clover on B"         => :put([(:clover, :b)])
  "  c b,  PI a "           => :put([(:clover, :b), (:pip, :a)])
  "a a"                     => :put([(:acorn, :a)])
  "take pip and clover off" => :lift([:pip, :clover])
  "swap pip with major"     => :swap(:pip, :major)
  ""                        => :look
  "clear"                   => :clear
  "help"                    => :help
  "RIDE"                    => :ride
  "puzzle 10"               => :open(10)
}

test "any start of a name finds its horse, and is never taken for a command" {
  horse = each(Horse.all)
  for size in 1..=horse.title.size {
    expect parse("{horse.title[..size]} w") == :put([(horse, :w)])
  }
}

test "a pole is typed as it's drawn" {
  pole = each(Pole.all)
  expect parse("pip {pole.letter}") == :put([(:pip, pole)])
}

fn complaint(line: Str) -> Text {
  _ = parse(line) catch e { return e.message }
  "none"
}

test complaint {
  "pip"                         => "Give each horse a pole, as in: pip a clover b"
  "put"                         => "Give each horse a pole, as in: pip a clover b"
  "pip 3"                       => "\"3\" isn't a pole's letter."
  "pip a zebra b"               => "No horse is called \"zebra\"."
  "take"                        => "Name the horses to take off, as in: take pip"
  "swap pip"                    => "Name two horses to swap, as in: swap pip clover"
  "puzzle 0"                    => "The puzzles are numbered from 1 to 10."
  "puzzle 99999999999999999999" => "The puzzles are numbered from 1 to 10."
  "Gallop!"                     => "I don't understand \"Gallop!\". Try: help"
}

test "a complaint is short, and repeats no control character" (line: Text) {
  message = complaint("\u{1b}[2J{line}")
  expect message.char_count() <= 80
  expect not message.contains("\u{1b}")
}
