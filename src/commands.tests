import random
import ./samples

test parse {
  "put Clover on B"         => :put([(:clover, :b)])
  "  c b,  PI a "           => :put([(:clover, :b), (:pip, :a)])
  "a a"                     => :put([(:acorn, :a)])
  "take pip and clover off" => :lift([:horse(:pip), :horse(:clover)])
  "take p off, c off"       => :lift([:letter('P'), :letter('C')])
  "take B bu"               => :lift([:letter('B'), :horse(:button)])
  "swap pip with major"     => :swap(:horse(:pip), :horse(:major))
  ""                        => :look
  "clear"                   => :clear
  "help"                    => :help
  "?"                       => :help
  "exit"                    => :quit
  "RIDE"                    => :ride
  "puzzle 10"               => :open(10)
  "deal 7"                  => :deal(Deal { size: 7, number: 1 })
  "Deal 12 999."            => :deal(Deal { size: 12, number: 999 })
  "count 0"                 => :set_opening(0)
  "COUNT 9."                => :set_opening(9)
  "Ride."                   => :ride
  " puzzle 4 . "            => :open(4)
  "."                       => :look
}

test "any start of a name finds its horse, and is never taken for a command" {
  horse = each(Horse.all)
  for size in 1..=horse.title.size {
    expect parse("{horse.title[..size]} w") == :put([(horse, :w)])
  }
}

test "a pole is typed as it's drawn" {
  pole = each(Pole.all)
  expect parse("pip {pole.letter}") == :put([(:pip, pole)])
}

// A horse's name, or just its initial, which may also be a pole's letter.
fn spelled(horse: Horse, edit rng: random.Rng) -> Str {
  if rng.chance(0.7) { horse.name[..1] } else { horse.name }
}

// One to three horses with a pole each, and how a player writes them.
type Wording { seats: List<(Horse, Pole)>, names: List<Text>, letters: List<Text>, joint: Text }

fn Wording.new(seed: u64) -> Wording {
  var rng = random.new(seed)
  size = rng.between(1, 3)
  horses = rng.sample(Horse.all, size)
  poles = rng.sample(Pole.all, size)
  Wording {
    seats: List.filled_by(size, i => (horses[i], poles[i])),
    names: horses.map(horse => "{spelled(horse, edit rng)}"),
    letters: poles.map(pole => "{pole.letter}"),
    joint: [" ", ", ", " and ", ", and "][rng.below(4)],
  }
}

// How a take or a swap should read the names.
fn Wording.horses(self) -> List<Name> {
  List.filled_by(@seats.size, i => {
    horse = @seats[i].0
    if @names[i].size == 1 { Name.letter(horse.initial()) } else { Name.horse(horse) }
  })
}

// Each horse and then its pole, with this between them.
fn Wording.pairs(self, link: Str) -> Text {
  List.filled_by(@seats.size, i => "{@names[i]}{link}{@letters[i]}").join(@joint)
}

pub fn understood(line: Str) -> Command? {
  parse(line) catch _ { none }
}

test "a move is understood in each of its usual wordings" (seed: u64) {
  wording = Wording(seed)
  names = wording.names.join(wording.joint)
  for verb in ["", "put "] {
    for link in [" ", " on "] {
      expect parse("{verb}{wording.pairs(link)}") == :put(wording.seats)
    }
  }

  for line in ["take {names}", "take {names} off", "take off {names}"] {
    expect parse(line) == :lift(wording.horses())
  }

  if wording.horses() is [first, second] {
    expect parse("swap {names}") == :swap(first, second)
    expect parse("swap {wording.names.join(" with ")}") == :swap(first, second)
  }
}

test "in any other wording it's refused, or still means what the player meant" (seed: u64) {
  wording = Wording(seed)
  lift: Command = :lift(wording.horses())
  var lines: List<(Text, Command)> = [
    ("take {wording.pairs(" off ")}", lift),
    ("take {wording.pairs(" on ")} off", lift),
    ("take off {wording.pairs(" on ")}", lift),
    ("take {wording.names.join(wording.joint)} off {wording.letters.join(wording.joint)}", lift),
    (wording.pairs(" off "), lift),
  ]
  if wording.joint != " " {
    names = wording.names.join(wording.joint)
    lines.push(("put {names} on {wording.letters.join(wording.joint)}", :put(wording.seats)))
  }

  if wording.horses() is [first, second] {
    lines.push(("swap {wording.pairs(" on ")}", :swap(first, second)))
  }

  for (line, meant) in lines {
    if understood(line) is some(command) { expect (line, command) == (line, meant) }
  }

  // This names only one of the two horses.
  expect understood("swap {wording.names[0]} on {wording.letters[0]}") is none
}

pub fn complaint(line: Str) -> Text {
  _ = parse(line) catch e { return e.message }
  "none"
}

test complaint {
  "pip"                         => "Give each horse a pole, as in: pip a clover b"
  "put"                         => "Give each horse a pole, as in: pip a clover b"
  "pip 3"                       => "\"3\" isn't a pole's letter."
  "pip a zebra b"               => "No horse is called \"zebra\"."
  "take"                        => "Name the horses to take off, as in: take pip"
  "take pip off c"              => "Name each horse without its pole, as in: take pip"
  "pip off"                     => "Give each horse a pole, as in: pip a clover b"
  "swap pip"                    => "Name two horses to swap, as in: swap pip clover"
  "puzzle 0"                    => "The puzzles are numbered from 1 to 10."
  "puzzle 11"                   => "The puzzles are numbered from 1 to 10."
  "puzzle 99999999999999999999" => "The puzzles are numbered from 1 to 10."
  "Gallop!"                     => "I don't understand \"Gallop!\". Try: help"
  "Gallop ."                    => "I don't understand \"Gallop\". Try: help"
  "ride.."                      => "I don't understand \"ride.\". Try: help"
  "clover b. pip a"             => "\"b.\" isn't a pole's letter."
}

// Every list of up to this many of the words, with repeats.
fn word_lists(words: [Text], longest: Int) -> List<List<Text>> {
  if longest == 0 { return [[]] }
  shorter = word_lists(words, longest - 1)
  [List<Text>()] + words.flat_map(first => shorter.map(rest => [first] + rest))
}

test "a take names just its horses, and is refused if any letter stands where a pole would" {
  letter: Letter = u8(each(65..=90))
  typed = "{Char(letter)}"
  meanings: Map<Text, Name> = Map.of_pairs([(typed, Name.letter(letter)), ("pip", :horse(:pip))])
  for words in word_lists([typed, "pip", "on", "off", "and", "with", ","], 4) {
    line = "take {words.join(" ")}"
    rest = line.trim_prefix("take off")
    names = words.filter_map(word => meanings.get(word))
    if rest.contains("on {typed}") or rest.contains("off {typed}") {
      expect (line, complaint(line)) == (line, "Name each horse without its pole, as in: take pip")
    } else if names.is_empty() {
      expect (line, complaint(line)) == (line, "Name the horses to take off, as in: take pip")
    } else {
      expect (line, understood(line)) == (line, :lift(names))
    }
  }
}

test "a count's number is read as in a make" {
  number = each("3", "03", "+3", "-0", "", "10", "-1", "b", "2 3", "2,", "99999999999999999999")
  make = "make poles 3; horses c p m; count {number}"
  expect complaint("count {number}") == complaint(make)
  if understood(make) is some(:make(recipe)) {
    expect parse("count {number}") == :set_opening(recipe.opening)
  }
}

test "a period is dropped only once, and only from the end" {
  line = each("ride", "puzzle 10", "Put Clover on B", "take c, pip off", "swap a with pip")
  expect parse("{line}.") == parse(line) and parse("{line} . ") == parse(line)
  for at in 0..line.size {
    for end in ["", "."] { expect understood("{line[..at]}.{line[at..]}{end}") is none }
  }

  expect understood("{line}..") is none and understood("{line}. .") is none
}

test "a long line is quoted only as far as its 30th byte" {
  expect complaint("The quick brown fox jumps over the lazy dog")
    == "I don't understand \"The quick brown fox jumps over...\". Try: help"
}

test "a complaint is short, and repeats no control character" (line: Text) {
  message = complaint("{each("", "make ", "make horses ")}\u{1b}[2J{line}")
  expect message.char_count() <= 80
  expect not message.contains("\u{1b}")
}

test "a comma is accepted just where and is, and means the same" (seed: u64) {
  var rng = random.new(seed)
  for _ in 0..100 {
    line = samples.jumbled_line(edit rng)
    expect (line, understood(line)) == (line, understood(line.replace(",", " and ")))
    expect (line, understood(line)) == (line, understood(line.replace("and", ",")))
  }
}

const pasted_spaces = "\u{a0}\u{2000}\u{2001}\u{2002}\u{2003}\u{2004}\u{2005}\u{2006}\u{2007}"
  + "\u{2008}\u{2009}\u{200a}\u{202f}\u{205f}\u{3000}"

test "a pasted space is read, and quoted, as an ordinary one wherever it is" (seed: u64) {
  var rng = random.new(seed)
  for space in pasted_spaces.chars {
    line = samples.jumbled_line(edit rng)
    at = rng.between(0, line.size)
    typed = " {line[..at]} {line[at..]} "
    pasted = typed.replace(" ", "{space}")
    expect (typed, understood(pasted)) == (typed, understood(typed))
    expect complaint(pasted) == complaint(typed)
  }
}

test "words are separated by ASCII's white space, the pasted spaces and nothing else" {
  var spaces = ""
  for code in 0..=0xffff {
    character = Char.of(u32(code)) else continue
    if understood("puzzle{character}4") is not none { spaces.push_char(character) }
  }

  expect spaces == "\t\n\u{c}\r {pasted_spaces}"
}
