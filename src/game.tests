import random
import ./model
import ./poles { Seating }
import ./puzzle { Puzzle }
import ./samples

// Returns the answer to the last of these lines.
fn Game.play(edit self, lines: [Str]) -> Text {
  var answer = ""
  for line in lines { answer = @respond(line).join("\n") }
  answer
}

// Who is on each of the puzzle's poles.
fn Game.seats(self) -> Text {
  @board.puzzle.poles.map(pole => "{@board.seating.get(pole)?.title else "_"}").join(" ")
}

fn Game.seats_after(edit self, line: Str) -> Text {
  _ = @respond(line)
  @seats()
}

test "a lost ride leaves the horses in place, to be rearranged" {
  var game = Game.new(1)
  expect game.play(["pip b clover a major c", "ride"]).contains("First wish broken: 1.")
  expect game.solved.is_empty()
  expect game.play(["swap pip clover", "ride"]).ends_with("solved 1 of 10. Type next to go on.")
  expect game.play(["ride"]).contains("solved 1 of 10.")
}

test "horses that are named together can take each other's poles" {
  var game = Game.new(1)
  _ = game.play(["pip a clover b", "pip b clover a"])
  expect game.board.seating == Map.of_pairs([(Pole.a, Horse.clover), (:b, :pip)])
}

test "a horse that's named twice is taken off once" {
  expect Game.new(1).play(["pip a", "take pip pip"]).contains("To place: Clover 1, Pip 2, Major 2")
}

test "a pole that's mentioned isn't taken for the horse with its initial" {
  var game = Game.new(1)
  _ = game.play(["pip c clover a", each("take pip off c", "take pip on c", "swap pip on c")])
  expect game.board.pole_of(:clover) == :a
}

test "a slip for a pole's letter doesn't take off the horse with that initial" {
  var game = Game.new(4)
  _ = game.play(["clover a rosie c sprout d major e"])
  slip = each(
    "take clover off s",
    "take clover on r",
    "take clover off q",
    "take off rosie off m",
    "Take Clover off M.",
    "take on m",
    "take clover on r and major",
  )
  expect game.play([slip]) == "Name each horse without its pole, as in: take pip"
  expect game.seats() == "Clover Pip Rosie Sprout Major"
}

test "a horse may follow take off, or off and a comma, and its name may follow any off" {
  (line, seats) = each(
    ("take off s", "Clover Pip Rosie _ Major"),
    ("take clover off, s", "_ Pip Rosie _ Major"),
    ("take clover off sprout", "_ Pip Rosie _ Major"),
  )
  var game = Game.new(4)
  _ = game.play(["clover a rosie c sprout d major e"])
  expect game.seats_after(line) == seats
}

test "a letter that could be a horse or a pole is refused, and two letters are the horse" {
  var game = Game.new(2)
  _ = game.play(["clover b pip d dahlia a button c"])
  expect game.play(["swap b d"]) == "B could be Button or pole B. Type the horse's name."
  expect game.play(["take D"]) == "D could be Dahlia or pole D. Type the horse's name."
  expect game.seats() == "Dahlia Clover Button Pip Major"
  expect game.seats_after("swap bu da") == "Button Clover Dahlia Pip Major"
}

test "a pole's letter names its horse, if no horse in the puzzle has that initial" {
  var game = Game.new(5)
  _ = game.play(["dahlia c rosie g"])
  expect game.seats_after("swap c g") == "Major _ Rosie _ _ Button Dahlia Sprout"
  expect game.seats_after("take G") == "Major _ Rosie _ _ Button _ Sprout"
  expect game.play(["take g"]) == "Pole G is empty."
  expect game.play(["take h"]) == "Sprout is bolted on, and can't be moved."
  expect game.play(["swap r with a"]) == "Major is bolted on, and can't be moved."
  expect game.seats_after("take c rosie r") == "Major _ _ _ _ Button _ Sprout"
}

test "a horse's initial names it while it's on the pole with that letter" {
  var game = Game.new(2)
  _ = game.play(["c c d d p a"])
  expect game.seats_after("swap c p") == "Clover _ Pip Dahlia Major"
  expect game.play(["take c"]) == "C could be Clover or pole C. Type the horse's name."
  expect game.play(["take b"]) == "B could be Button or pole B. Type the horse's name."
  expect game.seats_after("take a, d") == "_ _ Pip _ Major"
}

test "inner poles are named by their letters too" {
  var game = Game.new(8)
  expect game.play(["kite w juniper y dahlia c", "take w b d"])
    == "B could be Button or pole B. Type the horse's name.\nNone of them was moved."
  expect game.seats_after("swap w and y") == "_ _ Dahlia _ Major Sprout Juniper Acorn Kite"
  expect game.seats_after("take k y c off") == "_ _ _ _ Major Sprout Juniper Acorn _"
}

test "a letter that isn't one of the puzzle's poles is an initial" {
  var game = Game.new(1)
  expect game.play(["clover c", "ride"]) == "Nobody gets left behind. Still to place: Pip, Major"
  expect game.play(["take pip off c"]) == "Name each horse without its pole, as in: take pip"
  expect game.play(["take w"]) == "No horse is called \"w\"."
  expect game.play(["take d"]) == "Dahlia isn't in this puzzle."
  expect game.play(["take p"]) == "Pip isn't on a pole."
  expect game.seats() == "_ _ Clover"
}

test "the leftmost letter that's refused gives the reason, whatever is wrong with the others" {
  faults = [
    ("b", "B could be Button or pole B. Type the horse's name."),
    ("g", "Pole G is empty."),
    ("h", "Sprout is bolted on, and can't be moved."),
    ("k", "Kite isn't in this puzzle."),
    ("q", "No horse is called \"q\"."),
    ("t", "Tango isn't on a pole."),
  ]
  (left, reason) = each(faults)
  var game = Game.new(5)
  _ = game.play(["rosie c"])
  for (right, _) in faults {
    expect game.play(["swap {left} {right}"]) == reason
    expect game.play(["take c {left} {right}"]) == "{reason}\nNone of them was moved."
  }

  expect game.seats() == "Major _ Rosie _ _ Button _ Sprout"
}

test "a horse that's told to get off a pole isn't put on it" {
  var game = Game.new(1)
  _ = game.play(["pip off a"])
  expect game.board.seating.is_empty()
}

test "a refused line says why, and none of it is done" {
  (line, answer) = each(
    ("clover b dahlia a", "Pole A isn't empty: Pip is on it.\nNone of them was moved."),
    ("clover b kite c", "Kite isn't in this puzzle.\nNone of them was moved."),
    ("clover b dahlia", "Give each horse a pole, as in: pip a clover b"),
    ("pip h", "This carousel has no pole H."),
    ("take pip major", "Major is bolted on, and can't be moved.\nNone of them was moved."),
    ("take pip clover", "Clover isn't on a pole.\nNone of them was moved."),
    ("ride", "Nobody gets left behind. Still to place: Clover, Dahlia, Button"),
  )
  var game = Game.new(2)
  expect game.play(["pip a", line]) == answer
  expect game.board.seating == Map.of_pairs([(Pole.a, Horse.pip), (:e, :major)])
}

// A quote may differ from the line in its capitals and spacing.
fn squeezed(text: Str) -> Text { text.lower_ascii().replace(" ", "") }

test "a refusal quotes only what was typed" (seed: u64) {
  var rng = random.new(seed)
  for _ in 0..100 {
    line = samples.jumbled_line(edit rng)
    answer = Game.new(1).play([line])
    [_, quote, _] = answer.split('"').list() else {
      expect not answer.contains("\"")
      continue
    }

    is_typed = squeezed(line).contains(squeezed(quote.trim_suffix("...")))
    expect (line, quote, is_typed) == (line, quote, true)
  }
}

test "a long list of horses that are still to place is wrapped under its first name" {
  expect Game.new(10).play(["ride"]) == """
    Nobody gets left behind. Still to place: Clover, Dahlia, Rosie, Juniper,
                                             Acorn, Tango, Kite, Vesper
    """
}

test "two horses that are sent to one empty pole aren't told that it's taken" {
  expect Game.new(1).play(["pip c", "pip a clover a"])
    == "Pip and Clover can't both go on pole A.\nNone of them was moved."
}

test "a correction on one line works in any order" {
  line = each("clover a clover b pip a", "clover a pip a clover b", "pip a clover a clover b")
  expect Game.new(1).seats_after(line) == "Pip Clover _"
}

test "a horse's earlier pole may hold another horse, even a bolted one, which stays there" {
  var game = Game.new(4)
  expect game.seats_after("clover b clover a") == "Clover Pip _ _ _"
  expect game.seats_after("rosie a rosie c") == "Clover Pip Rosie _ _"
}

test "a corrected line is still refused for a last pole that's taken, or any that's missing" {
  (line, reason) = each(
    ("clover a pip b clover b", "Pip and Clover can't both go on pole B."),
    ("clover a pip a clover a", "Clover and Pip can't both go on pole A."),
    ("clover a clover b pip a clover a", "Pip and Clover can't both go on pole A."),
    ("pip a pip c", "Pole C isn't empty: Major is on it."),
    ("clover h clover a", "This carousel has no pole H."),
    ("kite h kite a", "Kite isn't in this puzzle."),
  )
  var game = Game.new(1)
  expect game.play(["major c", line]) == "{reason}\nNone of them was moved."
  expect game.seats() == "_ _ Major"
}

test "a hint speaks of the horses as they're placed, and moves none" {
  var game = Game.new(1)
  expect game.play(["major c", "hint"]) == "Hint: so far so good. Put Clover on B."
  expect game.play(["pip b", "hint"])
    == "Hint: no solution keeps them all where they are. Take Pip off."
  expect game.play(["clover a", "hint"]) == "Hint: at least 2 horses have to move. Take Pip off."
  expect game.play(["swap pip clover", "hint"]).ends_with("Type ride.")
}

// The sentence of a hint that says what to do, just as it's printed.
fn advice(hint: Str) -> Text { hint.cut_text(". ").1 else panic("a hint has two sentences") }

test "a hint's sentence makes its move, for any horse on any pole" {
  level = each(1..=level_count)
  start = Game.new(level)
  for horse in start.board.waiting() {
    for pole in start.board.puzzle.poles.filter(pole => not start.board.seating.has(pole)) {
      var game = copy start
      _ = game.respond(advice(telling.hint(:put(horse, pole))))
      expect game.board.seating
        == model.put(game.board.puzzle, start.board.seating, [(horse, pole)])
      _ = game.respond(advice(telling.hint(:lift(horse, 2))))
      expect game.board.seating == start.board.seating
    }
  }
}

test "pasted hints mend a wrong start" {
  var game = Game.new(1)
  expect advice(game.play(["Put Clover on A.", "hint"])) == "Take Clover off."
  expect game.play(["Take Clover off. "]).contains("To place: Clover 1, Pip 2, Major 2")
  expect game.play(["Put Clover on B.", "hint."]) == "Hint: so far so good. Put Pip on A."
  expect game.play(["pip a major c", "Ride."]).contains("Every wish came true.")
}

fn Game.follow_hints(edit self) {
  for _ in 0..@board.waiting().size { _ = @respond(advice(@play(["hint"]))) }
}

test "a player who only does what the hints say solves every puzzle" {
  var game = Game.new(1)
  for level in 1..=level_count {
    expect game.play(["puzzle {level}"]).starts_with("Puzzle {level} of 10")
    game.follow_hints()
    expect game.play(["ride"]).contains("Every wish came true.")
  }

  expect game.play(["ride"]).ends_with("the carousel turns with nobody on it.")
  expect game.play(["next"]) == "This is the last puzzle."
}

test "solving the last puzzle first points to the others" {
  answer = Game.new(10).play(["k b d z j x a e c a r h v f t y", "ride"])
  expect answer.ends_with("You've solved 1 of 10. Try: puzzles")
}

test "moving to another puzzle starts it afresh, and remembers what's solved" {
  var game = Game.new(1)
  list = game.play(["c b p a m c", "ride", "next", "puzzles"])
  expect list.starts_with("   1. The Open Gate (3 horses, solved)\n > 2. Rusty Bolts (5 horses)\n")
  expect game.play(["puzzle 1"]).contains("To place: Clover 1, Pip 2, Major 2")
  expect game.play(["pip a", "puzzle 1"]).contains("To place: Clover 1, Major 2")
}

test "any commands get answers that fit a terminal" (level: Level, orders: List<Command>) {
  var game = Game.new(level)
  expect game.greeting().join("\n").lines().all(line => line.size <= 80)
  for command in orders {
    answer = game.answer(command)
    expect not answer.is_empty() and answer.join("\n").lines().all(line => line.size <= 80)
  }
}

// Returns a line to type, and the model's seating after it. Now and then the line names a horse or
// a pole that isn't in the puzzle.
fn random_move(puzzle: Puzzle, seating: Seating, edit rng: random.Rng) -> (Text, Seating?) {
  is_stray = rng.below(8) == 0
  horses: List<Horse> = if is_stray { Horse.all } else { puzzle.horses }
  poles: List<Pole> = if is_stray { Pole.all } else { puzzle.poles }
  var seats = List<(Horse, Pole)>()
  for _ in 0..rng.between(1, 3) {
    seats.push((horses[rng.below(horses.size)], poles[rng.below(poles.size)]))
  }

  named = seats.map(seat => seat.0)
  (first, last) = (named[0], named[named.size - 1])
  match rng.below(20) {
    0 => ("clear", puzzle.bolted)
    1..=2 => ("take {named.map(horse => horse.name).join(" ")}", model.lift(puzzle, seating, named))
    3..=6 => ("swap {first.name} {last.name}", model.swap_horses(puzzle, seating, first, last))
    else => (
      seats.map(seat => "{seat.0.name} {seat.1.name}").join(" "),
      model.put(puzzle, seating, seats),
    )
  }
}

test "typed moves are made, refused and drawn as the model says" (level: Level, seed: u64) {
  var game = Game.new(level), rng = random.new(seed)
  puzzle = levels.puzzle_at(level)
  var seating = puzzle.bolted
  for _ in 0..40 {
    (line, moved) = random_move(puzzle, seating, edit rng)
    answer = game.play([line])
    expect answer.contains("GATE") == (moved is not none)
    if moved is some(next) {
      seating = next
      for pole in puzzle.poles {
        expect answer.contains(" {pole.letter} {seating.get(pole)?.title else "____"}")
      }
    }

    expect game.board.seating == seating
  }
}

test "the ride that's printed is the model's, and so is its verdict" (level: Level, seed: u64) {
  var game = Game.new(level), rng = random.new(seed)
  puzzle = levels.puzzle_at(level)
  loose = game.board.waiting()
  poles = rng.sample(puzzle.poles.filter(pole => not puzzle.bolted.has(pole)), loose.size)
  for i, horse in loose { _ = game.play(["{horse.name} {poles[i].name}"]) }
  seating = game.board.seating
  answer = game.play(["ride"])

  leaps = model.escape(seating, puzzle.opening)
  told = answer.lines().filter(line => line.contains(" leaps from "))
  expect told.size == leaps.size
  for at, (passed, horse) in leaps {
    names = passed.map(other => "{other.title}... ").join("")
    pole = puzzle.poles.first_where(pole => seating.get(pole) == horse) else panic("it was placed")
    expect told[at].trim()
      == "{at + 1}. {names}{horse.title.upper_ascii()} leaps from {pole.letter}!"
  }

  is_won = model.wins(puzzle, seating)
  expect answer.contains("Every wish came true.") == is_won
  expect answer.contains("First wish broken: ") == not is_won
  for at, wish in puzzle.wishes {
    if model.is_met(wish, leaps.map(leap => leap.1)) {
      expect not answer.contains("First wish broken: {at + 1}.")
      expect not answer.contains("That breaks wish {at + 1}.")
    }
  }

  expect game.play(["puzzles"]).count(", solved") == Int(is_won)
}

// One of the ten, with most of its horses on random poles.
fn Game.partly_played(level: Level, edit rng: random.Rng) -> Game {
  Game { ..Game.new(level), board: samples.scattered(levels.puzzle_at(level), 0.8, edit rng) }
}

test "any letter moves the horse that the model says, or nothing" (level: Level, seed: u64) {
  var rng = random.new(seed)
  start = Game.partly_played(level, edit rng)
  (puzzle, seating) = (start.board.puzzle, start.board.seating)
  others =
    puzzle.poles.map(pole => "{pole.letter}") + puzzle.horses.map(horse => "{horse.name[..2]}")
  for letter in "abcdefghijklmnopqrstuvwxyz".chars {
    other = others[rng.below(others.size)]
    var words: List<Text> = ["{letter}", other]
    rng.shuffle(edit words)
    named = words.filter_map(word => model.named_by(puzzle, seating, word))
    (lifted, swapped): (Seating?, Seating?) = match named {
      [first, second] =>
        (model.lift(puzzle, seating, named), model.swap_horses(puzzle, seating, first, second))
      else => (none, none)
    }

    for (verb, moved) in [("take", lifted), ("swap", swapped)] {
      var game = copy start
      expect game.play(["{verb} {words.join(" ")}"]).contains("GATE") == (moved is not none)
      expect game.board.seating == (moved else seating)
    }
  }
}

// What follows the heading and the story.
fn scene_in(introduction: Str) -> Text {
  introduction.cut_text("\n\n").1 else panic("a blank line comes before the scene")
}

test "a made copy of puzzle 8 plays as that does, and has no puzzle after it" {
  var game = Game.new(8), original = Game.new(8)
  opened = game.play([
    "make poles 6 3; count 2; horses dahlia button rosie sprout juniper acorn kite major; "
      + "bolt major e sprout f acorn x; kite after dahlia",
  ])
  expect opened == "Your own puzzle\nIt has 1 winning arrangement.\n\n{original.play(["look"])}"
  for line in ["hint", "take major", "dahlia d button b rosie c juniper a kite y"] {
    expect game.play([line]) == original.play([line])
  }

  ride = game.play(["ride"])
  expect ride.ends_with("\n\nEvery wish came true. The horses are free!")
  expect original.play(["ride"]).starts_with("{ride}\n")
  expect game.play(["next"]) == "This is the last puzzle."
  expect game.play(["puzzles"]).count(">") == 0 and game.solved.is_empty()
}

test "either of two winning arrangements wins, and hints lead to the one that's begun" {
  var game = Game.new(1)
  expect game.play(["make poles 4; horses clover pip ember major"])
    .starts_with("Your own puzzle\nIt has 2 winning arrangements.\n\n")
  expect game.play(["clover a", "hint"]) == "Hint: so far so good. Put Pip on C."
  expect game.play(["pip c ember d major b", "ride"]).ends_with("The horses are free!")
  expect game.play(["clear", "ember a", "hint"]) == "Hint: so far so good. Put Clover on C."
  expect game.play(["clover c pip b major d", "hint"]).ends_with("should be. Type ride.")
  expect game.play(["ride"]).ends_with("The horses are free!")
}

test "a made puzzle starts bare, and the one that it left opens afresh" {
  var game = Game.new(1)
  opened = game.play(["clover b", "make poles 4; horses major pip clover; count 1"])
  expect opened.contains("It has 4 winning arrangements.")
  expect opened.contains("To place: Major 2, Pip 2, Clover 1")
  expect game.play(["pip d", "hint"])
    == "Hint: no solution keeps them all where they are. Take Pip off."
  expect game.play(["pip b clover c major d", "ride"]).ends_with("The horses are free!")
  expect scene_in(game.play(["puzzle 1"])) == Game.new(1).play(["look"])
  expect game.play(["puzzles"]).starts_with(" > 1. The Open Gate (3 horses)\n")
}

test "a refused make says why, and leaves the puzzle in play" {
  (parts, answer) = each(
    ("poles 3; horses clover pip major; bolt major a", "No arrangement meets all those wishes."),
    ("poles 3; horses c p m; clover after pip", "No arrangement meets all those wishes."),
    ("poles 8 1; horses clover pip major", "Bolt more horses: at most 8 poles can be free."),
    ("poles 8 2; horses c p m; bolt major a", "Bolt more horses: at most 8 poles can be free."),
    ("poles 4 3; horses c p m", "Inner pole Y needs the outer pole on its spoke."),
    ("poles 4; horses c p m pip", "Pip is listed twice."),
    ("poles 4; horses", "List at least 3 horses."),
    ("poles 4; horses c p k", "List Major among the horses."),
    ("poles 3; horses c p k m", "You listed more horses than poles."),
    ("poles 4; horses c p m; dahlia 1", "Dahlia isn't one of the horses that you listed."),
    ("poles 4; horses c p m; bolt m e", "The poles that you asked for don't include E."),
    ("poles 4; horses c p m; bolt m a m b", "Major is bolted twice."),
    ("poles 4; horses c p m; bolt m a p a", "Major and Pip can't both be bolted to pole A."),
    ("poles 4; horses c p m; p 2; p 2; p 2; p 2; p 2; p 2; p 2", "Type at most 6 wishes."),
  )
  var game = Game.new(2)
  scene = game.play(["clover b"])
  expect game.play(["make {parts}"]) == answer
  expect game.play(["look"]) == scene
  expect game.play(["next"]).starts_with("Puzzle 3 of 10")
}

test "typed wishes are listed in the order that they were typed, and judged" {
  var game = Game.new(3)
  opened = game.play([
    "MAKE ve after fl; horses Sprout Rosie Vesper Flint Pip Major; count 3; Pip 1;bolt m a ; "
      + "poles 4 2.",
  ])
  expect opened.contains("It has 1 winning arrangement.")
  expect opened.ends_with("""
    Wishes:
      1. Little Sprout wants to leave right after Mother Rosie.
      2. Vesper wants to leave at any time after Flint.
      3. Pip wants to leave 1st.
      4. Major, the leader, wants to leave last.
    """)
  expect game.play(["sprout x rosie w flint b vesper c pip d", "ride"])
    .contains("First wish broken: 2. Vesper wants to leave at any time after Flint.")
  expect game.play(["swap b c", "ride"]).ends_with("The horses are free!")
}

test "a made puzzle may have thousands of winners or many bare poles, and the score is kept" {
  var game = Game.new(1)
  _ = game.play(["pip a clover b major c", "ride"])
  expect game.play(["make poles 8; horses ember flint kite tango vesper acorn sprout major"])
    .contains("It has 5040 winning arrangements.")
  expect game.play(["make poles 8 1; horses clover pip major; bolt major w"])
    .contains("It has 28 winning arrangements.")
  expect game.play(["clover g", "hint"]) == "Hint: so far so good. Put Pip on H."
  expect game.play(["ride"]) == "Nobody gets left behind. Still to place: Pip"
  expect game.play(["quit"]) == "The music winds down. You solved 1 of 10."
}

test "a puzzle whose horses are all bolted is won by riding it" {
  var game = Game.new(1)
  expect game.play(["make poles 3; count 1; horses c p m; bolt p a c b m c"])
    .contains("It has 1 winning arrangement.")
  expect game.play(["hint"]).ends_with("Type ride.")
  expect game.play(["ride"]).ends_with("The horses are free!")
}

test "a semicolon may come right after make" {
  var game = Game.new(1)
  expect game.play(["make;"]) == game.play(["make"])
  expect game.play(["make; poles 4; horses clover pip major"])
    .starts_with("Your own puzzle\nIt has 4 winning arrangements.\n")
  expect game.play(["MAKE;;poles 3;horses c p m;count 1;"])
    .starts_with("Your own puzzle\nIt has 1 winning arrangement.\n")
}

test "the make that help shows is accepted" {
  example = help.lines().first_where(line => line.contains("make poles")) else panic("it has one")
  expect Game.new(1).play([example]).starts_with("Your own puzzle")
}

test "a make is refused, or opens and is won, as the model says" (level: Level, seed: u64) {
  var rng = random.new(seed)
  start = Game.partly_played(level, edit rng)
  for _ in 0..6 {
    recipe = samples.random_recipe(edit rng)
    var game = copy start
    answer = game.play([samples.make_line(recipe, edit rng)])
    puzzle = model.described(recipe) else {
      expect not answer.contains("\n")
      expect not answer.starts_with("Bolt more") and not answer.starts_with("No arrangement")
      expect game == start
      continue
    }

    if puzzle.poles.count(pole => not puzzle.bolted.has(pole)) > 8 {
      expect answer == "Bolt more horses: at most 8 poles can be free." and game == start
      continue
    }

    count = model.winners(puzzle).size
    if count == 0 {
      expect answer == "No arrangement meets all those wishes." and game == start
      continue
    }

    expect answer.starts_with("Your own puzzle\nIt has {count} winning arrangement")
    expect game.board.puzzle == puzzle and game.board.seating == puzzle.bolted
    game.follow_hints()
    expect game.play(["ride"]).ends_with("The horses are free!") and game.solved.is_empty()
  }
}

test "a deal with missing or wrong numbers leaves the puzzle in play" {
  var game = Game.new(1)
  scene = game.play(["pip c"])
  numbers = each("", "4", "13 1", "7 0", "7 1000", "seven", "7 41 2", "7 99999999999999999999")
  expect game.play(["deal {numbers}"])
    == "Deal 5 to 12 horses, with a number from 1 to 999, as in: deal 7 41"
  expect game.play(["look"]) == scene
}

test "a deal opens bare, is won by its hints, and leads to the next" (deal: Deal) {
  (size, number) = (deal.size, deal.number)
  var game = Game.new(1)
  expect game.play(["deal {size} {number}"])
    .starts_with("Deal {number} with {size} horses\nIt has 1 winning arrangement.\n\n ")
  expect game.board.puzzle == deal.puzzle() and game.board.seating == game.board.puzzle.bolted
  game.follow_hints()
  ending = if number < 999 { "\nType next for another." } else { "" }
  expect game.play(["ride"]).ends_with("\nEvery wish came true. The horses are free!{ending}")
  expect game.solved.is_empty()
  expect game.play(["next"])
    == if number < 999 {
      Game.new(1).play(["deal {size} {number + 1}"])
    } else {
      "This is the last puzzle."
    }
}

test "a pasted line's no-break and wide spaces are answered as ordinary ones" {
  var pasted = Game.new(1), typed = Game.new(1)
  for (line, ordinary) in [
    ("deal\u{a0}7\u{a0}41", "deal 7 41"),
    ("\u{3000}Put\u{2009}Flint\u{202f}on\u{205f}F\u{a0}.\u{a0}", "Put Flint on F"),
    ("\u{a0}", "look"),
    ("make\u{a0}poles\u{2000}4;\u{200a}horses c,\u{a0}p\u{a0}m", "make poles 4; horses c p m"),
    ("go\u{a0}home", "go home"),
  ] {
    expect pasted.play([line]) == typed.play([ordinary])
  }
}

test "deal 999 is the last, and stays in play" {
  var game = Game.new(1)
  expect game.play(["deal 5 998", "next"]).starts_with("Deal 999 with 5 horses\n")
  game.follow_hints()
  expect game.play(["next"]) == "This is the last puzzle."
  expect game.play(["ride"]).ends_with("The horses are free!")
}

test "a deal is the same whatever was played before" (level: Level, orders: List<Command>) {
  var game = Game.new(level)
  for command in orders { _ = game.answer(command) }
  expect game.play(["deal 7 41"]) == Game.new(1).play(["deal 7 41"])
  game.follow_hints()
  expect game.play(["deal 7 41"]) == Game.new(1).play(["deal 7 41"])
}

test "from a deal, the list marks no puzzle, and any of the ten opens afresh" {
  var game = Game.new(1)
  list = game.play(["c b p a m c", "ride", "deal 7", "puzzles"])
  expect list.starts_with("   1. The Open Gate (3 horses, solved)\n") and list.count(">") == 0
  expect list.ends_with("as in: puzzle 4\nFor a new one, try: deal 7")
  expect game.play(["puzzle 1"]) == Game.new(1).play(["puzzle 1"])
  expect game.play(["puzzles"]) == " >{list[2..]}"
}

// What a count that's changed should get, if the game is then as it is now.
fn Game.as_own_puzzle(self, winners: Str) -> Text {
  "Your own puzzle\nIt has {winners}.\n\n{telling.scene(@board).join("\n")}"
}

test "with another count, one of the ten keeps its horses and plays as a made puzzle" {
  var game = Game.new(1)
  expect game.play(["clover a pip b major c", "ride"]).contains("Pip ran off without Clover.")
  changed = game.play(["count 0"])
  expect changed == game.as_own_puzzle("1 winning arrangement")
  expect changed.contains("Counting from A, the first horse leaps at once.")
  expect game.seats() == "Clover Pip Major"
  expect game.play(["ride"]).contains("But Major cut in between Clover and Pip.")
  expect game.play(["clover a pip c major b", "ride"]).ends_with("The horses are free!")
  expect game.play(["next"]) == "This is the last puzzle."
  expect game.play(["puzzles"]).count(">") == 0 and game.solved.is_empty()
  expect game.play(["puzzle 1"]) == Game.new(1).play(["puzzle 1"])
}

test "after a count, hints are for the new one, and the same horses are bolted" {
  var game = Game.new(8)
  expect game.play(["kite a dahlia d", "count 3"]) == game.as_own_puzzle("1 winning arrangement")
  expect game.play(["hint"]) == "Hint: no solution keeps them all where they are. Take Kite off."
  expect game.play(["take major"]) == "Major is bolted on, and can't be moved."
  expect game.seats_after("clear") == "_ _ _ _ Major Sprout _ Acorn _"
  expect game.play(["hint"]) == "Hint: so far so good. Put Dahlia on D."
}

test "a made puzzle's winners are counted again for each new count" {
  var game = Game.new(1)
  _ = game.play(["make poles 6; horses clover pip ember sprout major; bolt ember b", "pip c"])
  expect game.play(["COUNT 2."]) == game.as_own_puzzle("4 winning arrangements")
  expect game.play(["count 2"]) == game.play(["look"])
  expect game.play(["count 3"]) == game.as_own_puzzle("1 winning arrangement")
  expect game.play(["count 0"]) == game.as_own_puzzle("10 winning arrangements")
  expect game.seats() == "_ Ember Pip _ _ _"
}

test "the count that a puzzle already has is a look, and its win still counts" {
  var game = Game.new(2)
  expect game.play(["count 2"]) == Game.new(2).play(["look"])
  scene = game.play(["clover d pip a dahlia c button b"])
  expect game.play(["count 2"]) == scene
  expect game.play(["ride"]).ends_with("You've solved 1 of 10. Type next to go on.")
  expect game.play(["next"]).starts_with("Puzzle 3 of 10")
}

test "a count with a missing or wrong number, or more words, changes nothing" {
  var game = Game.new(1)
  _ = game.play(["clover b"])
  before = copy game
  expect game.play(["count{each("", " 10", " -1", " b", " 2 3", " 2; pip 1", " 2;")}"])
    == "Give an opening count from 0 to 9, as in: count 2"
  expect game == before
}

test "a count that nothing wins with is refused, and the puzzle is still one of the ten" {
  var game = Game.new(2)
  _ = game.play(["clover d pip a dahlia c button b"])
  before = copy game
  expect game.play(["count 4"]) == "No arrangement meets all those wishes with a count of 4."
  expect game == before
  expect game.play(["ride"]).ends_with("You've solved 1 of 10. Type next to go on.")
}

test "a deal with another count has no next, and is the original when it's dealt again" {
  var game = Game.new(1)
  dealt = game.play(["deal 8 3"])
  scene = game.play(["rosie a"])
  expect game.play(["count 3"]) == scene
  expect game.play(["count 4"]) == game.as_own_puzzle("3 winning arrangements")
  expect game.board.pole_of(:rosie) == :a
  expect game.play(["next"]) == "This is the last puzzle."
  expect game.play(["deal 8 3"]) == dealt
  expect game.play(["next"]).starts_with("Deal 4 with 8 horses\n")
}

test "a puzzle stays your own when its count is changed back" {
  var game = Game.new(4)
  winner = "clover e rosie a sprout c major d"
  expect game.play(["count 5", "count 0"]) == game.as_own_puzzle("1 winning arrangement")
  expect game.play([winner, "ride"]).ends_with("The horses are free!")
  expect game.play(["puzzles"]).count(">") == 0 and game.solved.is_empty()
  expect game.play(["puzzle 4"]) == Game.new(4).play(["puzzle 4"])
  expect game.play([winner, "ride"]).ends_with("You've solved 1 of 10. Type next to go on.")
}

// Types a count, and compares what happens with the model, which tries every arrangement.
fn Game.check_count(edit self, opening: Count) {
  before = copy self
  answer = @play(["count {opening}"])
  puzzle = Puzzle { ..before.board.puzzle, title: "", story: "", opening }
  count = model.winners(puzzle).size
  if opening == before.board.puzzle.opening {
    expect self == before and answer == @play(["look"])
  } else if count == 0 {
    expect self == before
    expect answer == "No arrangement meets all those wishes with a count of {opening}."
  } else {
    expect answer.starts_with("Your own puzzle\nIt has {count} winning arrangement")
    expect scene_in(answer) == @play(["look"])
    expect @board.puzzle == puzzle and @board.seating == before.board.seating
    _ = @respond("clear")
    @follow_hints()
    expect @play(["ride"]).ends_with("The horses are free!") and @solved == before.solved
  }
}

test "each count of each of the ten is as the model says, and the original comes back" {
  (level, opening) = (each(1..=level_count), each(0..=9))
  var rng = random.new(u64(10 * level + opening))
  var game = Game.partly_played(level, edit rng)
  game.check_count(opening)
  _ = game.play(["puzzle {level}", "clear"])
  expect game == Game.new(level)
}

test "a deal's counts are as the model says, and the original comes back" (
  number: dealer.DealNumber,
  first: Count,
  second: Count,
) {
  var game = Game.new(1)
  line = "deal {5 + number % 4} {number}"
  dealt = game.play([line])
  game.follow_hints()
  game.check_count(first)
  game.check_count(second)
  expect game.play([line]) == dealt
}
