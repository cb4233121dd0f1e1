// Taking horses off and swapping them, by their names or by lone letters.
import random
import /src/levels { Level }
import /src/model
import /src/poles { Seating }
import ./player { Player }

test "a horse that's named twice is taken off once" {
  expect Player.new(1)
    .play(["pip a", "take pip pip"])
    .contains("To place: Clover 1, Pip 2, Major 2")
}

test "one horse may be swapped with itself, or taken off by both its name and its pole" {
  var player = Player.new(2)
  scene = player.play(["pip a"])
  expect player.play(["swap pip pip"]) == scene
  expect player.seats_after("take pip a") == "_ _ _ _ Major"
}

test "a pole's letter, or a slip for one, doesn't move the horse with that initial" {
  var player = Player.new(4)
  _ = player.play(["clover a rosie c sprout d major e"])
  line = each(
    "take rosie off c",
    "take rosie on c",
    "take clover off s",
    "take clover on r",
    "take clover off q",
    "take off rosie off m",
    "Take Clover off M.",
    "take on m",
    "take clover on r and major",
  )
  expect player.play([line]) == "Name each horse without its pole, as in: take pip"
  expect player.play(["swap rosie on c"]) == "Name two horses to swap, as in: swap pip clover"
  expect player.seats() == "Clover Pip Rosie Sprout Major"
}

test "a horse may follow take off, or off and a comma, and its name may follow any off" {
  (line, seats) = each(
    ("take off s", "Clover Pip Rosie _ Major"),
    ("take clover off, s", "_ Pip Rosie _ Major"),
    ("take clover off sprout", "_ Pip Rosie _ Major"),
  )
  var player = Player.new(4)
  _ = player.play(["clover a rosie c sprout d major e"])
  expect player.seats_after(line) == seats
}

test "a letter that could be a horse or a pole is refused, and two letters are the horse" {
  var player = Player.new(2)
  _ = player.play(["clover b pip d dahlia a button c"])
  expect player.play(["swap b d"]) == "B could be Button or pole B. Type the horse's name."
  expect player.play(["take D"]) == "D could be Dahlia or pole D. Type the horse's name."
  expect player.seats() == "Dahlia Clover Button Pip Major"
  expect player.seats_after("swap bu da") == "Button Clover Dahlia Pip Major"
}

test "a pole's letter names its horse, if no horse in the puzzle has that initial" {
  var player = Player.new(5)
  _ = player.play(["dahlia c rosie g"])
  expect player.seats_after("swap c g") == "Major _ Rosie _ _ Button Dahlia Sprout"
  expect player.seats_after("take G") == "Major _ Rosie _ _ Button _ Sprout"
  expect player.play(["take g"]) == "Pole G is empty."
  expect player.play(["take h"]) == "Sprout is bolted on, and can't be moved."
  expect player.play(["swap r with a"]) == "Major is bolted on, and can't be moved."
  expect player.seats_after("take c rosie r") == "Major _ _ _ _ Button _ Sprout"
}

test "a horse's initial names it while it's on the pole with that letter" {
  var player = Player.new(2)
  _ = player.play(["c c d d p a"])
  expect player.seats_after("swap c p") == "Clover _ Pip Dahlia Major"
  expect player.play(["take c"]) == "C could be Clover or pole C. Type the horse's name."
  expect player.play(["take b"]) == "B could be Button or pole B. Type the horse's name."
  expect player.seats_after("take a, d") == "_ _ Pip _ Major"
}

test "inner poles are named by their letters too" {
  var player = Player.new(8)
  expect player.play(["kite w juniper y dahlia c", "take w b d"])
    == "B could be Button or pole B. Type the horse's name.\nNone of them was moved."
  expect player.seats_after("swap w and y") == "_ _ Dahlia _ Major Sprout Juniper Acorn Kite"
  expect player.seats_after("take k y c off") == "_ _ _ _ Major Sprout Juniper Acorn _"
}

test "a letter that isn't one of the puzzle's poles is an initial" {
  var player = Player.new(1)
  expect player.play(["clover c", "ride"]) == "Nobody gets left behind. Still to place: Pip, Major"
  expect player.play(["take pip off c"]) == "Name each horse without its pole, as in: take pip"
  expect player.play(["take w"]) == "No horse is called \"w\"."
  expect player.play(["take d"]) == "Dahlia isn't in this puzzle."
  expect player.play(["take p"]) == "Pip isn't on a pole."
  expect player.seats() == "_ _ Clover"
}

test "the leftmost letter that's refused gives the reason, whatever is wrong with the others" {
  faults = [
    ("b", "B could be Button or pole B. Type the horse's name."),
    ("g", "Pole G is empty."),
    ("h", "Sprout is bolted on, and can't be moved."),
    ("k", "Kite isn't in this puzzle."),
    ("q", "No horse is called \"q\"."),
    ("t", "Tango isn't on a pole."),
  ]
  (left, reason) = each(faults)
  var player = Player.new(5)
  _ = player.play(["rosie c"])
  for (right, _) in faults {
    expect player.play(["swap {left} {right}"]) == reason
    expect player.play(["take c {left} {right}"]) == "{reason}\nNone of them was moved."
  }

  expect player.seats() == "Major _ Rosie _ _ Button _ Sprout"
}

test "any letter moves the horse that the model says, or nothing" (level: Level, seed: u64) {
  var rng = random.new(seed)
  start = Player.partly_played(level, edit rng)
  (puzzle, seating) = (start.game.board.puzzle, start.game.board.seating)
  others =
    puzzle.poles.map(pole => "{pole.letter}") + puzzle.horses.map(horse => "{horse.name[..2]}")
  for letter in "abcdefghijklmnopqrstuvwxyz".chars {
    other = others[rng.below(others.size)]
    var words: List<Text> = ["{letter}", other]
    rng.shuffle(edit words)
    named = words.filter_map(word => model.named_by(puzzle, seating, word))
    (lifted, swapped): (Seating?, Seating?) = match named {
      [first, second] =>
        (model.lift(puzzle, seating, named), model.swap_horses(puzzle, seating, first, second))
      else => (none, none)
    }

    for (verb, moved) in [("take", lifted), ("swap", swapped)] {
      var player = copy start
      expect player.play(["{verb} {words.join(" ")}"]).contains("GATE") == (moved is not none)
      expect player.game.board.seating == (moved else seating)
    }
  }
}
