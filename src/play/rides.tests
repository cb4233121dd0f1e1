// Riding, the score, and going from one of the ten puzzles to another.
import random
import /src/levels { Level }
import /src/model
import ./player { Player }

test "a long list of horses that are still to place is wrapped under its first name" {
  expect Player.new(10).play(["ride"]) == """
    Nobody gets left behind. Still to place: Clover, Dahlia, Rosie, Juniper,
                                             Acorn, Tango, Kite, Vesper
    """
}

test "the example in README.md wins, as it's shown there" {
  expect Player.new(1).play(["clover b pip a major c", "ride"]) == """
    The music starts, and the horses come past the gate.
      1. Pip... CLOVER leaps from B!
      2. Major... PIP leaps from A!
      3. Major... Major... MAJOR leaps from C!

    Every wish came true. The horses are free!
    You've solved 1 of 10. Type next to go on.
    """
}

test "a lost ride leaves the horses in place, to be rearranged" {
  var player = Player.new(1)
  expect player.play(["pip b clover a major c", "ride"]).contains("First wish broken: 1.")
  expect player.game.solved.is_empty()
  expect player.play(["swap pip clover", "ride"]).ends_with("solved 1 of 10. Type next to go on.")
  expect player.play(["ride"]).contains("solved 1 of 10.")
}

test "a leader who leaves right after a mother breaks her foal's wish first" {
  var player = Player.new(6)
  expect player.play(["juniper a kite x acorn b clover d", "ride"]).ends_with("""
    First wish broken: 2. Little Acorn wants to leave right after Mother Juniper.
    But Major cut in between Juniper and Acorn.
    They creep back to their poles. Try again, or ask for a hint.
    """)
  expect player.play(["hint"]) == "Hint: at least 2 horses have to move. Take Juniper off."
  expect player.play(["swap juniper kite", "ride"]).ends_with("solved 1 of 10. Type next to go on.")
}

test "the ride that's printed is the model's, and so is its verdict" (level: Level, seed: u64) {
  var player = Player.new(level), rng = random.new(seed)
  puzzle = levels.puzzle_at(level)
  loose = player.game.board.waiting()
  poles = rng.sample(puzzle.poles.filter(pole => not puzzle.bolted.has(pole)), loose.size)
  for i, horse in loose { _ = player.play(["{horse.name} {poles[i].name}"]) }
  seating = player.game.board.seating
  answer = player.play(["ride"])

  leaps = model.escape(seating, puzzle.opening)
  told = answer.lines().filter(line => line.contains(" leaps from "))
  expect told.size == leaps.size
  for at, (passed, horse) in leaps {
    names = passed.map(other => "{other.title}... ").join("")
    pole = puzzle.poles.first_where(pole => seating.get(pole) == horse) else panic("it was placed")
    expect told[at].trim()
      == "{at + 1}. {names}{horse.title.upper_ascii()} leaps from {pole.letter}!"
  }

  is_won = model.wins(puzzle, seating)
  expect answer.contains("Every wish came true.") == is_won
  expect answer.contains("First wish broken: ") == not is_won
  for at, wish in puzzle.wishes {
    if model.is_met(wish, leaps.map(leap => leap.1)) {
      expect not answer.contains("First wish broken: {at + 1}.")
      expect not answer.contains("That breaks wish {at + 1}.")
    }
  }

  expect player.play(["puzzles"]).count(", solved") == Int(is_won)
}

test "solving the last puzzle first points to the others, and the tenth win ends the story" {
  var player = Player.new(10)
  expect player.play(["k b d z j x a e c a r h v f t y", "ride"])
    .ends_with("You've solved 1 of 10. Try: puzzles")
  _ = player.play(["puzzle 1"])
  for at, winner in [
    "clover b pip a major c",
    "clover d pip a dahlia c button b",
    "clover c pip e dahlia a ember b",
    "clover e rosie a sprout c major d",
    "dahlia e rosie c ember d tango b",
    "clover d juniper x acorn b kite a",
    "clover d rosie w juniper y acorn e flint c vesper b",
    "dahlia d button b rosie c juniper a kite y",
  ] {
    expect player.play([winner, "ride"]).ends_with("solved {at + 2} of 10. Type next to go on.")
    _ = player.play(["next"])
  }

  expect player.play(["clover y button a juniper e ember z kite f vesper h", "ride"])
    .ends_with("That was the last of them. At dawn, the carousel turns with nobody on it.")
  expect player.play(["quit"]) == "The music winds down. You solved 10 of 10."
}

test "moving to another puzzle starts it afresh, and remembers what's solved" {
  var player = Player.new(1)
  list = player.play(["c b p a m c", "ride", "next", "puzzles"])
  expect list.starts_with("   1. The Open Gate (3 horses, solved)\n > 2. Rusty Bolts (5 horses)\n")
  expect player.play(["puzzle 1"]).contains("To place: Clover 1, Pip 2, Major 2")
  expect player.play(["pip a", "puzzle 1"]).contains("To place: Clover 1, Major 2")
}
