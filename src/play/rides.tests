// Riding, the score, and going from one of the ten puzzles to another.
import random
import /src/levels { Level }
import /src/model
import ./player { Player }

test "a long list of horses that are still to place is wrapped under its first name" {
  expect Player.new(10).play(["ride"]) == """
    Nobody gets left behind. Still to place: Clover, Dahlia, Rosie, Juniper,
                                             Acorn, Tango, Kite, Vesper
    """
}

test "a lost ride leaves the horses in place, to be rearranged" {
  var player = Player.new(1)
  expect player.play(["pip b clover a major c", "ride"]).contains("First wish broken: 1.")
  expect player.game.solved.is_empty()
  expect player.play(["swap pip clover", "ride"]).ends_with("solved 1 of 10. Type next to go on.")
  expect player.play(["ride"]).contains("solved 1 of 10.")
}

test "the ride that's printed is the model's, and so is its verdict" (level: Level, seed: u64) {
  var player = Player.new(level), rng = random.new(seed)
  puzzle = levels.puzzle_at(level)
  loose = player.game.board.waiting()
  poles = rng.sample(puzzle.poles.filter(pole => not puzzle.bolted.has(pole)), loose.size)
  for i, horse in loose { _ = player.play(["{horse.name} {poles[i].name}"]) }
  seating = player.game.board.seating
  answer = player.play(["ride"])

  leaps = model.escape(seating, puzzle.opening)
  told = answer.lines().filter(line => line.contains(" leaps from "))
  expect told.size == leaps.size
  for at, (passed, horse) in leaps {
    names = passed.map(other => "{other.title}... ").join("")
    pole = puzzle.poles.first_where(pole => seating.get(pole) == horse) else panic("it was placed")
    expect told[at].trim()
      == "{at + 1}. {names}{horse.title.upper_ascii()} leaps from {pole.letter}!"
  }

  is_won = model.wins(puzzle, seating)
  expect answer.contains("Every wish came true.") == is_won
  expect answer.contains("First wish broken: ") == not is_won
  for at, wish in puzzle.wishes {
    if model.is_met(wish, leaps.map(leap => leap.1)) {
      expect not answer.contains("First wish broken: {at + 1}.")
      expect not answer.contains("That breaks wish {at + 1}.")
    }
  }

  expect player.play(["puzzles"]).count(", solved") == Int(is_won)
}

test "solving the last puzzle first points to the others" {
  answer = Player.new(10).play(["k b d z j x a e c a r h v f t y", "ride"])
  expect answer.ends_with("You've solved 1 of 10. Try: puzzles")
}

test "moving to another puzzle starts it afresh, and remembers what's solved" {
  var player = Player.new(1)
  list = player.play(["c b p a m c", "ride", "next", "puzzles"])
  expect list.starts_with("   1. The Open Gate (3 horses, solved)\n > 2. Rusty Bolts (5 horses)\n")
  expect player.play(["puzzle 1"]).contains("To place: Clover 1, Pip 2, Major 2")
  expect player.play(["pip a", "puzzle 1"]).contains("To place: Clover 1, Major 2")
}
