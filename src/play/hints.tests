// Asking for hints, and typing them back.
import /src/levels { level_count }
import /src/model
import /src/telling
import ./player { Player, advice }

test "a hint speaks of the horses as they're placed, and moves none" {
  var player = Player.new(1)
  expect player.play(["major c", "hint"]) == "Hint: so far so good. Put Clover on B."
  expect player.play(["pip b", "hint"])
    == "Hint: no solution keeps them all where they are. Take Pip off."
  expect player.play(["clover a", "hint"]) == "Hint: at least 2 horses have to move. Take Pip off."
  expect player.play(["swap pip clover", "hint"]).ends_with("Type ride.")
}

test "which horse a hint takes off depends on the order in which they got on and off" {
  (line, horse) = each(
    ("clover a pip b major c", "Clover"),
    ("pip b clover a major c", "Pip"),
    ("clover a pip b clover a", "Pip"),
    ("clover a pip b major c clover b clover a", "Pip"),
    ("pip b clover a major c pip c pip b", "Clover"),
  )
  expect Player.new(1).play([line, "hint"])
    == "Hint: at least 2 horses have to move. Take {horse} off."
}

test "a hint's sentence makes its move, for any horse on any pole" {
  level = each(1..=level_count)
  start = Player.new(level)
  for horse in start.game.board.waiting() {
    for pole in start.game.board.puzzle.poles.filter(
      pole => not start.game.board.seating.has(pole)
    ) {
      var player = copy start
      _ = player.play([advice(telling.hint(:put(horse, pole)))])
      expect player.game.board.seating
        == model.put(player.game.board.puzzle, start.game.board.seating, [(horse, pole)])
      _ = player.play([advice(telling.hint(:lift(horse, 2)))])
      expect player.game.board.seating == start.game.board.seating
    }
  }
}

test "pasted hints mend a wrong start" {
  var player = Player.new(1)
  expect advice(player.play(["Put Clover on A.", "hint"])) == "Take Clover off."
  expect player.play(["Take Clover off. "]).contains("To place: Clover 1, Pip 2, Major 2")
  expect player.play(["Put Clover on B.", "hint."]) == "Hint: so far so good. Put Pip on A."
  expect player.play(["pip a major c", "Ride."]).contains("Every wish came true.")
}

test "a player who only does what the hints say solves every puzzle" {
  var player = Player.new(1)
  for level in 1..=level_count {
    expect player.play(["puzzle {level}"]).starts_with("Puzzle {level} of 10")
    player.follow_hints()
    expect player.play(["ride"]).contains("Every wish came true.")
  }

  expect player.play(["ride"]).ends_with("the carousel turns with nobody on it.")
  expect player.play(["next"]) == "This is the last puzzle."
}
