// Putting horses on poles, with corrections on the same line.
import /src/horses { Horse }
import /src/poles { Pole }
import ./player { Player }

test "horses that are named together can take each other's poles" {
  var player = Player.new(1)
  _ = player.play(["pip a clover b", "pip b clover a"])
  expect player.game.board.seating == Map.of_pairs([(Pole.a, Horse.clover), (:b, :pip)])
}

test "a horse that's told to get off a pole isn't put on it" {
  var player = Player.new(1)
  _ = player.play(["pip off a"])
  expect player.game.board.seating.is_empty()
}

test "two horses that are sent to one empty pole aren't told that it's taken" {
  expect Player.new(1).play(["pip c", "pip a clover a"])
    == "Pip and Clover can't both go on pole A.\nNone of them was moved."
}

test "a correction on one line works in any order" {
  line = each("clover a clover b pip a", "clover a pip a clover b", "pip a clover a clover b")
  expect Player.new(1).seats_after(line) == "Pip Clover _"
}

test "a horse's earlier pole may hold another horse, even a bolted one, which stays there" {
  var player = Player.new(4)
  expect player.seats_after("clover b clover a") == "Clover Pip _ _ _"
  expect player.seats_after("rosie a rosie c") == "Clover Pip Rosie _ _"
  expect Player.new(2).seats_after("pip e pip a") == "Pip _ _ _ Major"
}

test "a horse may be sent back to its first pole" {
  expect Player.new(1).seats_after("clover a clover b clover a") == "Clover _ _"
}

test "a corrected line is still refused for a last pole that's taken, or any that's missing" {
  (line, reason) = each(
    ("clover a pip b clover b", "Pip and Clover can't both go on pole B."),
    ("clover a pip a clover a", "Clover and Pip can't both go on pole A."),
    ("clover a clover b pip a clover a", "Pip and Clover can't both go on pole A."),
    ("clover a pip a clover b clover a", "Clover and Pip can't both go on pole A."),
    ("pip a pip c", "Pole C isn't empty: Major is on it."),
    ("clover h clover a", "This carousel has no pole H."),
    ("kite h kite a", "Kite isn't in this puzzle."),
  )
  var player = Player.new(1)
  expect player.play(["major c", line]) == "{reason}\nNone of them was moved."
  expect player.seats() == "_ _ Major"
}

test "a put is refused for a bolted horse anywhere in it, and otherwise for its leftmost fault" {
  bolted = "Major is bolted on, and can't be moved."
  (level, line, reason) = each(
    (2, "major a major e", bolted),
    (2, "kite a major b", bolted),
    (1, "pip c clover h", "Pole C isn't empty: Major is on it."),
    (1, "clover h pip c", "This carousel has no pole H."),
    (1, "clover a kite a", "Kite isn't in this puzzle."),
  )
  expect Player.new(level).play(["major c", line]) == "{reason}\nNone of them was moved."
}
