// Changing the opening count.
import random
import /src/dealer
import /src/horses { Count }
import /src/levels { level_count }
import /src/model
import /src/puzzle { Puzzle }
import /src/telling
import ./player { Player, scene_in }

// What a count that's changed should get, if the game is then as it is now.
fn as_own_puzzle(player: Player, winners: Str) -> Text {
  "Your own puzzle\nIt has {winners}.\n\n{telling.scene(player.game.board).join("\n")}"
}

test "with another count, one of the ten keeps its horses and plays as a made puzzle" {
  var player = Player.new(1)
  expect player.play(["clover a pip b major c", "ride"]).contains("Pip ran off without Clover.")
  changed = player.play(["count 0"])
  expect changed == as_own_puzzle(player, "1 winning arrangement")
  expect changed.contains("Counting from A, the first horse leaps at once.")
  expect player.seats() == "Clover Pip Major"
  expect player.play(["ride"]).contains("But Major cut in between Clover and Pip.")
  expect player.play(["clover a pip c major b", "ride"]).ends_with("The horses are free!")
  expect player.play(["next"]) == "This is the last puzzle."
  expect player.play(["puzzles"]).count(">") == 0 and player.game.solved.is_empty()
  expect player.play(["puzzle 1"]) == Player.new(1).play(["puzzle 1"])
}

test "after a count, hints are for the new one, and the same horses are bolted" {
  var player = Player.new(8)
  expect player.play(["kite a dahlia d", "count 3"])
    == as_own_puzzle(player, "1 winning arrangement")
  expect player.play(["hint"]) == "Hint: no solution keeps them all where they are. Take Kite off."
  expect player.play(["take major"]) == "Major is bolted on, and can't be moved."
  expect player.seats_after("clear") == "_ _ _ _ Major Sprout _ Acorn _"
  expect player.play(["hint"]) == "Hint: so far so good. Put Dahlia on D."
}

test "a made puzzle's winners are counted again for each new count" {
  var player = Player.new(1)
  _ = player.play(["make poles 6; horses clover pip ember sprout major; bolt ember b", "pip c"])
  expect player.play(["COUNT 2."]) == as_own_puzzle(player, "4 winning arrangements")
  expect player.play(["count 2"]) == player.play(["look"])
  expect player.play(["count 3"]) == as_own_puzzle(player, "1 winning arrangement")
  expect player.play(["count 0"]) == as_own_puzzle(player, "10 winning arrangements")
  expect player.seats() == "_ Ember Pip _ _ _"
}

test "a deal with another count has no next, and is the original when it's dealt again" {
  var player = Player.new(1)
  dealt = player.play(["deal 8 3"])
  scene = player.play(["rosie a"])
  expect player.play(["count 3"]) == scene
  expect player.play(["count 4"]) == as_own_puzzle(player, "3 winning arrangements")
  expect player.game.board.pole_of(:rosie) == :a
  expect player.play(["next"]) == "This is the last puzzle."
  expect player.play(["deal 8 3"]) == dealt
  expect player.play(["next"]).starts_with("Deal 4 with 8 horses\n")
}

test "a puzzle stays your own when its count is changed back" {
  var player = Player.new(4)
  winner = "clover e rosie a sprout c major d"
  expect player.play(["count 5", "count 0"]) == as_own_puzzle(player, "1 winning arrangement")
  expect player.play([winner, "ride"]).ends_with("The horses are free!")
  expect player.play(["puzzles"]).count(">") == 0 and player.game.solved.is_empty()
  expect player.play(["puzzle 4"]) == Player.new(4).play(["puzzle 4"])
  expect player.play([winner, "ride"]).ends_with("You've solved 1 of 10. Type next to go on.")
}

test "the count that a puzzle already has is a look, and its win still counts" {
  var player = Player.new(2)
  expect player.play(["count 2"]) == Player.new(2).play(["look"])
  scene = player.play(["clover d pip a dahlia c button b"])
  expect player.play(["count 2"]) == scene
  expect player.play(["ride"]).ends_with("You've solved 1 of 10. Type next to go on.")
  expect player.play(["next"]).starts_with("Puzzle 3 of 10")
}

test "a count with a missing or wrong number, or more words, changes nothing" {
  var player = Player.new(1)
  _ = player.play(["clover b"])
  before = copy player
  expect player.play(["count{each("", " 10", " -1", " b", " 2 3", " 2; pip 1", " 2;")}"])
    == "Give an opening count from 0 to 9, as in: count 2"
  expect player == before
}

test "a count that nothing wins with is refused, and the puzzle is still one of the ten" {
  var player = Player.new(2)
  _ = player.play(["clover d pip a dahlia c button b"])
  before = copy player
  expect player.play(["count 4"]) == "No arrangement meets all those wishes with a count of 4."
  expect player == before
  expect player.play(["ride"]).ends_with("You've solved 1 of 10. Type next to go on.")
}

// Types a count, and compares what happens with the model, which tries every arrangement.
fn check_count(edit player: Player, opening: Count) {
  before = copy player
  answer = player.play(["count {opening}"])
  puzzle = Puzzle { ..before.game.board.puzzle, title: "", story: "", opening }
  count = model.winners(puzzle).size
  if opening == before.game.board.puzzle.opening {
    expect player == before and answer == player.play(["look"])
  } else if count == 0 {
    expect player == before
    expect answer == "No arrangement meets all those wishes with a count of {opening}."
  } else {
    expect answer.starts_with("Your own puzzle\nIt has {count} winning arrangement")
    expect scene_in(answer) == player.play(["look"])
    expect player.game.board.puzzle == puzzle
      and player.game.board.seating == before.game.board.seating
    _ = player.play(["clear"])
    player.follow_hints()
    expect player.play(["ride"]).ends_with("The horses are free!")
      and player.game.solved == before.game.solved
  }
}

test "each count of each of the ten is as the model says, and the original comes back" {
  (level, opening) = (each(1..=level_count), each(0..=9))
  var rng = random.new(u64(10 * level + opening))
  var player = Player.partly_played(level, edit rng)
  check_count(edit player, opening)
  _ = player.play(["puzzle {level}", "clear"])
  expect player == Player.new(level)
}

test "a deal's counts are as the model says, and the original comes back" (
  number: dealer.DealNumber,
  first: Count,
  second: Count,
) {
  var player = Player.new(1)
  line = "deal {5 + number % 4} {number}"
  dealt = player.play([line])
  player.follow_hints()
  check_count(edit player, first)
  check_count(edit player, second)
  expect player.play([line]) == dealt
}
