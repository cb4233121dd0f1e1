// These run any commands, without typing them. The tests that type lines are in play/, by subject.
import ./play/player { Player }

test "any commands get answers that fit a terminal" (level: Level, orders: List<Command>) {
  var player = Player.new(level)
  expect player.game.greeting().join("\n").lines().all(line => line.size <= 80)
  for command in orders {
    answer = player.game.answer(command)
    expect not answer.is_empty() and answer.join("\n").lines().all(line => line.size <= 80)
  }
}

test "a deal is the same whatever was played before" (level: Level, orders: List<Command>) {
  var player = Player.new(level)
  for command in orders { _ = player.game.answer(command) }
  expect player.play(["deal 7 41"]) == Player.new(1).play(["deal 7 41"])
  player.follow_hints()
  expect player.play(["deal 7 41"]) == Player.new(1).play(["deal 7 41"])
}
