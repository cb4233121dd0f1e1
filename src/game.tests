import random
import ./model
import ./play/player { Player }
import ./puzzle { Puzzle }
import ./samples

test "any commands get answers that fit a terminal" (level: Level, orders: List<Command>) {
  var player = Player.new(level)
  expect player.game.greeting().join("\n").lines().all(line => line.size <= 80)
  for command in orders {
    answer = player.game.answer(command)
    expect not answer.is_empty() and answer.join("\n").lines().all(line => line.size <= 80)
  }
}

// What follows the heading and the story.
fn scene_in(introduction: Str) -> Text {
  introduction.cut_text("\n\n").1 else panic("a blank line comes before the scene")
}

test "a made copy of puzzle 8 plays as that does, and has no puzzle after it" {
  var player = Player.new(8), original = Player.new(8)
  opened = player.play([
    "make poles 6 3; count 2; horses dahlia button rosie sprout juniper acorn kite major; "
      + "bolt major e sprout f acorn x; kite after dahlia",
  ])
  expect opened == "Your own puzzle\nIt has 1 winning arrangement.\n\n{original.play(["look"])}"
  for line in ["hint", "take major", "dahlia d button b rosie c juniper a kite y"] {
    expect player.play([line]) == original.play([line])
  }

  ride = player.play(["ride"])
  expect ride.ends_with("\n\nEvery wish came true. The horses are free!")
  expect original.play(["ride"]).starts_with("{ride}\n")
  expect player.play(["next"]) == "This is the last puzzle."
  expect player.play(["puzzles"]).count(">") == 0 and player.game.solved.is_empty()
}

test "either of two winning arrangements wins, and hints lead to the one that's begun" {
  var player = Player.new(1)
  expect player.play(["make poles 4; horses clover pip ember major"])
    .starts_with("Your own puzzle\nIt has 2 winning arrangements.\n\n")
  expect player.play(["clover a", "hint"]) == "Hint: so far so good. Put Pip on C."
  expect player.play(["pip c ember d major b", "ride"]).ends_with("The horses are free!")
  expect player.play(["clear", "ember a", "hint"]) == "Hint: so far so good. Put Clover on C."
  expect player.play(["clover c pip b major d", "hint"]).ends_with("should be. Type ride.")
  expect player.play(["ride"]).ends_with("The horses are free!")
}

test "a made puzzle starts bare, and the one that it left opens afresh" {
  var player = Player.new(1)
  opened = player.play(["clover b", "make poles 4; horses major pip clover; count 1"])
  expect opened.contains("It has 4 winning arrangements.")
  expect opened.contains("To place: Major 2, Pip 2, Clover 1")
  expect player.play(["pip d", "hint"])
    == "Hint: no solution keeps them all where they are. Take Pip off."
  expect player.play(["pip b clover c major d", "ride"]).ends_with("The horses are free!")
  expect scene_in(player.play(["puzzle 1"])) == Player.new(1).play(["look"])
  expect player.play(["puzzles"]).starts_with(" > 1. The Open Gate (3 horses)\n")
}

test "a refused make says why, and leaves the puzzle in play" {
  (parts, answer) = each(
    ("poles 3; horses clover pip major; bolt major a", "No arrangement meets all those wishes."),
    ("poles 3; horses c p m; clover after pip", "No arrangement meets all those wishes."),
    ("poles 8 1; horses clover pip major", "Bolt more horses: at most 8 poles can be free."),
    ("poles 8 2; horses c p m; bolt major a", "Bolt more horses: at most 8 poles can be free."),
    ("poles 4 3; horses c p m", "Inner pole Y needs the outer pole on its spoke."),
    ("poles 4; horses c p m pip", "Pip is listed twice."),
    ("poles 4; horses", "List at least 3 horses."),
    ("poles 4; horses c p k", "List Major among the horses."),
    ("poles 3; horses c p k m", "You listed more horses than poles."),
    ("poles 4; horses c p m; dahlia 1", "Dahlia isn't one of the horses that you listed."),
    ("poles 4; horses c p m; bolt m e", "The poles that you asked for don't include E."),
    ("poles 4; horses c p m; bolt m a m b", "Major is bolted twice."),
    ("poles 4; horses c p m; bolt m a p a", "Major and Pip can't both be bolted to pole A."),
    ("poles 4; horses c p m; p 2; p 2; p 2; p 2; p 2; p 2; p 2", "Type at most 6 wishes."),
  )
  var player = Player.new(2)
  scene = player.play(["clover b"])
  expect player.play(["make {parts}"]) == answer
  expect player.play(["look"]) == scene
  expect player.play(["next"]).starts_with("Puzzle 3 of 10")
}

test "typed wishes are listed in the order that they were typed, and judged" {
  var player = Player.new(3)
  opened = player.play([
    "MAKE ve after fl; horses Sprout Rosie Vesper Flint Pip Major; count 3; Pip 1;bolt m a ; "
      + "poles 4 2.",
  ])
  expect opened.contains("It has 1 winning arrangement.")
  expect opened.ends_with("""
    Wishes:
      1. Little Sprout wants to leave right after Mother Rosie.
      2. Vesper wants to leave at any time after Flint.
      3. Pip wants to leave 1st.
      4. Major, the leader, wants to leave last.
    """)
  expect player.play(["sprout x rosie w flint b vesper c pip d", "ride"])
    .contains("First wish broken: 2. Vesper wants to leave at any time after Flint.")
  expect player.play(["swap b c", "ride"]).ends_with("The horses are free!")
}

test "a made puzzle may have thousands of winners or many bare poles, and the score is kept" {
  var player = Player.new(1)
  _ = player.play(["pip a clover b major c", "ride"])
  expect player.play(["make poles 8; horses ember flint kite tango vesper acorn sprout major"])
    .contains("It has 5040 winning arrangements.")
  expect player.play(["make poles 8 1; horses clover pip major; bolt major w"])
    .contains("It has 28 winning arrangements.")
  expect player.play(["clover g", "hint"]) == "Hint: so far so good. Put Pip on H."
  expect player.play(["ride"]) == "Nobody gets left behind. Still to place: Pip"
  expect player.play(["quit"]) == "The music winds down. You solved 1 of 10."
}

test "a puzzle whose horses are all bolted is won by riding it" {
  var player = Player.new(1)
  expect player.play(["make poles 3; count 1; horses c p m; bolt p a c b m c"])
    .contains("It has 1 winning arrangement.")
  expect player.play(["hint"]).ends_with("Type ride.")
  expect player.play(["ride"]).ends_with("The horses are free!")
}

test "a semicolon may come right after make" {
  var player = Player.new(1)
  expect player.play(["make;"]) == player.play(["make"])
  expect player.play(["make; poles 4; horses clover pip major"])
    .starts_with("Your own puzzle\nIt has 4 winning arrangements.\n")
  expect player.play(["MAKE;;poles 3;horses c p m;count 1;"])
    .starts_with("Your own puzzle\nIt has 1 winning arrangement.\n")
}

test "the make that help shows is accepted" {
  example = help.lines().first_where(line => line.contains("make poles")) else panic("it has one")
  expect Player.new(1).play([example]).starts_with("Your own puzzle")
}

test "a make is refused, or opens and is won, as the model says" (level: Level, seed: u64) {
  var rng = random.new(seed)
  start = Player.partly_played(level, edit rng)
  for _ in 0..6 {
    recipe = samples.random_recipe(edit rng)
    var player = copy start
    answer = player.play([samples.make_line(recipe, edit rng)])
    puzzle = model.described(recipe) else {
      expect not answer.contains("\n")
      expect not answer.starts_with("Bolt more") and not answer.starts_with("No arrangement")
      expect player == start
      continue
    }

    if puzzle.poles.count(pole => not puzzle.bolted.has(pole)) > 8 {
      expect answer == "Bolt more horses: at most 8 poles can be free." and player == start
      continue
    }

    count = model.winners(puzzle).size
    if count == 0 {
      expect answer == "No arrangement meets all those wishes." and player == start
      continue
    }

    expect answer.starts_with("Your own puzzle\nIt has {count} winning arrangement")
    expect player.game.board.puzzle == puzzle and player.game.board.seating == puzzle.bolted
    player.follow_hints()
    expect player.play(["ride"]).ends_with("The horses are free!") and player.game.solved.is_empty()
  }
}

test "a deal with missing or wrong numbers leaves the puzzle in play" {
  var player = Player.new(1)
  scene = player.play(["pip c"])
  numbers = each("", "4", "13 1", "7 0", "7 1000", "seven", "7 41 2", "7 99999999999999999999")
  expect player.play(["deal {numbers}"])
    == "Deal 5 to 12 horses, with a number from 1 to 999, as in: deal 7 41"
  expect player.play(["look"]) == scene
}

test "a deal opens bare, is won by its hints, and leads to the next" (deal: Deal) {
  (size, number) = (deal.size, deal.number)
  var player = Player.new(1)
  expect player.play(["deal {size} {number}"])
    .starts_with("Deal {number} with {size} horses\nIt has 1 winning arrangement.\n\n ")
  expect player.game.board.puzzle == deal.puzzle()
    and player.game.board.seating == player.game.board.puzzle.bolted
  player.follow_hints()
  ending = if number < 999 { "\nType next for another." } else { "" }
  expect player.play(["ride"]).ends_with("\nEvery wish came true. The horses are free!{ending}")
  expect player.game.solved.is_empty()
  expect player.play(["next"])
    == if number < 999 {
      Player.new(1).play(["deal {size} {number + 1}"])
    } else {
      "This is the last puzzle."
    }
}

test "deal 999 is the last, and stays in play" {
  var player = Player.new(1)
  expect player.play(["deal 5 998", "next"]).starts_with("Deal 999 with 5 horses\n")
  player.follow_hints()
  expect player.play(["next"]) == "This is the last puzzle."
  expect player.play(["ride"]).ends_with("The horses are free!")
}

test "a deal is the same whatever was played before" (level: Level, orders: List<Command>) {
  var player = Player.new(level)
  for command in orders { _ = player.game.answer(command) }
  expect player.play(["deal 7 41"]) == Player.new(1).play(["deal 7 41"])
  player.follow_hints()
  expect player.play(["deal 7 41"]) == Player.new(1).play(["deal 7 41"])
}

test "from a deal, the list marks no puzzle, and any of the ten opens afresh" {
  var player = Player.new(1)
  list = player.play(["c b p a m c", "ride", "deal 7", "puzzles"])
  expect list.starts_with("   1. The Open Gate (3 horses, solved)\n") and list.count(">") == 0
  expect list.ends_with("as in: puzzle 4\nFor a new one, try: deal 7")
  expect player.play(["puzzle 1"]) == Player.new(1).play(["puzzle 1"])
  expect player.play(["puzzles"]) == " >{list[2..]}"
}

// What a count that's changed should get, if the game is then as it is now.
fn as_own_puzzle(player: Player, winners: Str) -> Text {
  "Your own puzzle\nIt has {winners}.\n\n{telling.scene(player.game.board).join("\n")}"
}

test "with another count, one of the ten keeps its horses and plays as a made puzzle" {
  var player = Player.new(1)
  expect player.play(["clover a pip b major c", "ride"]).contains("Pip ran off without Clover.")
  changed = player.play(["count 0"])
  expect changed == as_own_puzzle(player, "1 winning arrangement")
  expect changed.contains("Counting from A, the first horse leaps at once.")
  expect player.seats() == "Clover Pip Major"
  expect player.play(["ride"]).contains("But Major cut in between Clover and Pip.")
  expect player.play(["clover a pip c major b", "ride"]).ends_with("The horses are free!")
  expect player.play(["next"]) == "This is the last puzzle."
  expect player.play(["puzzles"]).count(">") == 0 and player.game.solved.is_empty()
  expect player.play(["puzzle 1"]) == Player.new(1).play(["puzzle 1"])
}

test "after a count, hints are for the new one, and the same horses are bolted" {
  var player = Player.new(8)
  expect player.play(["kite a dahlia d", "count 3"])
    == as_own_puzzle(player, "1 winning arrangement")
  expect player.play(["hint"]) == "Hint: no solution keeps them all where they are. Take Kite off."
  expect player.play(["take major"]) == "Major is bolted on, and can't be moved."
  expect player.seats_after("clear") == "_ _ _ _ Major Sprout _ Acorn _"
  expect player.play(["hint"]) == "Hint: so far so good. Put Dahlia on D."
}

test "a made puzzle's winners are counted again for each new count" {
  var player = Player.new(1)
  _ = player.play(["make poles 6; horses clover pip ember sprout major; bolt ember b", "pip c"])
  expect player.play(["COUNT 2."]) == as_own_puzzle(player, "4 winning arrangements")
  expect player.play(["count 2"]) == player.play(["look"])
  expect player.play(["count 3"]) == as_own_puzzle(player, "1 winning arrangement")
  expect player.play(["count 0"]) == as_own_puzzle(player, "10 winning arrangements")
  expect player.seats() == "_ Ember Pip _ _ _"
}

test "the count that a puzzle already has is a look, and its win still counts" {
  var player = Player.new(2)
  expect player.play(["count 2"]) == Player.new(2).play(["look"])
  scene = player.play(["clover d pip a dahlia c button b"])
  expect player.play(["count 2"]) == scene
  expect player.play(["ride"]).ends_with("You've solved 1 of 10. Type next to go on.")
  expect player.play(["next"]).starts_with("Puzzle 3 of 10")
}

test "a count with a missing or wrong number, or more words, changes nothing" {
  var player = Player.new(1)
  _ = player.play(["clover b"])
  before = copy player
  expect player.play(["count{each("", " 10", " -1", " b", " 2 3", " 2; pip 1", " 2;")}"])
    == "Give an opening count from 0 to 9, as in: count 2"
  expect player == before
}

test "a count that nothing wins with is refused, and the puzzle is still one of the ten" {
  var player = Player.new(2)
  _ = player.play(["clover d pip a dahlia c button b"])
  before = copy player
  expect player.play(["count 4"]) == "No arrangement meets all those wishes with a count of 4."
  expect player == before
  expect player.play(["ride"]).ends_with("You've solved 1 of 10. Type next to go on.")
}

test "a deal with another count has no next, and is the original when it's dealt again" {
  var player = Player.new(1)
  dealt = player.play(["deal 8 3"])
  scene = player.play(["rosie a"])
  expect player.play(["count 3"]) == scene
  expect player.play(["count 4"]) == as_own_puzzle(player, "3 winning arrangements")
  expect player.game.board.pole_of(:rosie) == :a
  expect player.play(["next"]) == "This is the last puzzle."
  expect player.play(["deal 8 3"]) == dealt
  expect player.play(["next"]).starts_with("Deal 4 with 8 horses\n")
}

test "a puzzle stays your own when its count is changed back" {
  var player = Player.new(4)
  winner = "clover e rosie a sprout c major d"
  expect player.play(["count 5", "count 0"]) == as_own_puzzle(player, "1 winning arrangement")
  expect player.play([winner, "ride"]).ends_with("The horses are free!")
  expect player.play(["puzzles"]).count(">") == 0 and player.game.solved.is_empty()
  expect player.play(["puzzle 4"]) == Player.new(4).play(["puzzle 4"])
  expect player.play([winner, "ride"]).ends_with("You've solved 1 of 10. Type next to go on.")
}

// Types a count, and compares what happens with the model, which tries every arrangement.
fn check_count(edit player: Player, opening: Count) {
  before = copy player
  answer = player.play(["count {opening}"])
  puzzle = Puzzle { ..before.game.board.puzzle, title: "", story: "", opening }
  count = model.winners(puzzle).size
  if opening == before.game.board.puzzle.opening {
    expect player == before and answer == player.play(["look"])
  } else if count == 0 {
    expect player == before
    expect answer == "No arrangement meets all those wishes with a count of {opening}."
  } else {
    expect answer.starts_with("Your own puzzle\nIt has {count} winning arrangement")
    expect scene_in(answer) == player.play(["look"])
    expect player.game.board.puzzle == puzzle
      and player.game.board.seating == before.game.board.seating
    _ = player.play(["clear"])
    player.follow_hints()
    expect player.play(["ride"]).ends_with("The horses are free!")
      and player.game.solved == before.game.solved
  }
}

test "each count of each of the ten is as the model says, and the original comes back" {
  (level, opening) = (each(1..=level_count), each(0..=9))
  var rng = random.new(u64(10 * level + opening))
  var player = Player.partly_played(level, edit rng)
  check_count(edit player, opening)
  _ = player.play(["puzzle {level}", "clear"])
  expect player == Player.new(level)
}

test "a deal's counts are as the model says, and the original comes back" (
  number: dealer.DealNumber,
  first: Count,
  second: Count,
) {
  var player = Player.new(1)
  line = "deal {5 + number % 4} {number}"
  dealt = player.play([line])
  player.follow_hints()
  check_count(edit player, first)
  check_count(edit player, second)
  expect player.play([line]) == dealt
}
