// Making a puzzle, and playing it.
import random
import /src/levels { Level }
import /src/model
import /src/samples
import ./player { Player, scene_in }

test "a made copy of puzzle 8 plays as that does, and has no puzzle after it" {
  var player = Player.new(8), original = Player.new(8)
  opened = player.play([
    "make poles 6 3; count 2; horses dahlia button rosie sprout juniper acorn kite major; "
      + "bolt major e sprout f acorn x; kite after dahlia",
  ])
  expect opened == "Your own puzzle\nIt has 1 winning arrangement.\n\n{original.play(["look"])}"
  for line in ["hint", "take major", "dahlia d button b rosie c juniper a kite y"] {
    expect player.play([line]) == original.play([line])
  }

  ride = player.play(["ride"])
  expect ride.ends_with("\n\nEvery wish came true. The horses are free!")
  expect original.play(["ride"]).starts_with("{ride}\n")
  expect player.play(["next"]) == "This is the last puzzle."
  expect player.play(["puzzles"]).count(">") == 0 and player.game.solved.is_empty()
}

test "either of two winning arrangements wins, and hints lead to the one that's begun" {
  var player = Player.new(1)
  expect player.play(["make poles 4; horses clover pip ember major"])
    .starts_with("Your own puzzle\nIt has 2 winning arrangements.\n\n")
  expect player.play(["clover a", "hint"]) == "Hint: so far so good. Put Pip on C."
  expect player.play(["pip c ember d major b", "ride"]).ends_with("The horses are free!")
  expect player.play(["clear", "ember a", "hint"]) == "Hint: so far so good. Put Clover on C."
  expect player.play(["clover c pip b major d", "hint"]).ends_with("should be. Type ride.")
  expect player.play(["ride"]).ends_with("The horses are free!")
}

test "a made puzzle starts bare, and the one that it left opens afresh" {
  var player = Player.new(1)
  opened = player.play(["clover b", "make poles 4; horses major pip clover; count 1"])
  expect opened.contains("It has 4 winning arrangements.")
  expect opened.contains("To place: Major 2, Pip 2, Clover 1")
  expect player.play(["pip d", "hint"])
    == "Hint: no solution keeps them all where they are. Take Pip off."
  expect player.play(["pip b clover c major d", "ride"]).ends_with("The horses are free!")
  expect scene_in(player.play(["puzzle 1"])) == Player.new(1).play(["look"])
  expect player.play(["puzzles"]).starts_with(" > 1. The Open Gate (3 horses)\n")
}

test "typed wishes are listed in the order that they were typed, and judged" {
  var player = Player.new(3)
  opened = player.play([
    "MAKE ve after fl; horses Sprout Rosie Vesper Flint Pip Major; count 3; Pip 1;bolt m a ; "
      + "poles 4 2.",
  ])
  expect opened.contains("It has 1 winning arrangement.")
  expect opened.ends_with("""
    Wishes:
      1. Little Sprout wants to leave right after Mother Rosie.
      2. Vesper wants to leave at any time after Flint.
      3. Pip wants to leave 1st.
      4. Major, the leader, wants to leave last.
    """)
  expect player.play(["sprout x rosie w flint b vesper c pip d", "ride"])
    .contains("First wish broken: 2. Vesper wants to leave at any time after Flint.")
  expect player.play(["swap b c", "ride"]).ends_with("The horses are free!")
}

test "a made puzzle may have thousands of winners or many bare poles, and the score is kept" {
  var player = Player.new(1)
  _ = player.play(["pip a clover b major c", "ride"])
  expect player.play(["make poles 8; horses ember flint kite tango vesper acorn sprout major"])
    .contains("It has 5040 winning arrangements.")
  expect player.play(["make poles 8 1; horses clover pip major; bolt major w"])
    .contains("It has 28 winning arrangements.")
  expect player.play(["clover g", "hint"]) == "Hint: so far so good. Put Pip on H."
  expect player.play(["ride"]) == "Nobody gets left behind. Still to place: Pip"
  expect player.play(["quit"]) == "The music winds down. You solved 1 of 10."
}

test "a puzzle whose horses are all bolted is won by riding it" {
  var player = Player.new(1)
  expect player.play(["make poles 3; count 1; horses c p m; bolt p a c b m c"])
    .contains("It has 1 winning arrangement.")
  expect player.play(["hint"]).ends_with("Type ride.")
  expect player.play(["ride"]).ends_with("The horses are free!")
}

test "a semicolon may come right after make" {
  var player = Player.new(1)
  expect player.play(["make;"]) == player.play(["make"])
  expect player.play(["make; poles 4; horses clover pip major"])
    .starts_with("Your own puzzle\nIt has 4 winning arrangements.\n")
  expect player.play(["MAKE;;poles 3;horses c p m;count 1;"])
    .starts_with("Your own puzzle\nIt has 1 winning arrangement.\n")
}

test "the make that help shows is accepted" {
  help = Player.new(1).play(["help"])
  example = help.lines().first_where(line => line.contains("make poles")) else panic("it has one")
  expect Player.new(1).play([example]).starts_with("Your own puzzle")
}

test "a refused make says why, and leaves the puzzle in play" {
  (parts, answer) = each(
    ("poles 3; horses clover pip major; bolt major a", "No arrangement meets all those wishes."),
    ("poles 3; horses c p m; clover after pip", "No arrangement meets all those wishes."),
    ("poles 8 1; horses clover pip major", "Bolt more horses: at most 8 poles can be free."),
    ("poles 8 2; horses c p m; bolt major a", "Bolt more horses: at most 8 poles can be free."),
    ("poles 4 3; horses c p m", "Inner pole Y needs the outer pole on its spoke."),
    ("poles 4; horses c p m pip", "Pip is listed twice."),
    ("poles 4; horses", "List at least 3 horses."),
    ("poles 4; horses c p", "List at least 3 horses."),
    ("poles 4; horses c p k", "List Major among the horses."),
    ("poles 3; horses c p k m", "You listed more horses than poles."),
    ("poles 4; horses c p m; dahlia 1", "Dahlia isn't one of the horses that you listed."),
    ("poles 4; horses c p m; bolt m e", "The poles that you asked for don't include E."),
    ("poles 4; horses c p m; bolt m a m b", "Major is bolted twice."),
    ("poles 4; horses c p m; bolt m a p a", "Major and Pip can't both be bolted to pole A."),
    ("poles 4; horses c p m; p 2; p 2; p 2; p 2; p 2; p 2; p 2", "Type at most 6 wishes."),
  )
  var player = Player.new(2)
  scene = player.play(["clover b"])
  expect player.play(["make {parts}"]) == answer
  expect player.play(["look"]) == scene
  expect player.play(["next"]).starts_with("Puzzle 3 of 10")
}

test "a make is refused, or opens and is won, as the model says" (level: Level, seed: u64) {
  var rng = random.new(seed)
  start = Player.partly_played(level, edit rng)
  for _ in 0..6 {
    recipe = samples.random_recipe(edit rng)
    var player = copy start
    answer = player.play([samples.make_line(recipe, edit rng)])
    puzzle = model.described(recipe) else {
      expect not answer.contains("\n")
      expect not answer.starts_with("Bolt more") and not answer.starts_with("No arrangement")
      expect player == start
      continue
    }

    if puzzle.poles.count(pole => not puzzle.bolted.has(pole)) > 8 {
      expect answer == "Bolt more horses: at most 8 poles can be free." and player == start
      continue
    }

    count = model.winners(puzzle).size
    if count == 0 {
      expect answer == "No arrangement meets all those wishes." and player == start
      continue
    }

    expect answer.starts_with("Your own puzzle\nIt has {count} winning arrangement")
    expect player.game.board.puzzle == puzzle and player.game.board.seating == puzzle.bolted
    player.follow_hints()
    expect player.play(["ride"]).ends_with("The horses are free!") and player.game.solved.is_empty()
  }
}
