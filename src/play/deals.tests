// Playing deals. How they're drawn is tested in dealer.tests.
import /src/dealer { Deal }
import ./player { Player }

test "a deal opens bare, is won by its hints, and leads to the next" (deal: Deal) {
  (size, number) = (deal.size, deal.number)
  var player = Player.new(1)
  expect player.play(["deal {size} {number}"])
    .starts_with("Deal {number} with {size} horses\nIt has 1 winning arrangement.\n\n ")
  expect player.game.board.puzzle == deal.puzzle()
    and player.game.board.seating == player.game.board.puzzle.bolted
  player.follow_hints()
  ending = if number < 999 { "\nType next for another." } else { "" }
  expect player.play(["ride"]).ends_with("\nEvery wish came true. The horses are free!{ending}")
  expect player.game.solved.is_empty()
  expect player.play(["next"])
    == if number < 999 {
      Player.new(1).play(["deal {size} {number + 1}"])
    } else {
      "This is the last puzzle."
    }
}

test "the last two deals are won by the same lines as ever, and add nothing to the score" {
  var player = Player.new(1)
  expect player.play(["deal 5"]).contains("To place: Pip 2, Button 0, Dahlia 3, Major 2\n")
  _ = player.play(["deal 12 998", "rosie a sprout w ember h pip f clover c vesper e button b"])
  expect player.play(["ride"]).ends_with("The horses are free!\nType next for another.")
  expect player.play(["next", "hint"]) == "Hint: so far so good. Put Tango on A."
  expect player.play(["acorn x tango a sprout d rosie y juniper g vesper z kite h", "ride"])
    .ends_with("The horses are free!")
  expect player.play(["q"]) == "The music winds down. You solved 0 of 10."
}

test "deal 999 is the last, and stays in play" {
  var player = Player.new(1)
  expect player.play(["deal 5 998", "next"]).starts_with("Deal 999 with 5 horses\n")
  player.follow_hints()
  expect player.play(["next"]) == "This is the last puzzle."
  expect player.play(["ride"]).ends_with("The horses are free!")
}

test "from a deal, the list marks no puzzle, and any of the ten opens afresh" {
  var player = Player.new(1)
  list = player.play(["c b p a m c", "ride", "deal 7", "puzzles"])
  expect list.starts_with("   1. The Open Gate (3 horses, solved)\n") and list.count(">") == 0
  expect list.ends_with("as in: puzzle 4\nFor a new one, try: deal 7")
  expect player.play(["puzzle 1"]) == Player.new(1).play(["puzzle 1"])
  expect player.play(["puzzles"]) == " >{list[2..]}"
}

test "a deal with missing or wrong numbers leaves the puzzle in play" {
  var player = Player.new(1)
  scene = player.play(["pip c"])
  numbers = each("", "4", "13 1", "7 0", "7 1000", "seven", "7 41 2", "7 99999999999999999999")
  expect player.play(["deal {numbers}"])
    == "Deal 5 to 12 horses, with a number from 1 to 999, as in: deal 7 41"
  expect player.play(["look"]) == scene
}
