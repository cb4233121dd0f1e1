import ./levels { Level }
import ./poles { Pole }

fn told(level: Level, seats: List<(Horse, Pole)>) -> Text {
  var board = Board.new(levels.puzzle_at(level))
  for (horse, pole) in seats { board.put(horse, pole) }
  escape(board.puzzle.wishes, board.ride()).join("\n")
}

test "a lost escape is told to its end, with only its first broken wish" {
  expect told(1, [(:pip, :b), (:major, :a), (:clover, :c)]) == """
    The music starts, and the horses come past the gate.
      1. Major... PIP leaps from B!
           ^ That breaks wish 1.
      2. Clover... Major... CLOVER leaps from C!
      3. Major... MAJOR leaps from A!

    First wish broken: 1. Little Pip wants to leave right after Mother Clover.
    But Pip ran off without Clover.
    """
}

test "a won escape says when the count changes rings" {
  expect told(6, [(:kite, :a), (:juniper, :x), (:acorn, :b), (:clover, :d)]) == """
    The music starts, and the horses come past the gate.
      1. Kite... Acorn... Pip... Clover... KITE leaps from A!
           The count jumps to the inner ring.
      2. Juniper... Major... JUNIPER leaps from X!
           The count jumps to the outer ring.
      3. Clover... ACORN leaps from B!
      4. Pip... Clover... Pip... CLOVER leaps from D!
      5. Pip... PIP leaps from C!
           The outer ring is empty, so the count crosses over.
      6. Major... Major... MAJOR leaps from W!

    Every wish came true. The horses are free!
    """
}

fn leap(horse: Horse, pole: Pole = :a) -> Leap { Leap { horse, pole, passed: [] } }

test effects {
  leap(:rosie), leap(:pip, :b) => ["The ride reverses."]
  leap(:kite), leap(:pip, :b)  => ["The inner ring is empty, so the count stays here."]
}

test "each way to break a wish is explained" {
  leaps = [leap(:clover), leap(:major), leap(:pip)]
  expect what_went_wrong(:follows(:pip, :clover), leaps, 1)
    == "But Major cut in between Clover and Pip."
  expect what_went_wrong(:last(:major), leaps, 1) == "But Major left 1 horse behind."
  expect what_went_wrong(:on_turn(:pip, 2), leaps, 1) == "But Major left 2nd."
  expect what_went_wrong(:before(:pip, :major), leaps, 1)
    == "But Major left while Pip was still on the ride."
}

expect [1, 2, 3, 4, 11, 12].map(number => ordinal(number)).join(" ") == "1st 2nd 3rd 4th 11th 12th"

test "every scene names all of its horses, within the width of a terminal" {
  board = Board.new(levels.puzzle_at(each(1..=levels.level_count)))
  lines = scene(board)
  expect lines.all(line => line.size <= line_width)
  above_wishes = lines.join("\n").cut_text("Wishes:").0
  expect board.puzzle.horses.all(horse => above_wishes.count(horse.title) == 1)
}
