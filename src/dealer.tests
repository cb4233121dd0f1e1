import ./commands
import ./model

// All that the rules ask of one deal, apart from how many arrangements win.
fn check_form(deal: Deal, recipe: Recipe, puzzle: Puzzle) {
  expect model.described(recipe) == puzzle
  expect puzzle.poles.size - puzzle.bolted.size <= 8
  expect puzzle.horses.size == deal.size and 2 * puzzle.bolted.size <= deal.size
  expect puzzle.wishes.any(wish => wish is :follows(_, _))
  expect recipe.wishes.size <= 2
  expect recipe.wishes.all(wish => wish is :on_turn(_, _) | :before(_, _))
  if deal.size >= 8 {
    expect puzzle.poles.has(:w)
    expect puzzle.horses.any(horse => horse.trick == :jumps)
    expect puzzle.horses.any(horse => horse.trick == :reverses)
  }
}

test "a deal keeps the rules, and the model finds just one winner" (deal: Deal) {
  (recipe, puzzle) = deal.draw()
  check_form(deal, recipe, puzzle)
  expect model.winners(puzzle).size == 1
}

// The puzzle, without the order of its lists.
fn essence(puzzle: Puzzle) -> Text {
  horses = puzzle.horses.map(horse => horse.name).sorted()
  seats = puzzle.poles.map(pole => "{pole.name}={puzzle.bolted.get(pole)?.name else ""}")
  "{horses} {seats.sorted()} {puzzle.opening} {puzzle.wishes.map(wish => "{wish}").sorted()}"
}

test "each size's first 100 deals all differ" {
  size = each(5..=12)
  var seen = Set<Text>()
  for number in 1..=100 {
    deal = Deal { size, number }
    (recipe, puzzle) = deal.draw()
    check_form(deal, recipe, puzzle)
    seen.add(essence(puzzle))
  }

  expect seen.size == 100
}

expect Deal { size: 7, number: 998 }.next() == Deal { size: 7, number: 999 }
expect Deal { size: 7, number: 999 }.next() is none

fn made(line: Str) -> Puzzle {
  :make(recipe) = commands.parse(line) else panic("it's a make")
  recipe.make().0
}

// Players share deals by their numbers, so these mustn't change from one build to the next.
test "deals stay as they were first dealt" {
  expect essence(Deal { size: 7, number: 41 }.puzzle()) == essence(made("""
    make poles 7; count 5; horses sprout pip flint ember dahlia button major;
    bolt dahlia b button c major g
    """))
  expect essence(Deal { size: 12, number: 999 }.puzzle()) == essence(made("""
    make poles 8 4; count 8; horses a t s r j v k f m b e c; bolt f b m c b w e f c e;
    juniper 2; rosie after vesper
    """))
}
