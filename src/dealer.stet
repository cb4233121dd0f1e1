// Deals puzzles, by drawing recipes at random until one has exactly one winning arrangement.
//
// Players share deals by their numbers, and any change to what's drawn here changes them all. Of
// the generator's calls, `below` and `sample` give the same results in later releases of Stet.
import random { Rng }
import ./horses { Count, Horse }
import ./poles { Seating }
import ./puzzle { Puzzle }
import ./recipe { Recipe, max_inner_poles, max_outer_poles }
import ./wishes { Wish }

pub const min_size = 5
pub const max_size = 12
pub const last_number = 999

const two_ring_size = 8    // From this many horses up, a deal has inner poles and both tricks.
const min_inner_poles = 2  // This is for a deal that has any.
const max_added_wishes = 2

pub type DealSize = Int where min_size <= it <= max_size
pub type DealNumber = Int where 1 <= it <= last_number
pub data Deal { size: DealSize, number: DealNumber }

pub fn Deal.next(self) -> Deal? { Deal { size: @size, number: try DealNumber.of(@number + 1) } }

// It uses no port, so nothing but the two numbers can affect it.
pub fn Deal.puzzle(self) -> Puzzle uses nothing {
  claim result.has_winner_count(1)
  claim result.horses.size == @size and 2 * result.bolted.size <= @size
  claim any wish in result.wishes { wish is :follows(_, _) }
  claim if @size >= 8 {
    result.poles.has(:w)
      and (any horse in result.horses { horse.trick == :jumps })
      and any horse in result.horses { horse.trick == :reverses }
  }

  // Make would accept it, with at most two wishes typed.
  claim any recipe: Recipe { is_dealt_from(result, recipe) }

  @draw().1
}

spec fn is_dealt_from(puzzle: Puzzle, recipe: Recipe) -> Bool {
  recipe.is_well_formed()
    and recipe.free_pole_count() <= 8
    and recipe.describes(puzzle)
    and recipe.wishes.size <= 2
    and every wish in recipe.wishes { wish is :on_turn(_, _) | :before(_, _) }
}

spec fn has_size(recipe: Recipe, size: Int) -> Bool {
  recipe.horses.size == size and 2 * recipe.bolts.size <= size and (size < 8 or recipe.inner > 0)
}

// Chance alone would repeat a small puzzle now and then. So the number's last two digits fix the
// opening count and one of ten groups of casts, and no two deals in a hundred share both.
fn Deal.draw(self) -> (Recipe, Puzzle) {
  claim is_dealt_from(result.1, result.0) and result.1.has_winner_count(1)
  claim has_size(result.0, @size) and is_varied(result.0)

  opening = (@number + @number / 10) % 10
  var rng = random.stream(@size, @number)
  loop {
    recipe = draft(@size, opening, edit rng)
    if recipe.horses.sum(horse => Int(horse)) % 10 != @number % 10 { continue }
    if is_varied(recipe) and narrowed(recipe, edit rng) is some(dealt) { return dealt }
  }
}

// A recipe with no wishes of its own yet. It may have a spare pole, and bolts from a third to a
// half of its horses, much as the ten puzzles do.
fn draft(size: DealSize, opening: Count, edit rng: Rng) -> Recipe {
  claim has_size(result, size) and result.wishes.is_empty()

  has_two_rings = size >= two_ring_size
  wants_spare_pole = rng.below(3) == 0
  pole_count = min(size + Int(wants_spare_pole), max_outer_poles + max_inner_poles)

  // The inner ring has to hold the poles that don't fit in the outer one.
  fewest_inner = max(pole_count - max_outer_poles, min_inner_poles)
  inner = if has_two_rings { between(fewest_inner, max_inner_poles, edit rng) } else { 0 }
  others = Horse.all.filter(horse => horse != :major and (has_two_rings or horse.trick != :jumps))
  prove others.size >= size - 1
  horses = rng.sample(others, size - 1) + [Horse.major]
  bare = Recipe { outer: pole_count - inner, inner, horses, opening }

  bolt_count = between(size / 3, size / 2, edit rng)
  poles = rng.sample(bare.poles(), bolt_count)
  bolted = rng.sample(horses, bolt_count)
  Recipe { ..bare, bolts: List.filled_by(bolt_count, at => (bolted[at], poles[at])) }
}

fn between(low: Int, high: Int, edit rng: Rng) -> Int {
  claim low <= result <= high

  low + rng.below(high - low + 1)
}

fn is_varied(recipe: Recipe) -> Bool {
  has_tricks = recipe.horses.any(horse => horse.trick == :jumps)
    and recipe.horses.any(horse => horse.trick == :reverses)
  not recipe.foal_wishes().is_empty() and (has_tricks or recipe.horses.size < two_ring_size)
}

// Adds wishes until just one arrangement wins. Returns none if the few that it may add don't do it.
fn narrowed(take recipe: Recipe, edit rng: Rng) -> (Recipe, Puzzle)? {
  proved require recipe.wishes.is_empty()
  claim if result is some((last, puzzle)) {
    last == Recipe { ..old recipe, wishes: last.wishes }
      and is_dealt_from(puzzle, last)
      and puzzle.has_winner_count(1)
  }

  loop {
    (puzzle, winners) = recipe.make() catch _ { return none }
    if winners.size == 1 { return (recipe, puzzle) }
    if recipe.wishes.size >= max_added_wishes { return none }
    pair = rng.sample(winners, 2)
    recipe.wishes.push(try wish_for(pair[0], pair[1], edit rng))
  }
}

// A wish that one winner meets and its rival doesn't, unless their horses leave in the same order.
// Both come from the solver, so their values are their orders of leaving, and the wish is about the
// first turn at which those differ.
fn wish_for(winner: Seating, rival: Seating, edit rng: Rng) -> Wish? {
  rival_order = rival.values()
  for at, horse in winner.values() {
    if horse == rival_order[at] { continue }
    return if rng.below(2) == 0 { :on_turn(horse, at + 1) } else { :before(horse, rival_order[at]) }
  }

  none
}
