// A slow and obvious version of the game, for tests to compare with. It shares the tables of horses
// and poles with the real one, and none of its logic.
import ./horses { Horse }
import ./poles { Pole, Seating }
import ./puzzle { Puzzle }
import ./recipe { Recipe }
import ./wishes { Wish }

// Returns each horse as it leaps, after the horses that went by first.
pub fn escape(seating: Seating, opening: Int) -> List<(List<Horse>, Horse)> {
  var remaining = copy seating, leaps = List<(List<Horse>, Horse)>(), passed = List<Horse>()
  var spoke = -1, step = 1, is_inner = false, count = opening
  while not remaining.is_empty() {
    if not remaining.any((pole, _) => (pole.ring == :inner) == is_inner) { is_inner = not is_inner }
    spoke = (spoke + step + 8) % 8
    pole = Pole.all.first_where(each => each.spoke == spoke and (each.ring == :inner) == is_inner)
      else continue
    horse = copy (remaining.get(pole) else continue)
    if passed.size < count {
      passed.push(horse)
      continue
    }

    leaps.push((replace(edit passed, []), horse))
    remaining.swap_remove(pole)
    count = horse.number
    if horse.trick == :reverses { step = -step }
    if horse.trick == :jumps { is_inner = not is_inner }
  }

  leaps
}

pub fn is_met(wish: Wish, order: [Horse]) -> Bool {
  match wish {
    :follows(foal, mother) => turn_of(foal, order) == turn_of(mother, order) + 1
    :last(leader) => turn_of(leader, order) == order.size
    :on_turn(horse, turn) => turn_of(horse, order) == turn
    :before(earlier, later) => turn_of(earlier, order) < turn_of(later, order)
  }
}

fn turn_of(horse: Horse, order: [Horse]) -> Int {
  (order.find(horse) else panic("a wish names a horse that never left")) + 1
}

pub fn permutations(horses: [Horse]) -> List<List<Horse>> {
  if horses.is_empty() { return [[]] }
  var all = List<List<Horse>>()
  for first in horses {
    for rest in permutations(horses.filter(horse => horse != first)) { all.push([first] + rest) }
  }

  all
}

pub fn wins(puzzle: Puzzle, seating: Seating) -> Bool {
  order = escape(seating, puzzle.opening).map(((_, horse)) => horse)
  order.size == puzzle.horses.size
    and puzzle.horses.all(horse => order.has(horse))
    and seating.all((pole, _) => puzzle.poles.has(pole))
    and puzzle.bolted.all((pole, horse) => seating.get(pole) == horse)
    and puzzle.wishes.all(wish => is_met(wish, order))
}

// Every way to put the loose horses on the free poles.
pub fn arrangements(puzzle: Puzzle) -> List<Seating> {
  var all: List<Seating> = [puzzle.bolted]
  for horse in puzzle.horses {
    if puzzle.bolted.values().has(horse) { continue }
    for seating in replace(edit all, []) {
      for pole in puzzle.poles {
        if seating.has(pole) { continue }
        var longer = seating
        longer[pole] = horse
        all.push(longer)
      }
    }
  }

  all
}

pub fn winners(puzzle: Puzzle) -> List<Seating> {
  arrangements(puzzle).filter(seating => wins(puzzle, seating))
}

fn is_loose(puzzle: Puzzle, horse: Horse) -> Bool {
  puzzle.horses.has(horse) and not puzzle.bolted.values().has(horse)
}

// Each of these moves returns none if it's refused.
pub fn put(puzzle: Puzzle, seating: Seating, seats: [(Horse, Pole)]) -> Seating? {
  var next = seating.filter((_, horse) => not seats.any(seat => seat.0 == horse))
  for at, (horse, pole) in seats {
    if not is_loose(puzzle, horse) or not puzzle.poles.has(pole) { return none }
    if seats[at + 1..].any(later => later.0 == horse) { continue }
    if next.has(pole) { return none }
    next[pole] = horse
  }

  next
}

pub fn lift(puzzle: Puzzle, seating: Seating, horses: [Horse]) -> Seating? {
  if not horses.all(horse => is_loose(puzzle, horse) and seating.values().has(horse)) {
    return none
  }

  seating.filter((_, horse) => not horses.has(horse))
}

pub fn swap_horses(puzzle: Puzzle, seating: Seating, first: Horse, second: Horse) -> Seating? {
  var next = try lift(puzzle, seating, [first, second])
  for pole, horse in seating {
    if horse == first { next[pole] = second }
    if horse == second { next[pole] = first }
  }

  next
}

// The horse that a word names in a take or a swap, or none if the word is refused.
pub fn named_by(puzzle: Puzzle, seating: Seating, word: Str) -> Horse? {
  typed = word.lower_ascii()
  horse = puzzle.horses.first_where(each => each.name.starts_with(typed))
  match (puzzle.poles.first_where(each => each.name == typed), horse) {
    (some(pole), none) => seating.get(pole)
    (some(pole), some(_)) => if seating.get(pole) == horse { horse } else { none }
    (none, _) => horse
  }
}

// The puzzle that a make describes, or none if it's malformed.
pub fn described(recipe: Recipe) -> Puzzle? {
  outer = "abcdefgh"[..recipe.outer]
  if not "aceg"[..recipe.inner].bytes.all(letter => outer.has(letter)) { return none }
  poles = Pole.all.filter(pole => "{outer}{"wxyz"[..recipe.inner]}".contains(pole.name))
  horses = recipe.horses
  bolted = Map.of(recipe.bolts, ((horse, pole)) => (pole, horse))
  named = bolted.values() + recipe.wishes.flat_map(wish => named_in(wish)) + [Horse.major]
  is_sound = 3 <= horses.size <= poles.size
    and Set.of(horses).size == horses.size
    and Set.of(bolted.values()).size == recipe.bolts.size
    and bolted.all((pole, _) => poles.has(pole))
    and named.all(horse => horses.has(horse))
    and recipe.wishes.size <= 6
  if not is_sound { return none }
  foals: List<Wish> = [
    :follows(:pip, :clover),
    :follows(:button, :dahlia),
    :follows(:sprout, :rosie),
    :follows(:acorn, :juniper),
  ]
  listed = foals.filter(wish => named_in(wish).all(horse => horses.has(horse)))
  wishes = listed + recipe.wishes + [Wish.last(:major)]
  Puzzle { poles, horses, bolted, opening: recipe.opening, wishes }
}

fn named_in(wish: Wish) -> List<Horse> {
  match wish {
    :follows(one, two) | :before(one, two) => [one, two]
    :last(horse) | :on_turn(horse, _) => [horse]
  }
}
