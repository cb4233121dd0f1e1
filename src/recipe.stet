// A puzzle as `make` describes it, and the checks that it has to pass before it's played.
import ./horses { Count, Horse }
import ./poles { Pole, Seating }
import ./puzzle { Puzzle }
import ./solver
import ./wishes { Wish }

pub const min_horses = 3
pub const max_wishes = 6
pub const max_free_poles = 8

pub type OuterCount = Int where 3 <= it <= 8
pub type InnerCount = Int where 0 <= it <= 4

pub data Recipe {
  outer: OuterCount,      // How many poles there are from A.
  inner: InnerCount = 0,  // How many there are from W.
  horses: List<Horse>,
  opening: Count = 0,
  bolts: List<(Horse, Pole)> = [],
  wishes: List<Wish> = [],  // These are besides the foals' and the leader's.
}

pub type Flaw =
  | no_outer_pole(Pole)  // This inner pole has none on its spoke.
  | listed_twice(Horse)
  | too_few_horses
  | no_leader
  | too_few_poles
  | not_listed(Horse)
  | missing_pole(Pole)
  | bolted_twice(Horse)
  | shared_pole(Pole, Horse, Horse)
  | too_many_wishes
  | too_many_free_poles
  | unwinnable

// Each foal and its mother, in the order of their wishes.
const families: List<(Horse, Horse)> = [
  (:pip, :clover),
  (:button, :dahlia),
  (:sprout, :rosie),
  (:acorn, :juniper),
]

pub fn Recipe.poles(self) -> List<Pole> {
  Pole.all.filter(pole => pole.spoke < if pole.ring == :outer { @outer } else { 2 * @inner })
}

pub fn Recipe.foal_wishes(self) -> List<Wish> {
  families
    .filter(((foal, mother)) => @horses.has(foal) and @horses.has(mother))
    .map(((foal, mother)) => Wish.follows(foal, mother))
}

// Returns the puzzle and its winning arrangements.
pub fn Recipe.make(self) -> (Puzzle, List<Seating>) {
  puzzle = @puzzle()

  // This comes before the search, whose time it limits.
  if puzzle.poles.size - puzzle.bolted.size > max_free_poles { fail Flaw.too_many_free_poles }
  winners = solver.solutions(puzzle)
  if winners.is_empty() { fail Flaw.unwinnable }
  (puzzle, winners)
}

fn Recipe.puzzle(self) -> Puzzle {
  poles = @poles()
  if poles.first_where(pole => pole.spoke >= @outer) is some(pole) { fail Flaw.no_outer_pole(pole) }
  @check_horses()
  if @horses.size > poles.size { fail Flaw.too_few_poles }
  bolted = @bolted()
  @check_wishes()
  wishes = @foal_wishes() + @wishes + [Wish.last(:major)]
  Puzzle { poles, horses: @horses, bolted, opening: @opening, wishes }
}

fn Recipe.check_horses(self) {
  for at, horse in @horses {
    if @horses[..at].has(horse) { fail Flaw.listed_twice(horse) }
  }

  if @horses.size < min_horses { fail Flaw.too_few_horses }
  if not @horses.has(:major) { fail Flaw.no_leader }
}

fn Recipe.bolted(self) -> Seating {
  poles = @poles()
  var bolted: Seating = Map()
  for (horse, pole) in @bolts {
    if not @horses.has(horse) { fail Flaw.not_listed(horse) }
    if not poles.has(pole) { fail Flaw.missing_pole(pole) }
    if bolted.any((_, other) => other == horse) { fail Flaw.bolted_twice(horse) }
    if bolted.get(pole) is some(other) { fail Flaw.shared_pole(pole, other, horse) }
    bolted[pole] = horse
  }

  bolted
}

fn Recipe.check_wishes(self) {
  if @wishes.size > max_wishes { fail Flaw.too_many_wishes }
  for wish in @wishes {
    if not @horses.has(wish.owner()) { fail Flaw.not_listed(wish.owner()) }
    if wish is :before(other, _) | :follows(_, other) and not @horses.has(other) {
      fail Flaw.not_listed(other)
    }
  }
}
