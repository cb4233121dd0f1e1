// A puzzle as `make` describes it, and the checks that it has to pass before it's played.
import ./horses { Count, Horse }
import ./poles { Pole, Seating }
import ./puzzle { Puzzle }
import ./solver
import ./wishes { Wish }

pub const min_horses = 3
pub const max_wishes = 6
pub const max_free_poles = 8
pub const max_outer_poles = 8
pub const max_inner_poles = 4

pub type OuterCount = Int where 3 <= it <= max_outer_poles
pub type InnerCount = Int where 0 <= it <= max_inner_poles

pub data Recipe {
  outer: OuterCount,      // How many poles there are from A.
  inner: InnerCount = 0,  // How many there are from W.
  horses: List<Horse>,
  opening: Count = 0,
  bolts: List<(Horse, Pole)> = [],
  wishes: List<Wish> = [],  // These are besides the foals' and the leader's.
}

pub type Flaw =
  | no_outer_pole(Pole)  // This inner pole has none on its spoke.
  | listed_twice(Horse)
  | too_few_horses
  | no_leader
  | too_few_poles
  | not_listed(Horse)
  | missing_pole(Pole)
  | bolted_twice(Horse)
  | shared_pole(Pole, Horse, Horse)
  | too_many_wishes
  | too_many_free_poles
  | unwinnable

// Each foal and its mother, in the order of their wishes.
const families: List<(Horse, Horse)> = [
  (:pip, :clover),
  (:button, :dahlia),
  (:sprout, :rosie),
  (:acorn, :juniper),
]

// The inner poles are on every other spoke.
spec fn Recipe.has_pole(self, pole: Pole) -> Bool {
  if pole.ring == :outer { pole.spoke < @outer } else { pole.spoke / 2 < @inner }
}

spec fn mentions(wish: Wish, horse: Horse) -> Bool {
  match wish {
    :follows(one, two) | :before(one, two) => horse == one or horse == two
    :last(one) | :on_turn(one, _) => horse == one
  }
}

spec fn Recipe.can_bolt(self, bolts: [(Horse, Pole)]) -> Bool {
  (every bolt in bolts { @horses.has(bolt.0) and @has_pole(bolt.1) })
    and bolts.all_distinct(bolt => bolt.0)
    and bolts.all_distinct(bolt => bolt.1)
}

// Whether the seating has these horses on these poles, and no others.
spec fn is_seating_of(seating: Seating, bolts: [(Horse, Pole)]) -> Bool {
  seating.size == bolts.size
    and (every bolt in bolts { seating.get(bolt.1) == bolt.0 })
    and every pole, horse in seating { bolts.has((horse, pole)) }
}

// Whether the recipe describes a puzzle at all. It may still be too open, or have no solution.
pub spec fn Recipe.is_well_formed(self) -> Bool {
  2 * @inner <= @outer + 1
    and 3 <= @horses.size <= @outer + @inner
    and @horses.all_distinct(horse => horse)
    and @horses.has(:major)
    and @can_bolt(@bolts)
    and @wishes.size <= 6
    and every wish in @wishes {
      every horse: Horse {
        if mentions(wish, horse) { @horses.has(horse) }
      }
    }
}

pub spec fn Recipe.free_pole_count(self) -> Int { @outer + @inner - @bolts.size }

pub spec fn Recipe.describes(self, puzzle: Puzzle) -> Bool {
  (every pole: Pole { puzzle.poles.has(pole) == @has_pole(pole) })
    and puzzle.horses == @horses
    and puzzle.opening == @opening
    and is_seating_of(puzzle.bolted, @bolts)
    and puzzle.wishes == @foal_wishes() + @wishes + [Wish.last(:major)]
}

// Whether a player who rereads the line would agree with the reason.
pub spec fn Recipe.has_flaw(self, flaw: Flaw) -> Bool {
  match flaw {
    :no_outer_pole(pole) => pole.ring == :inner and @has_pole(pole) and every other: Pole {
      not (@has_pole(other) and other.ring == :outer and other.spoke == pole.spoke)
    }
    :listed_twice(horse) => @horses.count(other => other == horse) > 1
    :too_few_horses => @horses.size < 3
    :no_leader => not @horses.has(:major)
    :too_few_poles => @horses.size > @outer + @inner
    :not_listed(horse) => not @horses.has(horse)
      and (@bolts.any(bolt => bolt.0 == horse) or any wish in @wishes { mentions(wish, horse) })
    :missing_pole(pole) => not @has_pole(pole) and @bolts.any(bolt => bolt.1 == pole)
    :bolted_twice(horse) => @bolts.count(bolt => bolt.0 == horse) > 1
    :shared_pole(pole, first, second) =>
      first != second and @bolts.has((first, pole)) and @bolts.has((second, pole))
    :too_many_wishes => @wishes.size > 6
    :too_many_free_poles => @is_well_formed() and @free_pole_count() > 8
    :unwinnable => @is_well_formed()
      and @free_pole_count() <= 8
      and any puzzle: Puzzle { @describes(puzzle) and puzzle.has_winner_count(0) }
  }
}

pub fn Recipe.poles(self) -> List<Pole> {
  claim every pole: Pole { result.has(pole) == @has_pole(pole) }
  claim result.size == @outer + @inner

  Pole.all.filter(pole => pole.spoke < if pole.ring == :outer { @outer } else { 2 * @inner })
}

pub fn Recipe.foal_wishes(self) -> List<Wish> {
  families
    .filter(((foal, mother)) => @horses.has(foal) and @horses.has(mother))
    .map(((foal, mother)) => Wish.follows(foal, mother))
}

// Returns the puzzle and its winning arrangements.
pub fn Recipe.make(self) -> (Puzzle, List<Seating>) {
  claim if fails flaw { @has_flaw(flaw) }
  claim if succeeds {
    @is_well_formed() and @free_pole_count() <= 8 and @describes(result.0)
  }

  // The puzzle can be solved, and in exactly as many ways as are returned.
  claim if succeeds {
    result.1.size >= 1 and result.0.has_winner_count(result.1.size)
  }

  // Each of them lists its horses in the order that they leave, which the dealer relies on.
  claim if succeeds {
    every winner in result.1 { solver.is_solution(result.0, winner) }
  }

  puzzle = @puzzle()

  // This comes before the search, whose time it limits.
  if puzzle.poles.size - puzzle.bolted.size > max_free_poles { fail Flaw.too_many_free_poles }
  winners = solver.solutions(puzzle)
  if winners.is_empty() { fail Flaw.unwinnable }
  (puzzle, winners)
}

fn Recipe.puzzle(self) -> Puzzle {
  claim if fails flaw { @has_flaw(flaw) }
  claim if succeeds {
    @is_well_formed() and @describes(result) and result.poles.size == @outer + @inner
  }

  poles = @poles()
  if poles.first_where(pole => pole.spoke >= @outer) is some(pole) { fail Flaw.no_outer_pole(pole) }
  @check_horses()
  if @horses.size > poles.size { fail Flaw.too_few_poles }
  bolted = @bolted()
  @check_wishes()
  wishes = @foal_wishes() + @wishes + [Wish.last(:major)]
  Puzzle { poles, horses: @horses, bolted, opening: @opening, wishes }
}

fn Recipe.check_horses(self) {
  for at, horse in @horses {
    if @horses[..at].has(horse) { fail Flaw.listed_twice(horse) }
  }

  if @horses.size < min_horses { fail Flaw.too_few_horses }
  if not @horses.has(:major) { fail Flaw.no_leader }
}

fn Recipe.bolted(self) -> Seating {
  claim if fails flaw { @has_flaw(flaw) }
  claim if succeeds { @can_bolt(@bolts) and is_seating_of(result, @bolts) }

  poles = @poles()
  var bolted: Seating = Map()
  for at, (horse, pole) in @bolts {
    invariant @can_bolt(@bolts[..at]) and is_seating_of(bolted, @bolts[..at])

    if not @horses.has(horse) { fail Flaw.not_listed(horse) }
    if not poles.has(pole) { fail Flaw.missing_pole(pole) }
    if bolted.any((_, other) => other == horse) { fail Flaw.bolted_twice(horse) }
    if bolted.get(pole) is some(other) { fail Flaw.shared_pole(pole, other, horse) }
    bolted[pole] = horse
  }

  bolted
}

fn Recipe.check_wishes(self) {
  if @wishes.size > max_wishes { fail Flaw.too_many_wishes }
  for wish in @wishes {
    if not @horses.has(wish.owner()) { fail Flaw.not_listed(wish.owner()) }
    if wish is :before(other, _) | :follows(_, other) and not @horses.has(other) {
      fail Flaw.not_listed(other)
    }
  }
}
