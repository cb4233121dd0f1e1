// Chooses the next step toward a solution.
import ./horses { Horse }
import ./poles { Pole, Seating }

pub type Hint =
  | ready                       // The horses already form a solution.
  | put(Horse, Pole)            // This leads to a solution that keeps every placed horse.
  | lift(Horse, to_move: Size)  // No solution keeps them all. The nearest moves this many.

spec fn keeps(solution: Seating, placed: Seating) -> Bool {
  every pole, horse in placed { solution.get(pole) == horse }
}

// The placed horses that this solution has on other poles.
fn misplaced(solution: Seating, placed: Seating) -> List<Horse> {
  claim result.is_empty() == keeps(solution, placed)

  placed.filter_map((pole, horse) => if solution.get(pole) == horse { none } else { horse })
}

// Of the horses that still need a pole, this places the one that comes first in the solution.
pub fn next_hint(placed: Seating, solutions: [Seating]) -> Hint {
  require not solutions.is_empty()

  // The player is asked to move a placed horse only when no solution keeps them all.
  claim (result is :lift(_, _)) == every solution in solutions { not keeps(solution, placed) }
  claim if result is :put(horse, pole) {
    not placed.has(pole)
      and any solution in solutions { keeps(solution, placed) and solution.get(pole) == horse }
  }

  claim if result is :ready {
    any solution in solutions { keeps(solution, placed) and keeps(placed, solution) }
  }

  nearest = solutions.min_by(solution => misplaced(solution, placed).size)
    else panic("there's at least one solution")
  in_the_way = misplaced(nearest, placed)
  if in_the_way.first() is some(horse) { return :lift(horse, in_the_way.size) }
  for pole, horse in nearest {
    if not placed.has(pole) { return :put(horse, pole) }
  }

  :ready
}
