// Chooses the next step toward a solution.
part proofs/hints

import ./board { Board }
import ./horses { Horse }
import ./poles { Pole, Seating }
import ./puzzle { Puzzle, keeps }
import ./ride { Gate }
import ./solver

pub type Hint =
  | ready                       // The horses already form a solution.
  | put(Horse, Pole)            // This leads to a solution that keeps every placed horse.
  | lift(Horse, to_move: Size)  // No solution keeps them all. The nearest moves this many.

// How many of the placed horses would have to move, to reach this solution.
pub spec fn moves_to(solution: Seating, placed: Seating) -> Int {
  placed.entry_list().count(seat => solution.get(seat.key) != seat.value)
}

// Whether the horse is placed, on a pole where this solution doesn't have it.
pub spec fn is_in_the_way(horse: Horse, solution: Seating, placed: Seating) -> Bool {
  any pole, other in placed { other == horse and solution.get(pole) != horse }
}

// The hint that the player gets. Its claims are about every winning arrangement that there is.
pub fn for_board(board: Board) -> Hint {
  claim (result is :ready) == board.puzzle.is_won_by(board.seating)

  // The player is asked to move a placed horse only when no winning arrangement keeps them all.
  claim (result is :lift(_, _)) == every winner: Seating {
    not (board.puzzle.is_won_by(winner) and keeps(winner, board.seating))
  }

  // A waiting horse goes on an empty pole, as in a winning arrangement that keeps all the others.
  claim if result is :put(horse, pole) {
    board.can_put(horse, pole) and not board.is_placed(horse) and not board.seating.has(pole)
  }

  claim if result is :put(horse, pole) {
    any winner: Seating {
      board.puzzle.is_won_by(winner) and keeps(winner, board.seating) and winner.get(pole) == horse
    }
  }

  // The horse to take off is placed and isn't bolted. No win moves fewer horses than the hint says,
  // and there's one that moves just so many, including that horse.
  claim if result is :lift(horse, to_move) { board.can_lift(horse) and to_move >= 1 }
  claim if result is :lift(_, to_move) {
    every winner: Seating {
      if board.puzzle.is_won_by(winner) { moves_to(winner, board.seating) >= to_move }
    }
  }

  claim if result is :lift(horse, to_move) {
    any winner: Seating {
      board.puzzle.is_won_by(winner)
        and moves_to(winner, board.seating) == to_move
        and is_in_the_way(horse, winner, board.seating)
    }
  }

  solutions = solver.solutions(board.puzzle)
  proof stand_for_every_winner(board, solutions)
  hint = next_hint(board.seating, solutions)

  prove if hint is :put(_, _) {
    any solution in solutions {
      keeps(solution, board.seating) and not keeps(board.seating, solution)
    }
  }

  hint
}

// The placed horses that this solution has on other poles.
fn misplaced(solution: Seating, placed: Seating) -> List<Horse> {
  claim result.is_empty() == keeps(solution, placed)
  claim result.size == moves_to(solution, placed)
  claim every horse in result { is_in_the_way(horse, solution, placed) }

  placed.filter_map((pole, horse) => if solution.get(pole) == horse { none } else { horse })
}

// Of the horses that still need a pole, this places the one that comes first in the solution. The
// solver lists a solution's horses in the order of leaving, so that's the one to leave soonest.
// Of the horses that are in the way, it takes off the first in `placed`.
fn next_hint(placed: Seating, solutions: [Seating]) -> Hint {
  require not solutions.is_empty()

  // The player is asked to move a placed horse only when no solution keeps them all.
  claim (result is :lift(_, _)) == every solution in solutions { not keeps(solution, placed) }
  claim if result is :put(horse, pole) {
    not placed.has(pole)
      and any solution in solutions { keeps(solution, placed) and solution.get(pole) == horse }
  }

  claim if result is :ready {
    any solution in solutions { keeps(solution, placed) and keeps(placed, solution) }
  }

  claim if result is :lift(horse, to_move) {
    (every solution in solutions { moves_to(solution, placed) >= to_move })
      and any solution in solutions {
        moves_to(solution, placed) == to_move and is_in_the_way(horse, solution, placed)
      }
  }

  nearest = solutions.min_by(solution => misplaced(solution, placed).size)
    else panic("there's at least one solution")
  in_the_way = misplaced(nearest, placed)
  if in_the_way.first() is some(horse) { return :lift(horse, in_the_way.size) }
  for pole, horse in nearest {
    if not placed.has(pole) { return :put(horse, pole) }
  }

  :ready
}

// A player who does just what each hint says, from any start, has no move refused, and wins. The
// game never calls this. It's here for its claims, since a lemma can't make moves.
pub fn following_hints_wins(take board: Board) -> Bool {
  claim terminates
  claim succeeds and result

  while for_board(board) is :lift(horse, _) {
    decreases board.seating.size

    board.lift(horse)
  }

  while for_board(board) is :put(horse, pole) {
    invariant any winner: Seating {
      board.puzzle.is_won_by(winner) and keeps(winner, board.seating)
    }

    decreases board.puzzle.poles.size - board.seating.size

    board.put(horse, pole)
    proof pigeonhole(board.seating.keys(), each => each, board.puzzle.poles)
  }

  for_board(board) is :ready and board.ride().broken is none
}
