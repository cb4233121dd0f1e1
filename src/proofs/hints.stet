// Why a hint that's right for the solver's list is right for every winning arrangement.
part of hints

proof fn stand_for_every_winner(board: Board, solutions: [Seating]) {
  require every solution in solutions { board.puzzle.is_won_by(solution) }
  require every winner: Seating {
    if board.puzzle.is_won_by(winner) { solutions.has(winner) }
  }

  claim every winner: Seating {
    if board.puzzle.is_won_by(winner) {
      any solution in solutions { is_as_near(solution, winner, board.seating) }
    }
  } by {
    prove every solution in solutions {
      if solution == winner { is_as_near(solution, winner, board.seating) }
    } by {
      same_moves(solution, winner, board.seating)
    }
  }

  claim every solution in solutions {
    every pole, horse in solution {
      if keeps(solution, board.seating) and not board.seating.has(pole) {
        board.can_put(horse, pole) and not board.is_placed(horse)
      }
    }
  } by {
    prove board.puzzle.is_arranged(solution)
  }

  claim every solution in solutions {
    if keeps(solution, board.seating) {
      board.puzzle.is_won_by(board.seating) == keeps(board.seating, solution)
    }
  } by {
    is_whole_solution(board.puzzle, solution, board.seating)
  }

  claim every solution in solutions {
    every horse: Horse {
      if is_in_the_way(horse, solution, board.seating) { board.can_lift(horse) }
    }
  }
}

spec fn is_as_near(one: Seating, two: Seating, placed: Seating) -> Bool {
  moves_to(one, placed) == moves_to(two, placed) and keeps(one, placed) == keeps(two, placed)
}

proof fn same_moves(one: Seating, two: Seating, placed: Seating) {
  require one == two
  claim is_as_near(one, two, placed)

  count_same(
    placed.entry_list(),
    seat => one.get(seat.key) != seat.value,
    seat => two.get(seat.key) != seat.value,
  )
}

// A part of a solution wins only if it's all of it.
proof fn is_whole_solution(puzzle: Puzzle, solution: Seating, placed: Seating) {
  require puzzle.is_won_by(solution), keeps(solution, placed)
  claim puzzle.is_won_by(placed) == keeps(placed, solution)

  if keeps(placed, solution) {
    prove every pole: Pole { solution.get(pole) == placed.get(pole) }
    ride.same_leaps(
      Gate { count: puzzle.opening },
      solution,
      placed,
      solution.keys(),
      placed.keys(),
    )
    prove puzzle.is_arranged(placed)
  }
}
