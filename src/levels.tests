import ./model
import ./solver

expect puzzles.size == level_count

test "every puzzle has a solution, and just one order of leaving" {
  puzzle = puzzle_at(each(1..=level_count))
  found = solver.solutions(puzzle)
  expect not found.is_empty()
  for seating in found {
    expect model.wins(puzzle, seating)
    expect seating.values() == found[0].values()
  }
}

test "trying every arrangement finds no other solution" {
  puzzle = puzzle_at(each(1..=level_count))
  expect model.winners(puzzle).size == solver.solutions(puzzle).size
}

test "no puzzle lists a horse or a pole twice" {
  puzzle = puzzle_at(each(1..=level_count))
  expect Set.of(puzzle.horses).size == puzzle.horses.size
  expect Set.of(puzzle.poles).size == puzzle.poles.size
}
