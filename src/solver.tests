import ./model
import ./samples { random_puzzle }

test "the solver finds the same solutions as trying every arrangement" (seed: u64) {
  puzzle = random_puzzle(seed)
  expected = model.winners(puzzle)
  found = solutions(puzzle)
  expect found.size == expected.size
  expect expected.all(seating => found.has(seating))
}

test "a solution lists its horses in the order that they leave" (seed: u64) {
  puzzle = random_puzzle(seed)
  for seating in solutions(puzzle).first_items(3) {
    expect seating.values() == model.escape(seating, puzzle.opening).map(((_, horse)) => horse)
  }
}

test "wishes that contradict each other have no solution" {
  puzzle = Puzzle {
    poles: [:a, :b],
    horses: [:clover, :pip],
    opening: 0,
    wishes: [:follows(:pip, :clover), :last(:clover)],
  }

  expect solutions(puzzle).is_empty()
}
