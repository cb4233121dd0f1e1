import random
import ./levels { Level }
import ./model

const two_solutions: List<Seating> = [
  Map.of_pairs([(Pole.b, Horse.clover), (:a, :pip), (:c, :major)]),
  Map.of_pairs([(Pole.c, Horse.clover), (:b, :pip), (:d, :major)]),
]

fn hint_for(placed: List<(Pole, Horse)>) -> Hint { next_hint(Map.of_pairs(placed), two_solutions) }

test hint_for {
  []                                        => :put(:clover, :b)
  [(:d, :major)]                            => :put(:clover, :c)
  [(:c, :clover), (:d, :major)]             => :put(:pip, :b)
  [(:c, :clover), (:d, :major), (:b, :pip)] => :ready
  [(:c, :clover), (:d, :major), (:a, :pip)] => :lift(:pip, 1)
  [(:d, :clover), (:a, :major)]             => :lift(:clover, 2)
}

// Puts some or all of the loose horses on poles at random.
fn scattered(level: Level, seed: u64) -> Board {
  var board = Board.new(levels.puzzle_at(level)), rng = random.new(seed)
  loose = board.waiting()
  free = board.puzzle.poles.filter(pole => not board.seating.has(pole))
  size = rng.between(0, loose.size)
  poles = rng.sample(free, size)
  for i, horse in rng.sample(loose, size) { board.put(horse, poles[i]) }
  board
}

test "following hints wins from any start, and lifts only as many as the first one said" (
  level: Level,
  seed: u64,
) {
  var board = scattered(level, seed)
  solutions = solver.solutions(board.puzzle)
  to_move = if next_hint(board.seating, solutions) is :lift(_, count) { count } else { 0 }
  for left in reverse 1..=to_move {
    :lift(horse, count) = next_hint(board.seating, solutions) else panic("expected a lift")
    expect count == left
    board.lift(horse)
  }

  for _ in 0..board.waiting().size {
    :put(horse, pole) = next_hint(board.seating, solutions) else panic("expected a put")
    expect board.waiting().has(horse)
    board.put(horse, pole)
  }

  expect next_hint(board.seating, solutions) == :ready
  expect model.wins(board.puzzle, board.seating)
}
