import random
import ./levels { Level }
import ./model
import ./samples

const two_solutions: List<Seating> = [
  Map.of_pairs([(Pole.b, Horse.clover), (:a, :pip), (:c, :major)]),
  Map.of_pairs([(Pole.c, Horse.clover), (:b, :pip), (:d, :major)]),
]

fn hint_for(placed: List<(Pole, Horse)>) -> Hint { next_hint(Map.of_pairs(placed), two_solutions) }

test hint_for {
  []                                        => :put(:clover, :b)
  [(:d, :major)]                            => :put(:clover, :c)
  [(:c, :clover), (:d, :major)]             => :put(:pip, :b)
  [(:c, :clover), (:d, :major), (:b, :pip)] => :ready
  [(:c, :clover), (:d, :major), (:a, :pip)] => :lift(:pip, 1)
  [(:d, :clover), (:a, :major)]             => :lift(:clover, 2)
}

// Any number of the loose horses is as likely to be placed as any other.
fn random_start(puzzle: Puzzle, seed: u64) -> Board {
  var rng = random.new(seed)
  chance = rng.float()
  samples.scattered(puzzle, chance, edit rng)
}

test "following hints wins from any start, and lifts only as many as the first one said" (
  level: Level,
  seed: u64,
) {
  var board = random_start(levels.puzzle_at(level), seed)
  solutions = solver.solutions(board.puzzle)
  to_move = if next_hint(board.seating, solutions) is :lift(_, count) { count } else { 0 }
  for left in reverse 1..=to_move {
    :lift(horse, count) = next_hint(board.seating, solutions) else panic("expected a lift")
    expect count == left
    board.lift(horse)
  }

  for _ in 0..board.waiting().size {
    :put(horse, pole) = next_hint(board.seating, solutions) else panic("expected a put")
    expect board.waiting().has(horse)
    board.put(horse, pole)
  }

  expect next_hint(board.seating, solutions) == :ready
  expect model.wins(board.puzzle, board.seating)
}

// Follows the hints to the end, and judges each by the model's list of winning arrangements.
fn check_each_hint(take board: Board, winners: [Seating]) {
  for _ in 0..=2 * board.puzzle.horses.size {
    placed = board.seating
    fewest = winners.map(winner => moved(placed, winner)).min() else panic("it can be won")
    nearest = winners.filter(winner => moved(placed, winner) == fewest)
    match for_board(board) {
      :lift(horse, to_move) => {
        expect to_move == fewest and fewest > 0
        board.lift(horse)
        expect nearest.any(winner => moved(board.seating, winner) == fewest - 1)
      }
      :put(horse, pole) => {
        expect fewest == 0
        waiting = board.waiting()
        expect nearest.any(winner => {
          soonest =
            model.escape(winner, board.puzzle.opening).first_where(leap => waiting.has(leap.1))
          winner.get(pole) == horse and soonest?.1 == horse
        })

        board.put(horse, pole)
      }
      :ready => {
        expect winners.has(placed) and board.ride().broken is none
        return
      }
    }
  }

  panic("the hints go round in circles")
}

fn moved(placed: Seating, winner: Seating) -> Int {
  placed.count((pole, horse) => winner.get(pole) != horse)
}

test "where several solutions compete, hints lead to a nearest one" (seed: u64, start: u64) {
  var puzzle = samples.random_puzzle(seed)
  var winners = model.winners(puzzle)
  while winners.size < 2 {
    puzzle = Puzzle { ..puzzle, wishes: puzzle.wishes[1..] }
    winners = model.winners(puzzle)
  }

  check_each_hint(random_start(puzzle, start), winners)
  expect following_hints_wins(random_start(puzzle, start))
}

test "so they do from every start of a puzzle with a spare pole in the other ring" {
  puzzle = Puzzle {
    poles: [:a, :b, :c, :d, :x],
    horses: [:rosie, :sprout, :kite, :major],
    bolted: Map.of_pairs([(Pole.b, Horse.major)]),
    opening: 2,
    wishes: [:follows(:sprout, :rosie), :before(:kite, :major)],
  }

  winners = model.winners(puzzle)
  expect winners.size > 1
  for seating in model.arrangements(puzzle) {
    for left_off in 0..8 {
      var board = Board.new(puzzle)
      for i, seat in seating.entry_list()[1..] {
        if (left_off >> i) % 2 == 0 { board.put(seat.value, seat.key) }
      }

      check_each_hint(board, winners)
    }
  }
}
