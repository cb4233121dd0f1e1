// What holds for every kind of move.
import random
import /src/horses { Horse }
import /src/levels { Level }
import /src/model
import /src/poles { Pole, Seating }
import /src/puzzle { Puzzle }
import ./player { Player }

test "a refused line says why, and none of it is done" {
  (line, answer) = each(
    ("clover b dahlia a", "Pole A isn't empty: Pip is on it.\nNone of them was moved."),
    ("clover b kite c", "Kite isn't in this puzzle.\nNone of them was moved."),
    ("clover b dahlia", "Give each horse a pole, as in: pip a clover b"),
    ("pip h", "This carousel has no pole H."),
    ("take pip major", "Major is bolted on, and can't be moved.\nNone of them was moved."),
    ("take pip clover", "Clover isn't on a pole.\nNone of them was moved."),
    ("ride", "Nobody gets left behind. Still to place: Clover, Dahlia, Button"),
  )
  var player = Player.new(2)
  expect player.play(["pip a", line]) == answer
  expect player.game.board.seating == Map.of_pairs([(Pole.a, Horse.pip), (:e, :major)])
}

// Returns a line to type, and the model's seating after it. Now and then the line names a horse or
// a pole that isn't in the puzzle.
fn random_move(puzzle: Puzzle, seating: Seating, edit rng: random.Rng) -> (Text, Seating?) {
  is_stray = rng.below(8) == 0
  horses: List<Horse> = if is_stray { Horse.all } else { puzzle.horses }
  poles: List<Pole> = if is_stray { Pole.all } else { puzzle.poles }
  var seats = List<(Horse, Pole)>()
  for _ in 0..rng.between(1, 3) {
    seats.push((horses[rng.below(horses.size)], poles[rng.below(poles.size)]))
  }

  named = seats.map(seat => seat.0)
  (first, last) = (named[0], named[named.size - 1])
  match rng.below(20) {
    0 => ("clear", puzzle.bolted)
    1..=2 => ("take {named.map(horse => horse.name).join(" ")}", model.lift(puzzle, seating, named))
    3..=6 => ("swap {first.name} {last.name}", model.swap_horses(puzzle, seating, first, last))
    else => (
      seats.map(seat => "{seat.0.name} {seat.1.name}").join(" "),
      model.put(puzzle, seating, seats),
    )
  }
}

test "typed moves are made, refused and drawn as the model says" (level: Level, seed: u64) {
  var player = Player.new(level), rng = random.new(seed)
  puzzle = levels.puzzle_at(level)
  var seating = puzzle.bolted
  for _ in 0..40 {
    (line, moved) = random_move(puzzle, seating, edit rng)
    answer = player.play([line])
    expect answer.contains("GATE") == (moved is not none)
    if moved is some(next) {
      seating = next
      for pole in puzzle.poles {
        expect answer.contains(" {pole.letter} {seating.get(pole)?.title else "____"}")
      }
    }

    expect player.game.board.seating == seating
  }
}
