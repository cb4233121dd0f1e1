import random
import ./model
import ./wishes { Wish }

// Five horses on five or six poles of either ring, with up to two bolted and up to three wishes.
fn random_puzzle(seed: u64) -> Puzzle {
  var rng = random.new(seed), horses = rng.sample(Horse.all, 5)
  pole_count = rng.between(5, 6)
  poles = rng.sample(Pole.all, pole_count)
  var bolted: Seating = Map(), wishes = List<Wish>()
  for i in 0..rng.below(3) { bolted[poles[i]] = horses[i] }
  for _ in 0..rng.below(4) {
    rng.shuffle(edit horses)
    wishes.push(match rng.below(4) {
      0 => :follows(horses[0], horses[1])
      1 => :last(horses[0])
      2 => :on_turn(horses[0], rng.between(1, 5))
      else => :before(horses[0], horses[1])
    })
  }

  Puzzle { title: "", story: "", poles, horses, bolted, opening: rng.below(10), wishes }
}

test "the solver finds the same solutions as trying every arrangement" (seed: u64) {
  puzzle = random_puzzle(seed)
  expected = model.arrangements(puzzle).filter(seating => model.wins(puzzle, seating))
  found = solutions(puzzle)
  expect found.size == expected.size
  expect expected.all(seating => found.has(seating))
}

test "a solution lists its horses in the order that they leave" (seed: u64) {
  puzzle = random_puzzle(seed)
  for seating in solutions(puzzle).first_items(3) {
    expect seating.values() == model.escape(seating, puzzle.opening).map(((_, horse)) => horse)
  }
}

test "wishes that contradict each other have no solution" {
  puzzle = Puzzle {
    title: "",
    story: "",
    poles: [:a, :b],
    horses: [:clover, :pip],
    opening: 0,
    wishes: [:follows(:pip, :clover), :last(:clover)],
  }

  expect solutions(puzzle).is_empty()
}
