// Puzzles for tests. Unlike the game's own, most of these can be won in many ways.
import random
import ./horses { Horse }
import ./poles { Pole, Seating }
import ./puzzle { Puzzle }
import ./wishes { Wish }

// Five horses on five or six poles of either ring, with up to two bolted and up to three wishes.
pub fn random_puzzle(seed: u64) -> Puzzle {
  var rng = random.new(seed), horses = rng.sample(Horse.all, 5)
  pole_count = rng.between(5, 6)
  poles = rng.sample(Pole.all, pole_count)
  var bolted: Seating = Map(), wishes = List<Wish>()
  for i in 0..rng.below(3) { bolted[poles[i]] = horses[i] }
  for _ in 0..rng.below(4) {
    rng.shuffle(edit horses)
    wishes.push(match rng.below(4) {
      0 => :follows(horses[0], horses[1])
      1 => :last(horses[0])
      2 => :on_turn(horses[0], rng.between(1, 5))
      else => :before(horses[0], horses[1])
    })
  }

  Puzzle { title: "", story: "", poles, horses, bolted, opening: rng.below(10), wishes }
}
