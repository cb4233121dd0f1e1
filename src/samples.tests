// Random inputs for tests: puzzles, boards, recipes, and lines that a player might type.
import random
import ./board { Board }
import ./horses { Horse }
import ./poles { Pole, Seating }
import ./puzzle { Puzzle }
import ./recipe { Recipe }
import ./wishes { Wish }

// Five horses on five or six poles of either ring, with up to two bolted and up to three wishes.
// Unlike the game's own puzzles, most of these can be won in many ways.
pub fn random_puzzle(seed: u64) -> Puzzle {
  var rng = random.new(seed), horses = rng.sample(Horse.all, 5)
  pole_count = rng.between(5, 6)
  poles = rng.sample(Pole.all, pole_count)
  var bolted: Seating = Map(), wishes = List<Wish>()
  for i in 0..rng.below(3) { bolted[poles[i]] = horses[i] }
  for _ in 0..rng.below(4) {
    rng.shuffle(edit horses)
    wishes.push(match rng.below(4) {
      0 => :follows(horses[0], horses[1])
      1 => :last(horses[0])
      2 => :on_turn(horses[0], rng.between(1, 5))
      else => :before(horses[0], horses[1])
    })
  }

  Puzzle { poles, horses, bolted, opening: rng.below(10), wishes }
}

// A board on which each loose horse has this chance of a pole. They're placed in any order.
pub fn scattered(puzzle: Puzzle, chance: F64, edit rng: random.Rng) -> Board {
  var board = Board.new(puzzle), loose = board.waiting()
  rng.shuffle(edit loose)
  free = puzzle.poles.filter(pole => not puzzle.bolted.has(pole))
  for i, pole in rng.sample(free, loose.size) {
    if rng.chance(chance) { board.put(loose[i], pole) }
  }

  board
}

// One of the items, or now and then one of the strays.
fn usually<T: Copy>(items: [T], strays: [T], edit rng: random.Rng) -> T {
  rng.choice(if rng.below(12) == 0 { strays } else { items }) else panic("there's a choice")
}

// Up to five horses. About half of these are malformed, each in its own way.
pub fn random_recipe(edit rng: random.Rng) -> Recipe {
  var horses = rng.sample(Horse.all.filter(horse => horse != :major), rng.between(1, 4))
  horses.push(usually([Horse.major], Horse.all, edit rng))
  rng.shuffle(edit horses)
  var recipe = Recipe { outer: rng.between(3, 7), inner: rng.below(4), horses }
  recipe.opening = rng.below(10)
  poles = recipe.poles()
  for horse in rng.sample(horses, rng.below(4)) {
    recipe.bolts.push((usually([horse], Horse.all, edit rng), usually(poles, Pole.all, edit rng)))
  }

  for _ in 0..usually([0, 1, 2], [6, 7], edit rng) {
    (one, two) = (usually(horses, Horse.all, edit rng), usually(horses, Horse.all, edit rng))
    recipe.wishes.push(
      if rng.chance(0.5) { :before(one, two) } else { :on_turn(one, rng.between(1, 5)) }
    )
  }

  recipe
}

// The line that a player would type, with the parts in any order that keeps the wishes in theirs.
pub fn make_line(recipe: Recipe, edit rng: random.Rng) -> Text {
  var parts = recipe.wishes.map(wish => match wish {
    :before(earlier, later) => "{later.name} after {earlier.name}"
    :on_turn(horse, turn) => "{horse.name} {turn}"
    else => panic("that wish can't be typed")
  })

  var others: List<Text> = [
    "poles {recipe.outer} {recipe.inner}",
    "count {recipe.opening}",
    "horses {recipe.horses.map(horse => horse.name[..rng.between(1, 3)]).join(" ")}",
  ]
  if not recipe.bolts.is_empty() {
    others.push("bolt {recipe.bolts.map(bolt => "{bolt.0.name} {bolt.1.name}").join(" ")}")
  }

  for part in others { parts.insert(rng.between(0, parts.size), part) }
  "make {parts.join("; ")}"
}

// A line of any kind, with up to three words added or replaced. Most of these are refused.
pub fn jumbled_line(edit rng: random.Rng) -> Text {
  lines = [
    "put Clover on B and pip a .",
    "c b , p a",
    "take pip off , c",
    "take off a and b",
    "swap pip with c",
    "puzzle 4",
    "deal 7 41",
    "count 3",
    "ride",
    "make poles 4 ; horses c , p and m ; bolt m on a , p c ; pip after c ; pip 2",
    "make c after p ; p 2 ; poles 3 ; horses c p m",
  ]
  strays = ", , , and and ; ; . on off with after make take horses Pip q A 3 zebra".words().list()
  var words = lines[rng.below(lines.size)].words().list()
  for _ in 0..rng.below(4) {
    stray = strays[rng.below(strays.size)]
    if rng.chance(0.5) {
      words[rng.below(words.size)] = stray
    } else {
      words.insert(rng.between(0, words.size), stray)
    }
  }

  line = words.join(" ")
  if rng.chance(0.5) { line.replace(" ,", ",").replace(" ;", ";") } else { line }
}
