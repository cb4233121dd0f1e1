// What a puzzle gives the player.
import ./horses { Count, Horse }
import ./poles { Pole, Seating }
import ./wishes { Wish }

// There may be more poles than horses. Those that are left over stay empty.
pub data Puzzle {
  title: Text,
  story: Text,
  poles: List<Pole>,
  horses: List<Horse>,
  bolted: Seating = Map(),  // The player can't move these horses.
  opening: Count,           // How many horses go by before the first one leaps.
  wishes: List<Wish>,
}
  where fits(bolted, poles, horses),
    wishes.all(wish => horses.has(wish.owner())),
    has_each_once(poles),
    has_each_once(horses)

fn has_each_once<T: Equal>(items: [T]) -> Bool {
  every i in 0..items.size {
    every j in 0..i { items[i] != items[j] }
  }
}

// Whether the seating uses only these poles and horses, and has no horse on two poles.
pub fn fits(seating: Seating, poles: [Pole], horses: [Horse]) -> Bool {
  seating.all((pole, horse) => {
    poles.has(pole)
      and horses.has(horse)
      and seating.all((other_pole, other) => other != horse or other_pole == pole)
  })
}
