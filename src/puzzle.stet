// What a puzzle gives the player.
import ./horses { Count, Horse }
import ./poles { Pole, Seating }
import ./ride { counted_out, order_of }
import ./wishes { Wish, is_met }

// There may be more poles than horses. Those that are left over stay empty.
pub data Puzzle {
  title: Text = "",  // A puzzle that's made or dealt has no title or story.
  story: Text = "",
  poles: List<Pole>,
  horses: List<Horse>,
  bolted: Seating = Map(),  // The player can't move these horses.
  opening: Count,           // How many horses go by before the first one leaps.
  wishes: List<Wish>,
}
  where fits(bolted, poles, horses),
    wishes.all(wish => horses.has(wish.owner())),
    has_each_once(poles),
    has_each_once(horses)

fn has_each_once<T: Equal>(items: [T]) -> Bool {
  every i in 0..items.size {
    every j in 0..i { items[i] != items[j] }
  }
}

// Whether it has this opening count, and the original's poles, horses, bolts and wishes in order.
pub spec fn Puzzle.is_recount_of(self, original: Puzzle, opening: Count) -> Bool {
  @opening == opening
    and @poles == original.poles
    and @horses == original.horses
    and identical(@bolted, original.bolted)
    and @wishes == original.wishes
}

// With another count it's the player's own puzzle, so it loses any title and story.
pub fn Puzzle.with_opening(self, opening: Count) -> Puzzle {
  claim result.is_recount_of(self, opening)

  Puzzle { ..self, title: "", story: "", opening }
}

// Whether the seating uses only these poles and horses, and has no horse on two poles.
pub fn fits(seating: Seating, poles: [Pole], horses: [Horse]) -> Bool {
  seating.all((pole, horse) => {
    poles.has(pole)
      and horses.has(horse)
      and seating.all((other_pole, other) => other != horse or other_pole == pole)
  })
}

// Whether every horse that's placed is on the same pole in the seating.
pub spec fn keeps(seating: Seating, placed: Seating) -> Bool {
  every pole, horse in placed { seating.get(pole) == horse }
}

// Whether the seating has only this puzzle's poles and horses, and no horse twice.
pub spec fn Puzzle.has_room_for(self, seating: Seating) -> Bool {
  every pole, horse in seating {
    @poles.has(pole)
      and @horses.has(horse)
      and every other_pole, other in seating { other != horse or other_pole == pole }
  }
}

// Whether each of the puzzle's horses is on one of its poles, with the bolted ones where they
// began.
pub spec fn Puzzle.is_arranged(self, seating: Seating) -> Bool {
  fits(seating, @poles, @horses) and keeps(seating, @bolted) and every horse in @horses {
    any pole in @poles { seating.get(pole) == horse }
  }
}

// What it means to win. The ride, the solver and the hints are all judged by this.
pub spec fn Puzzle.is_won_by(self, seating: Seating) -> Bool {
  opaque
  @is_arranged(seating)
    and every wish in @wishes { is_met(wish, order_of(counted_out(seating, @opening))) }
}

// Two seatings are the same if they have the same horses on the same poles.
pub spec fn all_differ(seatings: [Seating]) -> Bool {
  every j in 0..seatings.size {
    every i in 0..j { seatings[i] != seatings[j] }
  }
}

// Whether the list has each winning arrangement once, and nothing else.
pub spec fn Puzzle.is_won_by_just(self, winners: [Seating]) -> Bool {
  all_differ(winners)
    and (every seating in winners { @is_won_by(seating) })
    and every seating: Seating {
      if @is_won_by(seating) { winners.has(seating) }
    }
}

pub spec fn Puzzle.has_winner_count(self, count: Int) -> Bool {
  opaque
  any winners: List<Seating> { @is_won_by_just(winners) and winners.size == count }
}
