// A puzzle as the player has arranged it so far, and the moves that change it.
import ./horses { Count, Horse }
import ./poles { Pole, Seating }
import ./puzzle { Puzzle, keeps }
import ./ride { Leap, counted_out, order_of }
import ./wishes { Broken, first_broken, has_no_repeats, is_broken_at, is_met }

pub type Board { pub readonly puzzle: Puzzle, pub readonly seating: Seating }
  claim every pole, horse in @seating { @puzzle.poles.has(pole) and @puzzle.horses.has(horse) }
  // No horse is on two poles.
  claim every pole, horse in @seating {
    every other_pole, other in @seating { other != horse or other_pole == pole }
  }
  // A bolted horse never moves.
  claim every pole, horse in @puzzle.bolted { @seating.get(pole) == horse }

// Why the board won't make a move, or won't ride.
pub type Refusal =
  | no_such_horse(Horse)
  | no_such_pole(Pole)
  | bolted(Horse)
  | occupied(Pole, Horse)
  | not_placed(Horse)
  | still_waiting(List<Horse>)

// Whether a player who looks at this board would agree with the reason.
pub spec fn Refusal.is_true_of(self, board: Board) -> Bool {
  match self {
    :no_such_horse(horse) => not board.puzzle.horses.has(horse)
    :no_such_pole(pole) => not board.puzzle.poles.has(pole)
    :bolted(horse) => any _, bolted in board.puzzle.bolted { bolted == horse }
    :occupied(pole, horse) => board.seating.get(pole) == horse
    :not_placed(horse) => not board.is_placed(horse)
    :still_waiting(horses) => every horse: Horse {
      horses.has(horse) == (board.puzzle.horses.has(horse) and not board.is_placed(horse))
    }
  }
}

// The player has won if no wish is broken.
pub data Outcome { leaps: List<Leap>, broken: Broken? }

pub fn Board.new(puzzle: Puzzle) -> Board {
  claim identical(result.puzzle, puzzle) and result.seating == puzzle.bolted

  Board { puzzle, seating: puzzle.bolted }
}

pub spec fn Board.is_placed(self, horse: Horse) -> Bool {
  any _, other in @seating { other == horse }
}

// Whether the horse is in this puzzle, and isn't bolted.
pub spec fn Board.is_loose(self, horse: Horse) -> Bool {
  @puzzle.horses.has(horse) and every _, bolted in @puzzle.bolted { bolted != horse }
}

pub spec fn Board.can_put(self, horse: Horse, pole: Pole) -> Bool {
  @is_loose(horse)
    and @puzzle.poles.has(pole)
    and (not @seating.has(pole) or @seating.get(pole) == horse)
}

pub spec fn Board.can_lift(self, horse: Horse) -> Bool { @is_loose(horse) and @is_placed(horse) }

pub fn Board.pole_of(self, horse: Horse) -> Pole? {
  claim if result is some(pole) { @seating.get(pole) == horse }
  claim if result is none {
    every _, other in @seating { other != horse }
  }

  @puzzle.poles.first_where(pole => @seating.get(pole) == horse)
}

// The horses that have no pole yet.
pub fn Board.waiting(self) -> List<Horse> {
  claim every horse: Horse {
    result.has(horse) == (@puzzle.horses.has(horse) and not @is_placed(horse))
  }

  @puzzle.horses.filter(horse => @pole_of(horse) is none)
}

pub fn Board.check_horse(self, horse: Horse) {
  if not @puzzle.horses.has(horse) { fail Refusal.no_such_horse(horse) }
}

pub fn Board.check_pole(self, pole: Pole) {
  if not @puzzle.poles.has(pole) { fail Refusal.no_such_pole(pole) }
}

// Returns where the horse is now, or fails if the player can't move it.
fn Board.find_movable(self, horse: Horse) -> Pole? {
  @check_horse(horse)
  pole = try @pole_of(horse)
  if @puzzle.bolted.has(pole) { fail Refusal.bolted(horse) }
  pole
}

// Returns the horse's pole, or fails if the player can't take it off one.
pub fn Board.find_liftable(self, horse: Horse) -> Pole {
  @find_movable(horse) else fail Refusal.not_placed(horse)
}

// Puts a horse on an empty pole. If it was on another, it leaves that one.
pub fn Board.put(edit self, horse: Horse, pole: Pole) {
  claim succeeds == (old self).can_put(horse, pole)
  claim identical(@puzzle, old @puzzle)
  claim if fails { identical(self, old self) } else { @seating.get(pole) == horse }
  claim every other_pole, other in old @seating {
    other == horse or @seating.get(other_pole) == other
  }

  claim every other_pole, other in @seating {
    other_pole == pole or (old @seating).get(other_pole) == other
  }

  claim if succeeds {
    @seating.size == old @seating.size + Int(not (old self).is_placed(horse))
  }

  from = @find_movable(horse)
  @check_pole(pole)
  if @seating.get(pole) is some(other) and other != horse { fail Refusal.occupied(pole, other) }
  if from is some(old_pole) { @seating.swap_remove(old_pole) }
  @seating[pole] = horse
}

// Takes a horse off its pole.
pub fn Board.lift(edit self, horse: Horse) {
  claim succeeds == (old self).can_lift(horse)
  claim identical(@puzzle, old @puzzle)
  claim if fails { identical(self, old self) } else { @pole_of(horse) is none }
  claim every pole, other in old @seating { other == horse or @seating.get(pole) == other }
  claim keeps(old @seating, @seating)
  claim if succeeds { @seating.size == old @seating.size - 1 }

  pole = @find_liftable(horse)
  @seating.swap_remove(pole)
}

pub fn Board.swap(edit self, first: Horse, second: Horse) {
  claim succeeds == ((old self).can_lift(first) and (old self).can_lift(second))
  claim identical(@puzzle, old @puzzle)
  claim if fails { identical(self, old self) }

  // The two change places, and every other pole is left as it was.
  claim if succeeds {
    every pole: Pole {
      had = (old @seating).get(pole)
      @seating.get(pole) == if had == first { second } else if had == second { first } else { had }
    }
  }

  first_pole = @find_liftable(first)
  second_pole = @find_liftable(second)
  @seating[first_pole] = second
  @seating[second_pole] = first
}

pub fn Board.clear(edit self) {
  claim identical(@puzzle, old @puzzle) and @seating == @puzzle.bolted

  @seating = @puzzle.bolted
}

pub fn Board.with_opening(self, opening: Count) -> Board {
  Board { puzzle: @puzzle.with_opening(opening), seating: @seating }
}

// Runs the ride, which leaves the board as it is.
pub fn Board.ride(self) -> Outcome {
  claim succeeds == @puzzle.horses.all(horse => @pole_of(horse) is not none)

  // It's the player's seating that rides, from the puzzle's opening count.
  claim if succeeds { result.leaps == counted_out(@seating, @puzzle.opening) }

  // Each horse leaves exactly once.
  claim if succeeds {
    every horse: Horse {
      result.leaps.count(leap => leap.horse == horse) == Int(@puzzle.horses.has(horse))
    }
  }

  // Any arrangement that meets all the wishes wins, and no other does.
  claim if succeeds {
    (result.broken is none)
      == every wish in @puzzle.wishes { is_met(wish, result.leaps.map(leap => leap.horse)) }
  }

  claim (succeeds and result.broken is none) == @puzzle.is_won_by(@seating)

  // The wish that's picked out really isn't met. It was lost at the leap that's named, and no wish
  // was lost sooner.
  claim if succeeds and result.broken is some(broken) {
    broken.wish_at < @puzzle.wishes.size
      and not is_met(@puzzle.wishes[broken.wish_at], order_of(result.leaps))
      and is_broken_at(@puzzle.wishes[broken.wish_at], order_of(result.leaps), broken.leap_at)
      and broken.is_first(@puzzle.wishes, order_of(result.leaps))
  }

  waiting = @waiting()
  if not waiting.is_empty() { fail Refusal.still_waiting(waiting) }
  leaps = ride.escape(@seating, @puzzle.opening)
  order = leaps.map(leap => leap.horse)
  prove every horse: Horse {
    leaps.count(leap => leap.horse == horse) == Int(@puzzle.horses.has(horse))
  } by {
    leaves_with_its_pole(leaps, @seating, horse, @pole_of(horse))
  }

  proof once_each(leaps)
  prove has_no_repeats(order)
  prove every horse in @puzzle.horses { order.has(horse) }
  Outcome { leaps, broken: first_broken(@puzzle.wishes, order) }
}

// A horse that's on at most one pole leaves as often as that pole is emptied.
proof fn leaves_with_its_pole(leaps: [Leap], seating: Seating, horse: Horse, home: Pole?) {
  require every leap in leaps { seating.get(leap.pole) == leap.horse }
  require every pole: Pole { (seating.get(pole) == horse) == (home == pole) }
  claim leaps.count(leap => leap.horse == horse)
    == if home is some(pole) { leaps.count(leap => leap.pole == pole) } else { 0 }
}

proof fn once_each(leaps: [Leap]) {
  require every horse: Horse { leaps.count(leap => leap.horse == horse) <= 1 }
  claim every i in 0..leaps.size {
    every j in 0..i { leaps[i].horse != leaps[j].horse }
  }
}
