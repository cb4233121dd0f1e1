// Which horse the player means in a take or a swap, where a lone letter may be a pole's.
import ./board { Board }
import ./horses { Horse, Letter }
import ./poles { Pole }

pub type Name = horse(Horse) | letter(Letter)

// Why a lone letter names no horse.
pub type BadLetter =
  | no_such_initial(Letter)
  | empty_pole(Pole)
  | ambiguous(Horse, Pole)  // It could be either.

// Whether a player who looks at this board would agree with the reason.
pub spec fn BadLetter.is_true_of(self, board: Board) -> Bool {
  match self {
    :no_such_initial(letter) => every horse: Horse { horse.initial() != letter }
    :empty_pole(pole) => board.puzzle.poles.has(pole) and not board.seating.has(pole)
    :ambiguous(horse, pole) => board.puzzle.horses.has(horse)
      and board.puzzle.poles.has(pole)
      and horse.initial() == pole.initial()
      and board.seating.get(pole) != horse
  }
}

// Whether the name is the horse's own, or is a letter that means it both as an initial and as a
// pole, so far as this puzzle has either.
pub spec fn can_only_mean(name: Name, horse: Horse, board: Board) -> Bool {
  match name {
    :horse(named) => named == horse
    :letter(letter) => (horse.initial() == letter
        or board.puzzle.poles.any(pole => pole.initial() == letter))
      and (every other in board.puzzle.horses { other.initial() != letter or other == horse })
      and every pole in board.puzzle.poles {
        pole.initial() != letter or board.seating.get(pole) == horse
      }
  }
}

// Fails unless the horse can be taken off, so that the leftmost fault in a line is the one that's
// reported, whatever its kind.
pub fn horse_to_move(name: Name, board: Board) -> Horse {
  claim if succeeds {
    can_only_mean(name, result, board) and board.can_lift(result)
  }

  // No name is refused that leaves no doubt, if its horse can move.
  claim every horse: Horse {
    if can_only_mean(name, horse, board) and board.can_lift(horse) { succeeds and result == horse }
  }

  horse = match name {
    :horse(named) => named
    :letter(letter) => read_letter(letter, board)
  }

  _ = board.find_liftable(horse)
  horse
}

fn read_letter(letter: Letter, board: Board) -> Horse {
  namesake = Horse.all.first_where(horse => horse.initial() == letter)
  pole = board.puzzle.poles.first_where(each => each.initial() == letter)
    else return namesake else fail BadLetter.no_such_initial(letter)
  seated = board.seating.get(pole)
  if namesake is some(horse) and board.puzzle.horses.has(horse) and seated != horse {
    fail BadLetter.ambiguous(horse, pole)
  }

  seated else fail BadLetter.empty_pole(pole)
}
