// A whole line's put, take or swap. Each returns a new board, so one that's refused moves nothing.
import ./board { Board, Refusal }
import ./horses { Horse }
import ./naming { BadLetter, Name, can_only_mean, horse_to_move }
import ./poles { Pole }
import ./puzzle { keeps }

// A put would leave both of these horses on the pole.
pub data Clash { pole: Pole, first: Horse, second: Horse }

// Whether a player who rereads the line would agree.
pub spec fn Clash.is_true_of(self, seats: [(Horse, Pole)]) -> Bool {
  @first != @second and ends_on(seats, @first, @pole) and ends_on(seats, @second, @pole)
}

// Whether this is the last pole that the line gives the horse.
spec fn ends_on(seats: [(Horse, Pole)], horse: Horse, pole: Pole) -> Bool {
  any at in 0..seats.size {
    seats[at] == (horse, pole) and every later in at + 1..seats.size { seats[later].0 != horse }
  }
}

// Whether the line names only loose horses and this carousel's poles, and would leave no two horses
// on one pole.
pub spec fn can_place(seats: [(Horse, Pole)], board: Board) -> Bool {
  (every seat in seats { board.is_loose(seat.0) and board.puzzle.poles.has(seat.1) })
    and every (horse, pole) in seats {
      if ends_on(seats, horse, pole) {
        (every other: Horse { other == horse or not ends_on(seats, other, pole) })
          and if board.seating.get(pole) is some(holder) { seats.any(seat => seat.0 == holder) }
      }
    }
}

// Whether each named horse is on the last pole that it was given, and every other is where it was.
pub spec fn has_placed(seats: [(Horse, Pole)], before: Board, after: Board) -> Bool {
  (every seat in seats { after.is_placed(seat.0) })
    and (every pole, horse in before.seating {
      seats.any(seat => seat.0 == horse) or after.seating.get(pole) == horse
    })
    and every pole, horse in after.seating {
      ends_on(seats, horse, pole)
        or (before.seating.get(pole) == horse and not seats.any(seat => seat.0 == horse))
    }
}

// Whether each name can only mean one horse, and just those horses came off their poles.
pub spec fn has_lifted(names: [Name], before: Board, after: Board) -> Bool {
  keeps(before.seating, after.seating)
    and (every name in names {
      any _, horse in before.seating { can_only_mean(name, horse, before) }
    })
    and every pole, horse in before.seating {
      after.seating.has(pole) == (not names.any(name => can_only_mean(name, horse, before)))
    }
}

// Whether each name can only mean one horse, and just those two changed places.
pub spec fn has_swapped(first: Name, second: Name, before: Board, after: Board) -> Bool {
  any one: Horse {
    any other: Horse {
      can_only_mean(first, one, before)
        and can_only_mean(second, other, before)
        and every pole: Pole {
          had = before.seating.get(pole)
          after.seating.get(pole)
            == if had == one { other } else if had == other { one } else { had }
        }
    }
  }
}

// The named horses all step off first, so that they can take each other's poles. That's when a
// bolted one is refused. Then the line is followed from left to right, up to its first fault. A
// horse gets on whenever it's given its last pole, and steps off whenever it's given another.
//
// Skipping to each horse's last pole would end the same way, but would change two answers:
// - Of two horses that would end on one pole, the one that's on it by then is named first. That's
//   Clover in `clover a pip a clover a`, but Pip in `clover a clover b pip a clover a`.
// - Getting on and off sets the order of the seating, by which a hint picks a horse to take off.
pub fn with_placed(take board: Board, seats: [(Horse, Pole)]) -> Board {
  claim succeeds == can_place(seats, old board)
  claim if succeeds { has_placed(seats, old board, result) }
  claim if fails Refusal(reason) { reason.is_true_of(old board) }
  claim if fails Clash(clash) { clash.is_true_of(seats) }

  last_poles = last_pole_of_each(seats)
  prove every horse: Horse { last_poles.has(horse) == seats.any(seat => seat.0 == horse) }
  step_off(edit board, last_poles.keys())
  for at, (horse, pole) in seats {
    invariant identical(board.puzzle, (old board).puzzle)
    invariant every seat in seats[..at] {
      (old board).is_loose(seat.0) and board.puzzle.poles.has(seat.1)
    }

    invariant every seat in seats[..at] {
      board.is_placed(seat.0) or any later in at..seats.size { seats[later].0 == seat.0 }
    }

    invariant every taken, other in (old board).seating {
      seats.any(seat => seat.0 == other) or board.seating.get(taken) == other
    }

    invariant every taken, other in board.seating {
      ends_on(seats, other, taken)
        or ((old board).seating.get(taken) == other and not seats.any(seat => seat.0 == other))
    }

    board.check_horse(horse)
    board.check_pole(pole)
    last_pole = last_poles[horse]
    holder = board.seating.get(last_pole)
    if pole != last_pole {
      if holder == horse { board.lift(horse) }
      continue
    }

    // If this line put the other horse there, the player has never seen it on that pole.
    if holder is some(other) and other != horse and last_poles.has(other) {
      fail Clash { pole, first: other, second: horse }
    }

    board.put(horse, pole)
  }

  board
}

fn last_pole_of_each(seats: [(Horse, Pole)]) -> Map<Horse, Pole> {
  claim every horse: Horse {
    every pole: Pole { (result.get(horse) == pole) == ends_on(seats, horse, pole) }
  }

  claim every seat in seats { result.has(seat.0) }

  var last_poles = Map<Horse, Pole>()
  for at, (horse, pole) in seats {
    invariant every seat in seats[..at] { last_poles.has(seat.0) }
    invariant every named: Horse {
      every last: Pole {
        (last_poles.get(named) == last) == ends_on(seats[..at], named, last)
      }
    }

    last_poles[horse] = pole
  }

  last_poles
}

// Each name is read against the board as it was before the line, so a horse may be named twice.
pub fn with_lifted(take board: Board, names: [Name]) -> Board {
  claim if succeeds {
    has_lifted(names, old board, result) and identical(result.puzzle, old board.puzzle)
  }

  claim if fails Refusal(reason) { reason.is_true_of(old board) }
  claim if fails BadLetter(reason) { reason.is_true_of(old board) }

  named = Set.of(names.map(name => horse_to_move(name, board)))
  step_off(edit board, named.keys())
  board
}

pub fn with_swapped(take board: Board, first: Name, second: Name) -> Board {
  claim if succeeds {
    has_swapped(first, second, old board, result) and identical(result.puzzle, old board.puzzle)
  }

  claim if fails Refusal(reason) { reason.is_true_of(old board) }
  claim if fails BadLetter(reason) { reason.is_true_of(old board) }

  board.swap(horse_to_move(first, board), horse_to_move(second, board))
  board
}

// Takes each of these horses off its pole, if it's on one.
fn step_off(edit board: Board, horses: [Horse]) {
  claim identical(board.puzzle, old board.puzzle) and keeps(old board.seating, board.seating)
  claim if fails reason {
    reason is :bolted(horse) and horses.has(horse) and reason.is_true_of(old board)
  }

  claim if succeeds {
    every pole, horse in old board.seating { board.seating.has(pole) == (not horses.has(horse)) }
  }

  for at, horse in horses {
    invariant identical(board.puzzle, (old board).puzzle)
    invariant keeps((old board).seating, board.seating)
    invariant every pole, other in (old board).seating {
      board.seating.has(pole) == (not horses[..at].has(other))
    }

    if board.pole_of(horse) is not none { board.lift(horse) }
  }
}
