// Finds every winning arrangement. It follows the ride, and only chooses a pole's horse when the
// count lands there, so it can drop an attempt at the first leap that breaks a wish.
part proofs/solver

import ./horses { Horse }
import ./poles { Pole, Seating }
import ./puzzle { Puzzle, all_differ, keeps }
import ./ride { Gate, counted_out, horse_on, order_of }
import ./wishes { has_no_repeats, is_broken_at, is_met }

// An escape that has broken no wish so far.
type Attempt {
  gate: Gate,
  occupied: List<Pole>,      // The poles whose horses are yet to leap.
  loose: List<Horse>,        // The horses that are yet to be given a pole.
  seating: Seating = Map(),  // The horses that have leapt, in that order.
}
  claim @occupied.all_distinct(pole => pole)

// A winning arrangement, whose entries are in the order that its horses leave.
pub spec fn is_solution(puzzle: Puzzle, seating: Seating) -> Bool {
  puzzle.is_won_by(seating) and seating.values() == order_of(counted_out(seating, puzzle.opening))
}

pub fn solutions(puzzle: Puzzle) -> List<Seating> {
  claim terminates

  // All that's found wins, and nothing that wins is missed.
  claim every seating in result { is_solution(puzzle, seating) }
  claim every seating: Seating {
    if puzzle.is_won_by(seating) { result.has(seating) }
  }

  // None is found twice, so the list's size is how many there are.
  claim all_differ(result)

  loose = puzzle.horses.filter(horse => not puzzle.bolted.values().has(horse))
  free = puzzle.poles.filter(pole => not puzzle.bolted.has(pole))
  gate = Gate { count: puzzle.opening }
  var found = List<Seating>()

  // Empty poles change the count from the start, so they have to be chosen first.
  choices = selections(free, loose.size)
  proof winners_are_selected(puzzle, free, loose)
  for at, used in choices {
    invariant every seating in found { is_solution(puzzle, seating) }
    invariant every seating: Seating {
      if puzzle.is_won_by(seating) and choices[..at].has(free.filter(pole => seating.has(pole))) {
        found.has(seating)
      }
    }

    invariant all_differ(found)
    invariant every seating in found {
      any earlier in 0..at { uses_just(seating, choices[earlier], free) }
    }

    start = Attempt { gate, occupied: puzzle.bolted.keys() + used, loose: copy loose }
    proof starts_on_course(puzzle, start, free, used)
    proof starts_afresh(puzzle, start, free, choices, at, found)
    finish(puzzle, start, edit found)
  }

  found
}

// Every way to choose `size` of the poles.
fn selections(poles: [Pole], size: Size) -> List<List<Pole>> {
  proved require poles.all_distinct(pole => pole)
  claim every used in result {
    used.size == size and used.all_distinct(pole => pole) and every pole in used { poles.has(pole) }
  }

  claim every seating: Seating {
    if poles.count(pole => seating.has(pole)) == size {
      result.has(poles.filter(pole => seating.has(pole)))
    }
  }

  claim are_different_sets(result)

  if size == 0 { return [[]] }
  first = poles.first() else return []
  selections(poles[1..], size - 1).map(rest => [first] + rest) + selections(poles[1..], size)
}

// Adds to `found` each solution that begins with this attempt.
fn finish(puzzle: Puzzle, attempt: Attempt, edit found: List<Seating>) {
  proved require attempt.is_on_course(puzzle)
  proved require every seating in found { is_solution(puzzle, seating) }
  proved require all_differ(found), every seating in found { not attempt.leads_to(seating) }
  claim terminates
  claim all_differ(found) and attempt.has_added(old found, found)
  claim every seating in found { is_solution(puzzle, seating) }
  claim every seating: Seating {
    if (old found).has(seating) or attempt.can_win_as(puzzle, seating) { found.has(seating) }
  }

  decreases attempt.occupied.size

  if attempt.occupied.is_empty() {
    proof finished_attempt_wins(puzzle, attempt)
    proof finished_attempt_is_new(attempt, found)
    found.push(attempt.seating)
    return
  }

  pole = attempt.gate.landing(attempt.occupied)
  candidates: List<Horse> = if puzzle.bolted.get(pole) is some(horse) {
    [horse]
  } else {
    attempt.loose
  }

  gone = attempt.seating.values()
  is_last = attempt.occupied.size == 1
  proof winners_are_tried(puzzle, attempt, pole)
  prove candidates.all_distinct(horse => horse)
  for at, horse in candidates {
    invariant every seating: Seating {
      if (old found).has(seating)
          or (attempt.can_win_as(puzzle, seating)
            and candidates[..at].has(horse_on(seating, pole))) {
        found.has(seating)
      }
    }

    invariant all_differ(found) and attempt.has_added(old found, found)
    invariant every i in (old found).size..found.size {
      candidates[..at].has(horse_on(found[i], pole))
    }

    if puzzle.wishes.any(wish => wish.is_broken_by(gone, horse, is_last)) { continue }
    next = attempt.after(horse, pole)
    proof stays_on_course(puzzle, attempt, next, horse, pole)
    finish(puzzle, next, edit found)
  }
}

fn Attempt.after(self, horse: Horse, pole: Pole) -> Attempt {
  claim if not @seating.has(pole) { result.follows(self, horse, pole) }

  var seating = @seating
  seating[pole] = horse
  Attempt {
    gate: @gate.after(horse, pole),
    occupied: @occupied.filter(other => other != pole),
    loose: @loose.filter(other => other != horse),
    seating,
  }
}
