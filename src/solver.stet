// Finds every winning arrangement. It follows the ride, and only chooses a pole's horse when the
// count lands there, so it can drop an attempt at the first leap that breaks a wish.
import ./horses { Horse }
import ./poles { Pole, Seating }
import ./puzzle { Puzzle }
import ./ride { Gate }

// An escape that has broken no wish so far.
type Attempt {
  gate: Gate,
  occupied: List<Pole>,      // The poles whose horses are yet to leap.
  loose: List<Horse>,        // The horses that are yet to be given a pole.
  seating: Seating = Map(),  // The horses that have leapt, in that order.
}
  claim @occupied.all_distinct(pole => pole)

// Each solution's entries are in the order that its horses leave.
pub fn solutions(puzzle: Puzzle) -> List<Seating> {
  loose = puzzle.horses.filter(horse => not puzzle.bolted.values().has(horse))
  free = puzzle.poles.filter(pole => not puzzle.bolted.has(pole))
  gate = Gate { count: puzzle.opening }
  var found = List<Seating>()

  // Empty poles change the count from the start, so they have to be chosen first.
  for used in selections(free, loose.size) {
    start = Attempt { gate, occupied: puzzle.bolted.keys() + used, loose: copy loose }
    finish(puzzle, start, edit found)
  }

  found
}

// Every way to choose `size` of the poles.
fn selections(poles: [Pole], size: Size) -> List<List<Pole>> {
  proved require poles.all_distinct(pole => pole)
  claim every used in result {
    used.size == size and used.all_distinct(pole => pole) and every pole in used { poles.has(pole) }
  }

  if size == 0 { return [[]] }
  first = poles.first() else return []
  selections(poles[1..], size - 1).map(rest => [first] + rest) + selections(poles[1..], size)
}

// Adds to `found` each solution that begins with this attempt.
fn finish(puzzle: Puzzle, attempt: Attempt, edit found: List<Seating>) {
  if attempt.occupied.is_empty() {
    found.push(attempt.seating)
    return
  }

  pole = attempt.gate.landing(attempt.occupied)
  candidates: List<Horse> = if puzzle.bolted.get(pole) is some(horse) {
    [horse]
  } else {
    attempt.loose
  }

  gone = attempt.seating.values()
  is_last = attempt.occupied.size == 1
  for horse in candidates {
    if puzzle.wishes.any(wish => wish.is_broken_by(gone, horse, is_last)) { continue }
    finish(puzzle, attempt.after(horse, pole), edit found)
  }
}

fn Attempt.after(self, horse: Horse, pole: Pole) -> Attempt {
  var seating = @seating
  seating[pole] = horse
  Attempt {
    gate: @gate.after(horse, pole),
    occupied: @occupied.filter(other => other != pole),
    loose: @loose.filter(other => other != horse),
    seating,
  }
}
