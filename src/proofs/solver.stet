// Why the search finds the winning arrangements, and only those.
part of solver

// Whether the seating is this attempt's, with some horse on each pole that's yet to leap.
spec fn Attempt.leads_to(self, seating: Seating) -> Bool {
  opaque
  keeps(seating, @seating) and every pole: Pole {
    seating.has(pole) == (@seating.has(pole) or @occupied.has(pole))
  }
}

spec fn Attempt.can_win_as(self, puzzle: Puzzle, seating: Seating) -> Bool {
  puzzle.is_won_by(seating) and @leads_to(seating)
}

// What the search knows of each attempt that it makes.
spec fn Attempt.is_on_course(self, puzzle: Puzzle) -> Bool {
  @can_be_filled(puzzle) and @has_followed_the_ride(puzzle) and @has_broken_no_wish(puzzle)
}

// The horses that have leapt were fairly placed, and there's one pole left for each of the others.
spec fn Attempt.can_be_filled(self, puzzle: Puzzle) -> Bool {
  opaque
  puzzle.has_room_for(@seating)
    and (every pole in @occupied { puzzle.poles.has(pole) and not @seating.has(pole) })
    and (every pole, horse in puzzle.bolted {
      @seating.get(pole) == horse or (@occupied.has(pole) and not has_horse(@seating, horse))
    })
    and (every horse: Horse {
      @loose.has(horse)
        == (puzzle.horses.has(horse)
          and not has_horse(puzzle.bolted, horse)
          and not has_horse(@seating, horse))
    })
    and @loose.all_distinct(horse => horse)
    and @loose.size == @occupied.count(pole => not puzzle.bolted.has(pole))
}

spec fn has_horse(seating: Seating, horse: Horse) -> Bool {
  any _, other in seating { other == horse }
}

// However the attempt is filled in, its ride begins with the leaps so far.
spec fn Attempt.has_followed_the_ride(self, puzzle: Puzzle) -> Bool {
  opaque
  every seating: Seating {
    if @leads_to(seating) {
      order_of(counted_out(seating, puzzle.opening))
        == @seating.values() + order_of(@gate.leaps(seating, @occupied))
    }
  }
}

spec fn Attempt.has_broken_no_wish(self, puzzle: Puzzle) -> Bool {
  opaque
  gone = @seating.values()
  every at in 0..gone.size {
    every wish in puzzle.wishes {
      not wish.is_broken_by(gone[..at], gone[at], at == gone.size - 1 and @occupied.is_empty())
    }
  }
}

spec fn Attempt.would_break(self, puzzle: Puzzle, horse: Horse) -> Bool {
  any wish in puzzle.wishes {
    wish.is_broken_by(@seating.values(), horse, @occupied.size == 1)
  }
}

// Whether this attempt is the other one, after one more leap.
spec fn Attempt.follows(self, before: Attempt, horse: Horse, pole: Pole) -> Bool {
  @gate == before.gate.after(horse, pole)
    and @occupied == before.occupied.filter(other => other != pole)
    and @loose == before.loose.filter(other => other != horse)
    and @seating.values() == before.seating.values() + [horse]
    and every other: Pole {
      @seating.get(other) == if other == pole { horse } else { before.seating.get(other) }
    }
}

spec fn Attempt.may_seat(self, puzzle: Puzzle, horse: Horse, pole: Pole) -> Bool {
  if puzzle.bolted.has(pole) { puzzle.bolted.get(pole) == horse } else { @loose.has(horse) }
}

proof fn starts_on_course(puzzle: Puzzle, start: Attempt, free: [Pole], used: [Pole]) {
  require every pole: Pole {
    free.has(pole) == (puzzle.poles.has(pole) and not puzzle.bolted.has(pole))
  }

  require start.gate == Gate { count: puzzle.opening }, start.seating.is_empty()
  require start.occupied == puzzle.bolted.keys() + used, start.loose.size == used.size
  require start.loose == puzzle.horses.filter(horse => not puzzle.bolted.values().has(horse))
  require every pole in used { free.has(pole) }
  claim start.is_on_course(puzzle)
  claim every seating: Seating {
    if puzzle.is_won_by(seating) and used == free.filter(pole => seating.has(pole)) {
      start.leads_to(seating)
    }
  } by {
    winner_has_a_start(puzzle, start, free, seating)
  }

  count_range(puzzle.bolted.keys(), pole => not puzzle.bolted.has(pole))
  prove used.count(pole => not puzzle.bolted.has(pole)) == used.size
  count_join(puzzle.bolted.keys(), used, pole => not puzzle.bolted.has(pole))
  prove start.can_be_filled(puzzle)
  prove every seating: Seating {
    if start.leads_to(seating) {
      counted_out(seating, puzzle.opening) == start.gate.leaps(seating, start.occupied)
    }
  } by {
    prove every pole: Pole { seating.keys().has(pole) == start.occupied.has(pole) }
    ride.same_leaps(start.gate, seating, seating, seating.keys(), start.occupied)
  }

  prove start.has_followed_the_ride(puzzle)
}

proof fn winner_has_a_start(puzzle: Puzzle, start: Attempt, free: [Pole], seating: Seating) {
  require puzzle.is_arranged(seating), start.seating.is_empty()
  require every pole: Pole {
    free.has(pole) == (puzzle.poles.has(pole) and not puzzle.bolted.has(pole))
  }

  require start.occupied == puzzle.bolted.keys() + free.filter(pole => seating.has(pole))
  claim start.leads_to(seating)

  prove every pole: Pole { seating.has(pole) == start.occupied.has(pole) }
}

proof fn stays_on_course(
  puzzle: Puzzle,
  attempt: Attempt,
  next: Attempt,
  horse: Horse,
  pole: Pole,
) {
  require attempt.is_on_course(puzzle), next.follows(attempt, horse, pole)
  require pole == attempt.gate.arrival(attempt.occupied, attempt.gate.count),
    attempt.occupied.has(pole)
  require attempt.may_seat(puzzle, horse, pole), not attempt.would_break(puzzle, horse)
  claim next.is_on_course(puzzle)
  claim every seating: Seating {
    next.leads_to(seating) == (attempt.leads_to(seating) and seating.get(pole) == horse)
  }

  prove every seating: Seating {
    next.leads_to(seating) == (attempt.leads_to(seating) and seating.get(pole) == horse)
  } by {
    narrows(attempt, next, horse, pole, seating)
  }

  can_still_be_filled(puzzle, attempt, next, horse, pole)
  still_breaks_no_wish(puzzle, attempt, next, horse, pole)
  prove every seating: Seating {
    if next.leads_to(seating) {
      order_of(counted_out(seating, puzzle.opening))
        == next.seating.values() + order_of(next.gate.leaps(seating, next.occupied))
    }
  } by {
    prove order_of(counted_out(seating, puzzle.opening))
      == attempt.seating.values() + order_of(attempt.gate.leaps(seating, attempt.occupied))
  }
}

proof fn narrows(attempt: Attempt, next: Attempt, horse: Horse, pole: Pole, seating: Seating) {
  require next.follows(attempt, horse, pole),
    attempt.occupied.has(pole),
    not attempt.seating.has(pole)
  claim next.leads_to(seating) == (attempt.leads_to(seating) and seating.get(pole) == horse)

  prove every other: Pole {
    next.occupied.has(other) == (attempt.occupied.has(other) and other != pole)
  }

  prove every other: Pole {
    next.seating.has(other) == (attempt.seating.has(other) or other == pole)
  }

  prove next.seating.get(pole) == horse
  prove keeps(seating, next.seating)
    == (keeps(seating, attempt.seating) and seating.get(pole) == horse)
}

proof fn can_still_be_filled(
  puzzle: Puzzle,
  attempt: Attempt,
  next: Attempt,
  horse: Horse,
  pole: Pole,
) {
  require attempt.can_be_filled(puzzle), next.follows(attempt, horse, pole)
  require attempt.occupied.has(pole), attempt.may_seat(puzzle, horse, pole)
  claim next.can_be_filled(puzzle)

  prove not attempt.seating.has(pole)
  prove not has_horse(attempt.seating, horse)
  prove every other: Horse {
    has_horse(next.seating, other) == (other == horse or has_horse(attempt.seating, other))
  }

  prove has_horse(puzzle.bolted, horse) == puzzle.bolted.has(pole)
  prove puzzle.horses.has(horse) and puzzle.poles.has(pole)
  prove every other: Pole { attempt.seating.get(other) != horse }
  prove every other_pole, other in next.seating {
    if other_pole == pole {
      other == horse
    } else {
      other != horse and attempt.seating.get(other_pole) == other
    }
  }

  prove puzzle.has_room_for(next.seating)

  one_fewer(attempt.occupied, pole, other => not puzzle.bolted.has(other))
  one_fewer(attempt.loose, horse, _ => true)
  prove next.loose.size == next.occupied.count(other => not puzzle.bolted.has(other))
}

proof fn one_fewer<T: Exact + Equal>(items: [T], item: T, is_counted: fn(T) -> Bool) {
  require items.all_distinct(each => each)
  claim items.filter(other => other != item).all_distinct(each => each)
  claim items.filter(other => other != item).size == items.size - Int(items.has(item))
  claim items.filter(other => other != item).count(is_counted)
    == items.count(is_counted) - Int(items.has(item) and is_counted(item))

  if items.size > 0 { one_fewer(items[..items.size - 1], item, is_counted) }
}

proof fn still_breaks_no_wish(
  puzzle: Puzzle,
  attempt: Attempt,
  next: Attempt,
  horse: Horse,
  pole: Pole,
) {
  require attempt.has_broken_no_wish(puzzle), next.follows(attempt, horse, pole)
  require attempt.occupied.has(pole), not attempt.would_break(puzzle, horse)
  claim next.has_broken_no_wish(puzzle)

  one_fewer(attempt.occupied, pole, _ => true)
  gone = attempt.seating.values()
  prove next.seating.values()[..gone.size] == gone
  prove every at in 0..gone.size {
    next.seating.values()[..at] == gone[..at] and next.seating.values()[at] == gone[at]
  }
}

proof fn finished_attempt_wins(puzzle: Puzzle, attempt: Attempt) {
  require attempt.is_on_course(puzzle), attempt.occupied.is_empty()
  claim is_solution(puzzle, attempt.seating)
  claim every seating: Seating {
    if attempt.leads_to(seating) { attempt.seating == seating }
  }

  order = attempt.seating.values()
  prove attempt.leads_to(attempt.seating)
  prove order_of(counted_out(attempt.seating, puzzle.opening))
    == order + order_of(attempt.gate.leaps(attempt.seating, attempt.occupied))
  prove order == order_of(counted_out(attempt.seating, puzzle.opening))
  nobody_is_left(puzzle, attempt)
  prove every wish in puzzle.wishes { is_met(wish, order) } by {
    prove order.has(wish.owner())
    wishes.is_met_unless_broken(wish, order)
  }
}

// When the poles run out, so do the horses.
proof fn nobody_is_left(puzzle: Puzzle, attempt: Attempt) {
  require attempt.can_be_filled(puzzle), attempt.occupied.is_empty()
  claim puzzle.is_arranged(attempt.seating)
}

// A winning arrangement's next horse is always among those that are tried, and is never dropped.
proof fn winners_are_tried(puzzle: Puzzle, attempt: Attempt, pole: Pole) {
  require attempt.is_on_course(puzzle), attempt.occupied.has(pole)
  require pole == attempt.gate.arrival(attempt.occupied, attempt.gate.count)
  claim every seating: Seating {
    if attempt.can_win_as(puzzle, seating) {
      seating.get(pole) is some(horse)
        and attempt.may_seat(puzzle, horse, pole)
        and not attempt.would_break(puzzle, horse)
    }
  } by {
    winner_may_be_seated(puzzle, attempt, seating, pole)
    winner_is_not_dropped(puzzle, attempt, seating, horse_on(seating, pole))
  }
}

proof fn winner_may_be_seated(puzzle: Puzzle, attempt: Attempt, seating: Seating, pole: Pole) {
  require attempt.is_on_course(puzzle), attempt.occupied.has(pole)
  require puzzle.is_won_by(seating), attempt.leads_to(seating)
  claim seating.has(pole) and attempt.may_seat(puzzle, horse_on(seating, pole), pole)
}

proof fn winner_is_not_dropped(puzzle: Puzzle, attempt: Attempt, seating: Seating, horse: Horse) {
  require attempt.is_on_course(puzzle), not attempt.occupied.is_empty()
  require puzzle.is_won_by(seating), attempt.leads_to(seating)
  require seating.get(attempt.gate.arrival(attempt.occupied, attempt.gate.count)) == horse
  claim not attempt.would_break(puzzle, horse)

  gone = attempt.seating.values()
  order = order_of(counted_out(seating, puzzle.opening))
  pole = attempt.gate.arrival(attempt.occupied, attempt.gate.count)
  others = attempt.occupied.filter(other => other != pole)
  ride.skips_empty_poles(attempt.gate, attempt.occupied, attempt.gate.count)
  ride.leaps_are_distinct(attempt.gate.after(horse, pole), seating, others)
  leaves_once(puzzle, seating)
  prove order == gone + order_of(attempt.gate.leaps(seating, attempt.occupied))
  prove every wish in puzzle.wishes {
    not wish.is_broken_by(gone, horse, attempt.occupied.size == 1)
  } by {
    if is_broken_at(wish, order, gone.size) {
      wishes.is_lost_for_good(wish, order, gone.size, order)
    }
  }
}

// An arrangement uses as many of the free poles as there are loose horses.
proof fn winners_are_selected(puzzle: Puzzle, free: [Pole], loose: [Horse]) {
  require free == puzzle.poles.filter(pole => not puzzle.bolted.has(pole))
  require loose == puzzle.horses.filter(horse => not puzzle.bolted.values().has(horse))
  claim every seating: Seating {
    if puzzle.is_won_by(seating) { free.count(pole => seating.has(pole)) == loose.size }
  } by {
    one_pole_each(puzzle, seating, free, loose)
  }
}

proof fn one_pole_each(puzzle: Puzzle, seating: Seating, free: [Pole], loose: [Horse]) {
  require puzzle.is_arranged(seating)
  require free == puzzle.poles.filter(pole => not puzzle.bolted.has(pole))
  require loose == puzzle.horses.filter(horse => not puzzle.bolted.values().has(horse))
  claim free.count(pole => seating.has(pole)) == loose.size

  used = free.filter(pole => seating.has(pole))
  prove every pole: Pole {
    used.has(pole) == (seating.has(pole) and not puzzle.bolted.has(pole))
  }

  prove every horse: Horse {
    loose.has(horse) == (puzzle.horses.has(horse) and not has_horse(puzzle.bolted, horse))
  }

  prove used.all_distinct(pole => pole)
  prove loose.all_distinct(horse => horse)
  paired_off(puzzle, seating, used, loose)
}

proof fn paired_off(puzzle: Puzzle, seating: Seating, used: [Pole], loose: [Horse]) {
  require puzzle.is_arranged(seating),
    used.all_distinct(pole => pole),
    loose.all_distinct(horse => horse)
  require every pole: Pole {
    used.has(pole) == (seating.has(pole) and not puzzle.bolted.has(pole))
  }

  require every horse: Horse {
    loose.has(horse) == (puzzle.horses.has(horse) and not has_horse(puzzle.bolted, horse))
  }

  claim used.size == loose.size

  riders = used.map(pole => horse_on(seating, pole))
  prove every pole in used { loose.has(horse_on(seating, pole)) }
  pigeonhole(used, pole => horse_on(seating, pole), loose)
  prove every horse in loose {
    any pole in used { seating.get(pole) == horse }
  }

  pigeonhole(loose, horse => horse, riders)
}

proof fn leaves_once(puzzle: Puzzle, seating: Seating) {
  require puzzle.is_arranged(seating)
  claim has_no_repeats(order_of(counted_out(seating, puzzle.opening)))
  claim counted_out(seating, puzzle.opening).size <= seating.size

  leaps = counted_out(seating, puzzle.opening)
  ride.leaps_are_distinct(Gate { count: puzzle.opening }, seating, seating.keys())
  prove every leap in leaps { seating.get(leap.pole) == leap.horse }
  prove leaps.all_distinct(leap => leap.horse)
}

// Whether the later list is the earlier one, followed by seatings that this attempt leads to.
spec fn Attempt.has_added(self, before: [Seating], after: [Seating]) -> Bool {
  before.size <= after.size
    and (every i in 0..before.size { identical(after[i], before[i]) })
    and every i in before.size..after.size { @leads_to(after[i]) }
}

spec fn is_same_set(one: [Pole], two: [Pole]) -> Bool {
  every pole: Pole { one.has(pole) == two.has(pole) }
}

spec fn are_different_sets(choices: [List<Pole>]) -> Bool {
  every j in 0..choices.size {
    every i in 0..j { not is_same_set(choices[i], choices[j]) }
  }
}

// Whether, of the free poles, the seating has horses on just these.
spec fn uses_just(seating: Seating, used: [Pole], free: [Pole]) -> Bool {
  every pole: Pole { used.has(pole) == (free.has(pole) and seating.has(pole)) }
}

// A new choice of poles leads to none of the seatings that the earlier choices did.
proof fn starts_afresh(
  puzzle: Puzzle,
  start: Attempt,
  free: [Pole],
  choices: [List<Pole>],
  at: Size,
  found: [Seating],
) {
  require at < choices.size, are_different_sets(choices)
  require start.seating.is_empty(), start.occupied == puzzle.bolted.keys() + choices[at]
  require every pole in free { not puzzle.bolted.has(pole) }
  require every pole in choices[at] { free.has(pole) }
  require every seating in found {
    any earlier in 0..at { uses_just(seating, choices[earlier], free) }
  }

  claim every seating: Seating {
    if start.leads_to(seating) { uses_just(seating, choices[at], free) }
  }

  claim every seating in found { not start.leads_to(seating) }
}

proof fn finished_attempt_is_new(attempt: Attempt, found: [Seating]) {
  require attempt.occupied.is_empty(), every seating in found { not attempt.leads_to(seating) }
  claim attempt.leads_to(attempt.seating)
  claim every seating in found { seating != attempt.seating }
}
