// Why going around a sorted queue is the same as turning the ride.
part of ride

// The counted poles, each once, in the order that they first reach the gate.
spec fn is_queue(gate: Gate, occupied: [Pole], queue: [Pole]) -> Bool {
  (every pole: Pole { queue.has(pole) == gate.is_counted(occupied, pole) })
    and every j in 0..queue.size {
      every i in 0..j {
        gate.gap(gate.spoke, queue[i]) < gate.gap(gate.spoke, queue[j])
      }
    }
}

proof fn goes_around(gate: Gate, occupied: [Pole], queue: [Pole], count: Int) {
  require is_queue(gate, occupied, queue), queue.size > 0, count >= 0
  claim every gone_by in 0..=count {
    queue[gone_by % queue.size] == gate.arrival(occupied, gone_by)
  }

  if count == 0 {
    only_one_is_next(gate, occupied, gate.spoke, queue[0])
  } else {
    goes_around(gate, occupied, queue, count - 1)
    at = (count - 1) % queue.size
    next = count % queue.size

    // The queue's head follows its tail.
    prove next == if at + 1 == queue.size { 0 } else { at + 1 }
    comes_next(gate, occupied, queue, at, next)
    only_one_is_next(gate, occupied, queue[at].spoke, queue[next])
  }
}

proof fn comes_next(gate: Gate, occupied: [Pole], queue: [Pole], at: Int, next: Int) {
  require is_queue(gate, occupied, queue), 0 <= at < queue.size
  require next == if at + 1 == queue.size { 0 } else { at + 1 }
  claim gate.is_next(occupied, queue[at].spoke, queue[next])

  prove every other in queue {
    gate.gap(queue[at].spoke, queue[next]) <= gate.gap(queue[at].spoke, other)
  }
}

proof fn only_one_is_next(gate: Gate, occupied: [Pole], from: Spoke, pole: Pole) {
  require gate.is_next(occupied, from, pole)
  claim occupied.first_where(other => gate.is_next(occupied, from, other)) == pole
}

proof fn first_leap(gate: Gate, seating: Seating, occupied: [Pole], leap: Leap) {
  require leap.pole == gate.arrival(occupied, gate.count), occupied.has(leap.pole)
  require leap.horse == horse_on(seating, leap.pole), leap.passed.size == gate.count
  require every i, horse in leap.passed { horse == horse_on(seating, gate.arrival(occupied, i)) }
  claim gate.leaps(seating, occupied)
    == [leap] + gate.after(leap.horse, leap.pole)
      .leaps(seating, occupied.filter(other => other != leap.pole))
}

proof fn some_pole_is_next(gate: Gate, occupied: [Pole], from: Spoke) {
  require not occupied.is_empty()
  claim any pole in occupied { gate.is_next(occupied, from, pole) }

  counted = occupied.filter(pole => gate.is_counted(occupied, pole))
  has_nearest(gate, counted, from)
}

proof fn has_nearest(gate: Gate, poles: [Pole], from: Spoke) {
  require not poles.is_empty()
  claim any pole in poles {
    every other in poles { gate.gap(from, pole) <= gate.gap(from, other) }
  }

  if poles.size > 1 { has_nearest(gate, poles[..poles.size - 1], from) }
}

// The count never stops on an empty pole.
pub proof fn skips_empty_poles(gate: Gate, occupied: [Pole], gone_by: Int) {
  require not occupied.is_empty()
  claim gate.is_counted(occupied, gate.arrival(occupied, gone_by))

  some_pole_is_next(
    gate,
    occupied,
    if gone_by <= 0 { gate.spoke } else { gate.arrival(occupied, gone_by - 1).spoke },
  )
}

proof fn same_arrival(gate: Gate, one: [Pole], two: [Pole], gone_by: Int) {
  require every pole: Pole { one.has(pole) == two.has(pole) }, not one.is_empty()
  claim gate.arrival(one, gone_by) == gate.arrival(two, gone_by)

  if gone_by > 0 { same_arrival(gate, one, two, gone_by - 1) }
  from = if gone_by <= 0 { gate.spoke } else { gate.arrival(one, gone_by - 1).spoke }
  some_pole_is_next(gate, one, from)
  pole = gate.arrival(one, gone_by)
  prove gate.is_next(one, from, pole)
  only_one_is_next(gate, two, from, pole)
}

// It doesn't matter in what order the horses were placed, or the occupied poles are listed.
pub proof fn same_leaps(gate: Gate, seating: Seating, twin: Seating, one: [Pole], two: [Pole]) {
  require every pole: Pole {
    seating.get(pole) == twin.get(pole) and one.has(pole) == two.has(pole)
  }

  claim gate.leaps(seating, one) == gate.leaps(twin, two)
  decreases one.size

  if not one.is_empty() {
    prove every gone_by in 0..=gate.count {
      gate.arrival(one, gone_by) == gate.arrival(two, gone_by)
    } by {
      same_arrival(gate, one, two, gone_by)
    }

    pole = gate.arrival(one, gate.count)
    skips_empty_poles(gate, one, gate.count)
    same_leaps(
      gate.after(horse_on(seating, pole), pole),
      seating,
      twin,
      one.filter(other => other != pole),
      two.filter(other => other != pole),
    )
    leap = gate.leaps(seating, one)[0]
    first_leap(gate, seating, one, leap)
    first_leap(gate, twin, two, leap)
  }
}

// The rule empties no pole twice, and goes on while any has a horse.
pub proof fn leaps_are_distinct(gate: Gate, seating: Seating, occupied: [Pole]) {
  claim gate.leaps(seating, occupied).size <= occupied.size
  claim gate.leaps(seating, occupied).is_empty() == occupied.is_empty()
  claim every leap in gate.leaps(seating, occupied) {
    occupied.has(leap.pole) and leap.horse == horse_on(seating, leap.pole)
  }

  claim gate.leaps(seating, occupied).all_distinct(leap => leap.pole)
  decreases occupied.size

  if not occupied.is_empty() {
    pole = gate.arrival(occupied, gate.count)
    skips_empty_poles(gate, occupied, gate.count)
    leaps_are_distinct(
      gate.after(horse_on(seating, pole), pole),
      seating,
      occupied.filter(other => other != pole),
    )
  }
}
