// Why going around a sorted queue is the same as turning the ride.
part of ride

// The counted poles, each once, in the order that they first reach the gate.
spec fn is_queue(gate: Gate, occupied: [Pole], queue: [Pole]) -> Bool {
  (every pole: Pole { queue.has(pole) == gate.is_counted(occupied, pole) })
    and every j in 0..queue.size {
      every i in 0..j {
        gate.gap(gate.spoke, queue[i]) < gate.gap(gate.spoke, queue[j])
      }
    }
}

proof fn goes_around(gate: Gate, occupied: [Pole], queue: [Pole], count: Int) {
  require is_queue(gate, occupied, queue), queue.size > 0, count >= 0
  claim every gone_by in 0..=count {
    queue[gone_by % queue.size] == gate.arrival(occupied, gone_by)
  }

  if count == 0 {
    prove gate.is_next(occupied, gate.spoke, queue[0])
    only_one_is_next(gate, occupied, gate.spoke, queue[0])
  } else {
    goes_around(gate, occupied, queue, count - 1)
    at = (count - 1) % queue.size
    next = count % queue.size
    prove next == if at + 1 == queue.size { 0 } else { at + 1 }
    comes_next(gate, occupied, queue, at, next)
    only_one_is_next(gate, occupied, queue[at].spoke, queue[next])
  }
}

proof fn comes_next(gate: Gate, occupied: [Pole], queue: [Pole], at: Int, next: Int) {
  require is_queue(gate, occupied, queue), 0 <= at < queue.size
  require next == if at + 1 == queue.size { 0 } else { at + 1 }
  claim gate.is_next(occupied, queue[at].spoke, queue[next])

  prove every other in queue {
    gate.gap(queue[at].spoke, queue[next]) <= gate.gap(queue[at].spoke, other)
  }
}

proof fn only_one_is_next(gate: Gate, occupied: [Pole], from: Spoke, pole: Pole) {
  require gate.is_next(occupied, from, pole)
  claim occupied.first_where(other => gate.is_next(occupied, from, other)) == pole
}

proof fn first_leap(gate: Gate, seating: Seating, occupied: [Pole], leap: Leap) {
  require leap.pole == gate.arrival(occupied, gate.count), occupied.has(leap.pole)
  require leap.horse == horse_on(seating, leap.pole), leap.passed.size == gate.count
  require every i, horse in leap.passed { horse == horse_on(seating, gate.arrival(occupied, i)) }
  claim gate.leaps(seating, occupied)
    == [leap] + gate.after(leap.horse, leap.pole)
      .leaps(seating, occupied.filter(other => other != leap.pole))

  prove leap.passed
    == range_list(0, gate.count).map(gone_by => horse_on(seating, gate.arrival(occupied, gone_by)))
}
