// The counting-out: which horse leaps next, and the whole escape.
import ./horses { Count, Horse }
import ./poles { Pole, Ring, Seating, Spoke, spoke_count }

pub type Direction = forward | backward

// The ride as a count begins.
pub data Gate {
  count: Count,
  ring: Ring = :outer,
  spoke: Spoke = spoke_count - 1,  // This spoke has just gone by, so at first pole A is next.
  direction: Direction = :forward,
}

pub data Leap {
  horse: Horse,
  pole: Pole,
  passed: List<Horse>,  // The horses that went by first. One may go by several times.
}

// How many spokes the ride turns to bring this pole to the gate.
fn Gate.distance(self, pole: Pole) -> Int {
  claim 1 <= result <= spoke_count
  claim pole.spoke
    == (@spoke + if @direction == :forward { result } else { -result }).floor_mod(spoke_count)

  ahead = if @direction == :forward { pole.spoke - @spoke } else { @spoke - pole.spoke }
  if ahead > 0 { ahead } else { ahead + spoke_count }
}

// The poles that are counted, in the order that they reach the gate. `occupied` are the poles that
// still have a horse. If none of them is in the gate's ring, the count crosses to the other.
fn Gate.queue(self, occupied: [Pole]) -> List<Pole> {
  claim result.is_empty() == occupied.is_empty()
  claim every pole in result { occupied.has(pole) }
  claim every pole in occupied {
    result.has(pole) == (pole.ring == @ring or every other in occupied { other.ring != @ring })
  }

  claim every i in 1..result.size { @distance(result[i - 1]) <= @distance(result[i]) }

  ring = if occupied.any(pole => pole.ring == @ring) { @ring } else { @ring.other() }
  occupied.filter(pole => pole.ring == ring).sorted_by(pole => @distance(pole))
}

// The pole whose horse leaps next.
pub fn Gate.landing(self, occupied: [Pole]) -> Pole {
  require not occupied.is_empty()
  claim occupied.has(result)

  queue = @queue(occupied)
  queue[@count % queue.size]
}

// The ride just after this horse has leapt from this pole.
pub fn Gate.after(self, horse: Horse, pole: Pole) -> Gate {
  opposite: Direction = if @direction == :forward { :backward } else { :forward }
  Gate {
    count: horse.number,
    ring: if horse.trick == :jumps { pole.ring.other() } else { pole.ring },
    spoke: pole.spoke,
    direction: if horse.trick == :reverses { opposite } else { @direction },
  }
}

// Runs the ride until it's empty. `opening` horses go by before the first one leaps.
pub fn escape(seating: Seating, opening: Count) -> List<Leap> {
  // Each horse leaves exactly once, and nothing leaves an empty pole.
  claim terminates
  claim every pole: Pole {
    result.count(leap => leap.pole == pole) == Int(seating.has(pole))
  }

  claim every leap in result { seating.get(leap.pole) == leap.horse }

  var gate = Gate { count: opening }, occupied = seating.keys(), leaps = List<Leap>()
  while not occupied.is_empty() {
    invariant every pole: Pole {
      leaps.count(leap => leap.pole == pole) == Int(seating.has(pole) and not occupied.has(pole))
    }

    queue = gate.queue(occupied)
    passed = List.filled_by(gate.count, i => seating[queue[i % queue.size]])
    pole = gate.landing(occupied)
    horse = seating[pole]
    leaps.push(Leap { horse, pole, passed })
    occupied.retain(other => other != pole)
    gate = gate.after(horse, pole)
  }

  leaps
}
