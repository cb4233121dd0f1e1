// The counting-out: which horse leaps next, and the whole escape.
part proofs/ride

import ./horses { Count, Horse }
import ./poles { Pole, Ring, Seating, Spoke, spoke_count }

pub type Direction = forward | backward

// The ride as a count begins.
pub data Gate {
  count: Count,
  ring: Ring = :outer,
  spoke: Spoke = spoke_count - 1,  // This spoke has just gone by, so at first pole A is next.
  direction: Direction = :forward,
}

pub data Leap {
  horse: Horse,
  pole: Pole,
  passed: List<Horse>,  // The horses that went by first. One may go by several times.
}

// The rule of the count, for claims. It knows nothing of the queue that the code counts along.

// A pole is counted if it has a horse, and is in the gate's ring or that ring is empty.
pub spec fn Gate.is_counted(self, occupied: [Pole], pole: Pole) -> Bool {
  occupied.has(pole) and (pole.ring == @ring or every other in occupied { other.ring != @ring })
}

// How many other spokes go by between this one and the pole's.
pub spec fn Gate.gap(self, from: Spoke, pole: Pole) -> Int {
  ahead = if @direction == :forward { pole.spoke - from } else { from - pole.spoke }
  (ahead - 1).floor_mod(spoke_count)
}

// Whether this is the first pole that's counted once the spoke has gone by.
pub spec fn Gate.is_next(self, occupied: [Pole], from: Spoke, pole: Pole) -> Bool {
  @is_counted(occupied, pole) and every other in occupied {
    if @is_counted(occupied, other) { @gap(from, pole) <= @gap(from, other) }
  }
}

// The pole that's at the gate when this many horses have gone by, one after another.
pub spec fn Gate.arrival(self, occupied: [Pole], gone_by: Int) -> Pole {
  opaque
  from = if gone_by <= 0 { @spoke } else { @arrival(occupied, gone_by - 1).spoke }

  // Only an empty carousel has no next pole, and no claim asks about that one.
  occupied.first_where(pole => @is_next(occupied, from, pole)) else :a
}

// The leaps that the rule gives from this gate on, until the occupied poles are empty.
pub spec fn Gate.leaps(self, seating: Seating, occupied: [Pole]) -> [Leap] {
  opaque

  decreases occupied.size

  pole = @arrival(occupied, @count)
  if not occupied.has(pole) { return [] }
  horse = horse_on(seating, pole)
  passed = range_list(0, @count).map(gone_by => horse_on(seating, @arrival(occupied, gone_by)))
  rest = @after(horse, pole).leaps(seating, occupied.filter(other => other != pole))
  [Leap { horse, pole, passed }] + rest
}

// No claim asks about an empty pole.
pub spec fn horse_on(seating: Seating, pole: Pole) -> Horse { seating.get(pole) else :acorn }

// The whole escape. Its first count starts at pole A, going forward, in the outer ring.
pub spec fn counted_out(seating: Seating, opening: Count) -> [Leap] {
  start = Gate { count: opening, ring: :outer, spoke: Pole.h.spoke, direction: :forward }
  start.leaps(seating, seating.keys())
}

pub spec fn order_of(leaps: [Leap]) -> [Horse] { leaps.map(leap => leap.horse) }

// How many spokes the ride turns to bring this pole to the gate.
fn Gate.distance(self, pole: Pole) -> Int {
  claim 1 <= result <= spoke_count
  claim pole.spoke
    == (@spoke + if @direction == :forward { result } else { -result }).floor_mod(spoke_count)

  ahead = if @direction == :forward { pole.spoke - @spoke } else { @spoke - pole.spoke }
  if ahead > 0 { ahead } else { ahead + spoke_count }
}

// The poles that are counted, in the order that they reach the gate. `occupied` are the poles that
// still have a horse. If none of them is in the gate's ring, the count crosses to the other.
fn Gate.queue(self, occupied: [Pole]) -> List<Pole> {
  proved require occupied.all_distinct(pole => pole)
  claim result.is_empty() == occupied.is_empty()
  claim every pole in result { occupied.has(pole) }
  claim every pole in occupied {
    result.has(pole) == (pole.ring == @ring or every other in occupied { other.ring != @ring })
  }

  claim every i in 1..result.size { @distance(result[i - 1]) <= @distance(result[i]) }

  // Going around the queue brings the poles to the gate just as the ride does.
  claim if not result.is_empty() {
    every gone_by in 0..=@count { result[gone_by % result.size] == @arrival(occupied, gone_by) }
  }

  ring = if occupied.any(pole => pole.ring == @ring) { @ring } else { @ring.other() }
  queue = occupied.filter(pole => pole.ring == ring).sorted_by(pole => @distance(pole))
  prove queue.all_distinct(pole => pole)
  prove if not queue.is_empty() {
    every gone_by in 0..=@count { queue[gone_by % queue.size] == @arrival(occupied, gone_by) }
  } by {
    goes_around(self, occupied, queue, @count)
  }

  queue
}

// The pole whose horse leaps next.
pub fn Gate.landing(self, occupied: [Pole]) -> Pole {
  require not occupied.is_empty()
  proved require occupied.all_distinct(pole => pole)
  claim occupied.has(result)

  // Exactly the gate's count of horses go by first.
  claim result == @arrival(occupied, @count)

  queue = @queue(occupied)
  queue[@count % queue.size]
}

// The ride just after this horse has leapt from this pole.
pub fn Gate.after(self, horse: Horse, pole: Pole) -> Gate {
  claim result.count == horse.number and result.spoke == pole.spoke
  claim (result.direction != @direction) == (horse.trick == :reverses)
  claim (result.ring != pole.ring) == (horse.trick == :jumps)

  opposite: Direction = if @direction == :forward { :backward } else { :forward }
  Gate {
    count: horse.number,
    ring: if horse.trick == :jumps { pole.ring.other() } else { pole.ring },
    spoke: pole.spoke,
    direction: if horse.trick == :reverses { opposite } else { @direction },
  }
}

// Runs the ride until it's empty. `opening` horses go by before the first one leaps.
pub fn escape(seating: Seating, opening: Count) -> List<Leap> {
  // Each horse leaves exactly once, and nothing leaves an empty pole.
  claim terminates
  claim every pole: Pole {
    result.count(leap => leap.pole == pole) == Int(seating.has(pole))
  }

  claim every leap in result { seating.get(leap.pole) == leap.horse }

  // Every leap, and every horse that's told as going by, is the one that the rule gives.
  claim result == counted_out(seating, opening)

  // As many go by as the last horse's number says, and none of them has already left.
  claim every at, leap in result {
    leap.passed.size == if at == 0 { opening } else { result[at - 1].horse.number }
  }

  claim every at, leap in result {
    every horse in leap.passed {
      any later in at..result.size { result[later].horse == horse }
    }
  }

  var gate = Gate { count: opening }, occupied = seating.keys(), leaps = List<Leap>()
  while not occupied.is_empty() {
    invariant every pole: Pole {
      leaps.count(leap => leap.pole == pole) == Int(seating.has(pole) and not occupied.has(pole))
    }

    invariant occupied.all_distinct(pole => pole)
    invariant leaps + gate.leaps(seating, occupied) == counted_out(seating, opening)
    invariant gate.count == if leaps.last() is some(leap) { leap.horse.number } else { opening }
    invariant every at, leap in leaps {
      every horse in leap.passed {
        (any later in at..leaps.size { leaps[later].horse == horse })
          or any pole in occupied { seating.get(pole) == horse }
      }
    }

    queue = gate.queue(occupied)
    passed = List.filled_by(gate.count, i => seating[queue[i % queue.size]])
    pole = gate.landing(occupied)
    horse = seating[pole]
    proof first_leap(gate, seating, occupied, Leap { horse, pole, passed })
    leaps.push(Leap { horse, pole, passed })
    occupied.retain(other => other != pole)
    gate = gate.after(horse, pole)
  }

  leaps
}
