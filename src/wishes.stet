// What the horses wish for, and which wish an escape breaks first.
part proofs/wishes

import ./horses { Horse }

pub type Turn = Int where it >= 1

pub type Wish =
  | follows(foal: Horse, mother: Horse)  // The foal is the very next to leave.
  | last(leader: Horse)
  | on_turn(horse: Horse, turn: Turn)
  | before(earlier: Horse, later: Horse)  // Others may leave between the two.

// Positions in the list of wishes and in the order of leaving.
pub data Broken { wish_at: Size, leap_at: Size }

// What each wish means. Only claims use this.
pub spec fn is_met(wish: Wish, order: [Horse]) -> Bool {
  match wish {
    :follows(foal, mother) => any i in 1..order.size { order[i - 1] == mother and order[i] == foal }
    :last(leader) => order.last() == leader
    :on_turn(horse, turn) => order.get(turn - 1) == horse
    :before(earlier, later) => any i in 0..order.size {
      order[i] == later and order[..i].has(earlier)
    }
  }
}

pub spec fn has_no_repeats(order: [Horse]) -> Bool {
  every i in 0..order.size {
    every j in 0..i { order[i] != order[j] }
  }
}

// The horse whose wish this is.
pub fn Wish.owner(self) -> Horse {
  match self {
    :follows(horse, _) | :last(horse) | :on_turn(horse, _) | :before(_, horse) => horse
  }
}

// Whether the wish is lost when `horse` leaps, after those that are `gone`. It doesn't look ahead,
// so a search can ask it of an escape that isn't finished.
pub fn Wish.is_broken_by(self, gone: [Horse], horse: Horse, is_last: Bool) -> Bool {
  match self {
    :follows(foal, mother) => (horse == foal) != (gone.last() == mother)
    :last(leader) => horse == leader and not is_last
    :on_turn(wisher, turn) => (horse == wisher) != (gone.size == turn - 1)
    :before(earlier, later) => horse == later and not gone.has(earlier)
  }
}

pub spec fn is_broken_at(wish: Wish, order: [Horse], at: Int) -> Bool {
  0 <= at < order.size and wish.is_broken_by(order[..at], order[at], at == order.size - 1)
}

// No wish was lost at an earlier leap than this one, or at the same leap and higher in the list.
pub spec fn Broken.is_first(self, wishes: [Wish], order: [Horse]) -> Bool {
  (every at in 0..@leap_at {
    every wish in wishes { not is_broken_at(wish, order, at) }
  }) and every at, wish in wishes { at >= @wish_at or not is_broken_at(wish, order, @leap_at) }
}

// A leap is only blamed if it's too late by then: no escape that begins the same way meets the
// wish.
pub proof fn is_lost_for_good(wish: Wish, order: [Horse], at: Int, other: [Horse]) {
  require is_broken_at(wish, order, at)
  require other.size == order.size, other[..at + 1] == order[..at + 1], has_no_repeats(other)
  claim not is_met(wish, other)
}

// Whether any order of these horses could meet the wish.
pub spec fn is_possible(wish: Wish, order: [Horse]) -> Bool {
  match wish {
    :follows(one, two) | :before(one, two) => one != two and order.has(one) and order.has(two)
    :last(leader) => order.has(leader)
    :on_turn(horse, turn) => order.has(horse) and turn <= order.size
  }
}

// Nor is the blame ever late. If none of the first leaps is blamed, then the horses that are still
// on the ride could leave in an order that meets the wish.
pub proof fn can_still_be_met(wish: Wish, order: [Horse], gone: Size) {
  require has_no_repeats(order), is_possible(wish, order), gone <= order.size
  require every at in 0..gone { not is_broken_at(wish, order, at) }
  claim is_other_ending(rescued(wish, order, gone), order, gone)
  claim is_met(wish, rescued(wish, order, gone))

  match wish {
    :follows(foal, mother) => rescues_foal(foal, mother, order, gone)
    :last(leader) => swap_is_other_ending(order, place_of(leader, order), order.size - 1, gone)
    :on_turn(horse, turn) => {}
    :before(earlier, later) => rescues_later(earlier, later, order, gone)
  }
}

// The same horses, of which the first so many leave in the same order.
pub spec fn is_other_ending(other: [Horse], order: [Horse], gone: Int) -> Bool {
  is_permutation(other, order)
    and other.size == order.size
    and every at, horse in order { at >= gone or other[at] == horse }
}

pub proof fn is_met_unless_broken(wish: Wish, order: [Horse]) {
  require has_no_repeats(order), order.has(wish.owner())
  require every at in 0..order.size { not is_broken_at(wish, order, at) }
  claim is_met(wish, order)
}

// Returns the wish that's lost soonest. Of several that one leap loses, it's the first in the list.
pub fn first_broken(wishes: [Wish], order: [Horse]) -> Broken? {
  // Nothing is reported exactly when every wish is met.
  claim if has_no_repeats(order) and wishes.all(wish => order.has(wish.owner())) {
    (result is none) == every wish in wishes { is_met(wish, order) }
  }

  // What's reported isn't met, and no wish was lost at an earlier leap.
  claim if result is some(broken) {
    broken.wish_at < wishes.size and is_broken_at(wishes[broken.wish_at], order, broken.leap_at)
  }

  claim if result is some(broken) and has_no_repeats(order) {
    not is_met(wishes[broken.wish_at], order)
  }

  claim if result is some(broken) { broken.is_first(wishes, order) }

  for leap_at, horse in order {
    is_last = leap_at == order.size - 1
    if wishes.find_where(wish => wish.is_broken_by(order[..leap_at], horse, is_last))
        is some(wish_at) {
      return Broken { wish_at, leap_at }
    }
  }

  none
}
