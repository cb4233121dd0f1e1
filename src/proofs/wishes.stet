// How to meet a wish that isn't lost yet, by swapping horses that are still on the ride.
part of wishes

spec fn place_of(horse: Horse, order: [Horse]) -> Int {
  order.find_where(other => other == horse) else 0
}

spec fn swapped(order: [Horse], i: Int, j: Int) -> [Horse] {
  if not (0 <= i < order.size and 0 <= j < order.size) { return order }
  order.with_item_at(i, order[j]).with_item_at(j, order[i])
}

spec fn moved(order: [Horse], horse: Horse, to: Int) -> [Horse] {
  swapped(order, place_of(horse, order), to)
}

spec fn rescued(wish: Wish, order: [Horse], gone: Int) -> [Horse] {
  match wish {
    :follows(foal, _) if place_of(foal, order) < gone => order
    :follows(foal, mother) if place_of(mother, order) < gone => moved(order, foal, gone)
    :follows(foal, mother) => moved(moved(order, mother, gone), foal, gone + 1)
    :last(leader) => moved(order, leader, order.size - 1)
    :on_turn(horse, turn) => moved(order, horse, turn - 1)
    :before(earlier, later) =>
      moved(order, earlier, min(place_of(earlier, order), place_of(later, order)))
  }
}

proof fn swap_is_other_ending(order: [Horse], i: Int, j: Int, gone: Int) {
  require 0 <= i < order.size, 0 <= j < order.size, i == j or (i >= gone and j >= gone)
  claim is_other_ending(swapped(order, i, j), order, gone)
}

proof fn rescues_foal(foal: Horse, mother: Horse, order: [Horse], gone: Size) {
  require has_no_repeats(order), is_possible(:follows(foal, mother), order), gone <= order.size
  require every at in 0..gone { not is_broken_at(:follows(foal, mother), order, at) }
  claim is_other_ending(rescued(:follows(foal, mother), order, gone), order, gone)
  claim is_met(:follows(foal, mother), rescued(:follows(foal, mother), order, gone))

  foal_at = place_of(foal, order)
  mother_at = place_of(mother, order)
  if foal_at < gone {
    prove not is_broken_at(:follows(foal, mother), order, foal_at)
    prove foal_at >= 1 and order[foal_at - 1] == mother
  } else if mother_at < gone {
    prove if mother_at + 1 < gone {
      not is_broken_at(:follows(foal, mother), order, mother_at + 1)
    }

    prove mother_at == gone - 1
    swap_is_other_ending(order, foal_at, gone, gone)
    prove moved(order, foal, gone)[gone - 1] == mother and moved(order, foal, gone)[gone] == foal
  } else {
    halfway = moved(order, mother, gone)
    swap_is_other_ending(order, mother_at, gone, gone)
    prove halfway[if foal_at == gone { mother_at } else { foal_at }] == foal
    prove place_of(foal, halfway) > gone
    swap_is_other_ending(halfway, place_of(foal, halfway), gone + 1, gone)
    other = moved(halfway, foal, gone + 1)
    permutation_transitive(other, halfway, order)
    prove other[gone] == mother and other[gone + 1] == foal
  }
}

proof fn rescues_later(earlier: Horse, later: Horse, order: [Horse], gone: Size) {
  require has_no_repeats(order), is_possible(:before(earlier, later), order), gone <= order.size
  require every at in 0..gone { not is_broken_at(:before(earlier, later), order, at) }
  claim is_other_ending(rescued(:before(earlier, later), order, gone), order, gone)
  claim is_met(:before(earlier, later), rescued(:before(earlier, later), order, gone))

  earlier_at = place_of(earlier, order)
  later_at = place_of(later, order)
  (first, second) = (min(earlier_at, later_at), max(earlier_at, later_at))
  prove if later_at < gone { not is_broken_at(:before(earlier, later), order, later_at) }
  swap_is_other_ending(order, earlier_at, first, gone)
  other = swapped(order, earlier_at, first)
  prove other[second] == later and other[..second][first] == earlier
}
