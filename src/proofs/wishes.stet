// How to meet a wish that isn't lost yet, by swapping horses that are still on the ride.
part of wishes

spec fn place_of(horse: Horse, order: [Horse]) -> Int {
  order.find_where(other => other == horse) else 0
}

spec fn swapped(order: [Horse], i: Int, j: Int) -> [Horse] {
  if not (0 <= i < order.size and 0 <= j < order.size) { return order }
  order.with_item_at(i, order[j]).with_item_at(j, order[i])
}

spec fn moved(order: [Horse], horse: Horse, to: Int) -> [Horse] {
  swapped(order, place_of(horse, order), to)
}

spec fn rescued(wish: Wish, order: [Horse], gone: Int) -> [Horse] {
  match wish {
    :follows(foal, _) if place_of(foal, order) < gone => order
    :follows(foal, mother) if place_of(mother, order) < gone => moved(order, foal, gone)
    :follows(foal, mother) => moved(moved(order, mother, gone), foal, gone + 1)
    :last(leader) => moved(order, leader, order.size - 1)
    :on_turn(horse, turn) => moved(order, horse, turn - 1)
    :before(earlier, later) =>
      moved(order, earlier, min(place_of(earlier, order), place_of(later, order)))
  }
}

proof fn swap_is_other_ending(order: [Horse], i: Int, j: Int, gone: Int) {
  require 0 <= i < order.size, 0 <= j < order.size, i == j or (i >= gone and j >= gone)
  claim is_other_ending(swapped(order, i, j), order, gone)
}

proof fn rescues_foal(foal: Horse, mother: Horse, order: [Horse], gone: Size) {
  require has_no_repeats(order), is_possible(:follows(foal, mother), order), gone <= order.size
  require every at in 0..gone { not is_broken_at(:follows(foal, mother), order, at) }
  claim is_other_ending(rescued(:follows(foal, mother), order, gone), order, gone)
  claim is_met(:follows(foal, mother), rescued(:follows(foal, mother), order, gone))

  // Moving the mother to the front leaves her foal behind her.
  prove if place_of(foal, order) >= gone and place_of(mother, order) >= gone {
    place_of(foal, moved(order, mother, gone)) > gone
  }
}

proof fn rescues_later(earlier: Horse, later: Horse, order: [Horse], gone: Size) {
  require has_no_repeats(order), is_possible(:before(earlier, later), order), gone <= order.size
  require every at in 0..gone { not is_broken_at(:before(earlier, later), order, at) }
  claim is_other_ending(rescued(:before(earlier, later), order, gone), order, gone)
  claim is_met(:before(earlier, later), rescued(:before(earlier, later), order, gone))
}
