// A slow and obvious version of the game, for tests to compare with. It shares the tables of horses
// and poles with the real one, and none of its logic.
import ./horses { Horse }
import ./poles { Pole, Seating }

// Returns each horse as it leaps, after the horses that went by first.
pub fn escape(seating: Seating, opening: Int) -> List<(List<Horse>, Horse)> {
  var remaining = copy seating, leaps = List<(List<Horse>, Horse)>(), passed = List<Horse>()
  var spoke = -1, step = 1, is_inner = false, count = opening
  while not remaining.is_empty() {
    if not remaining.any((pole, _) => (pole.ring == :inner) == is_inner) { is_inner = not is_inner }
    spoke = (spoke + step + 8) % 8
    pole = Pole.all.first_where(each => each.spoke == spoke and (each.ring == :inner) == is_inner)
      else continue
    horse = copy (remaining.get(pole) else continue)
    if passed.size < count {
      passed.push(horse)
      continue
    }

    leaps.push((replace(edit passed, []), horse))
    remaining.swap_remove(pole)
    count = horse.number
    if horse.trick == :reverses { step = -step }
    if horse.trick == :jumps { is_inner = not is_inner }
  }

  leaps
}
