import ./levels { level_count }
import ./model

fn flaw_in(recipe: Recipe) -> Flaw? {
  _ = recipe.make() catch flaw { return flaw }
  none
}

const trio = Recipe { outer: 4, horses: [:clover, :pip, :major] }

test "each of the ten puzzles can be made" {
  level = levels.puzzle_at(each(1..=level_count))
  recipe = Recipe {
    outer: level.poles.count(pole => pole.ring == :outer),
    inner: level.poles.count(pole => pole.ring == :inner),
    horses: level.horses,
    opening: level.opening,
    bolts: level.bolted.map((pole, horse) => (horse, pole)),
    wishes: level.wishes.filter(wish => wish is :on_turn(_, _) | :before(_, _)),
  }

  expect recipe.make().0 == Puzzle { ..level, title: "", story: "" }
}

test "a foal only has a wish if its mother is listed, and the foals' come in a fixed order" {
  recipe = Recipe {
    outer: 6,
    horses: [:major, :acorn, :juniper, :sprout, :clover, :pip],
    wishes: [:on_turn(:sprout, 1)],
  }

  expect recipe.make().0.wishes
    == [:follows(:pip, :clover), :follows(:acorn, :juniper), :on_turn(:sprout, 1), :last(:major)]
}

test "an inner pole needs the outer pole on its spoke" {
  (outer, most) = each((3, 2), (4, 2), (5, 3), (6, 3), (7, 4), (8, 4))
  for inner in 0..=4 {
    expect (flaw_in(Recipe { ..trio, outer, inner }) is some(:no_outer_pole(_))) == (inner > most)
  }
}

test flaw_in {
  trio                                      => none
  Recipe { ..trio, inner: 3 }               => :no_outer_pole(:y)
  Recipe { ..trio, horses: [:pip, :major, :pip] } => :listed_twice(:pip)
  Recipe { ..trio, horses: [:pip, :major] } => :too_few_horses
  Recipe { ..trio, horses: [:pip, :kite, :ember] } => :no_leader
  Recipe { ..trio, horses: [:pip, :kite, :ember, :flint, :major] } => :too_few_poles
  Recipe { ..trio, bolts: [(:kite, :a)] }   => :not_listed(:kite)
  Recipe { ..trio, bolts: [(:pip, :w)] }    => :missing_pole(:w)
  Recipe { ..trio, bolts: [(:pip, :a), (:pip, :a)] } => :bolted_twice(:pip)
  Recipe { ..trio, bolts: [(:pip, :a), (:major, :a)] } => :shared_pole(:a, :pip, :major)
  Recipe { ..trio, wishes: [:on_turn(:kite, 1)] } => :not_listed(:kite)
  Recipe { ..trio, wishes: [:before(:kite, :pip)] } => :not_listed(:kite)
  Recipe { ..trio, wishes: List.filled(6, Wish.on_turn(:pip, 2)) } => none
  Recipe { ..trio, wishes: List.filled(7, Wish.on_turn(:pip, 2)) } => :too_many_wishes
  Recipe { ..trio, outer: 8, inner: 1, bolts: [(:major, :w)] } => none
  Recipe { ..trio, outer: 8, inner: 1 }     => :too_many_free_poles
  Recipe { ..trio, wishes: [:on_turn(:pip, 4)] } => :unwinnable
  Recipe { ..trio, wishes: [:before(:pip, :pip)] } => :unwinnable
}

test "a fault of form comes before too many free poles, and that before having no solution" {
  wide = Recipe { ..trio, outer: 8, inner: 4 }
  expect flaw_in(Recipe { ..wide, wishes: [:on_turn(:kite, 1)] }) == :not_listed(:kite)
  expect flaw_in(Recipe { ..wide, wishes: [:on_turn(:pip, 1)] }) == :too_many_free_poles
}

test "arrangements that differ only in the pole that's left bare are all counted" {
  (puzzle, winners) = trio.make()
  expect winners.size == 4
  expect winners.all(seating => model.wins(puzzle, seating))
}
