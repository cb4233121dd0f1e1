import ./model

const family: List<Wish> = [:last(:major), :follows(:pip, :clover)]

test first_broken {
  family, [:ember, :clover, :pip, :major] => none
  family, [:clover, :ember, :pip, :major] => Broken { wish_at: 1, leap_at: 1 }
  family, [:pip, :clover, :ember, :major] => Broken { wish_at: 1, leap_at: 0 }
  family, [:clover, :pip, :major, :ember] => Broken { wish_at: 0, leap_at: 2 }
  [], [:pip]                              => none
}

test "the wish that's lost soonest is reported, wherever it is in the list" {
  expect first_broken(family, [:pip, :major, :clover]) == Broken { wish_at: 1, leap_at: 0 }
}

test "of two wishes that one leap loses, the first in the list is reported" {
  expect first_broken(family, [:clover, :major, :pip]) == Broken { wish_at: 0, leap_at: 1 }
}

test "a wish for a turn is lost when another horse takes that turn" {
  expect first_broken([:on_turn(:pip, 2)], [:clover, :ember, :pip])
    == Broken { wish_at: 0, leap_at: 1 }
}

test "a wish is reported at the first leap after which no escape could meet it" {
  horses: List<Horse> = [:clover, :pip, :ember, :major]
  wish: Wish =
    each(:follows(:pip, :clover), :last(:major), :on_turn(:ember, 3), :before(:pip, :ember))
  orders = model.permutations(horses)
  good = orders.filter(order => model.is_met(wish, order))
  for order in orders {
    hopeless_at =
      [0, 1, 2, 3].find_where(at => not good.any(other => other[..at + 1] == order[..at + 1]))
    expect first_broken([wish], order)?.leap_at == hopeless_at
  }
}
