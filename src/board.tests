fn sample() -> Board {
  Board.new(Puzzle {
    poles: [:a, :b, :c, :d],
    horses: [:major, :clover, :pip],
    bolted: Map.of_pairs([(Pole.a, Horse.major)]),
    opening: 1,
    wishes: [:follows(:pip, :clover), :last(:major)],
  })
}

test "a horse that's put on a second pole leaves the first" {
  var board = sample()
  board.put(:pip, :b)
  board.put(:pip, :d)
  board.put(:pip, :d)
  expect board.seating == Map.of_pairs([(Pole.a, Horse.major), (:d, :pip)])
  expect board.waiting() == [:clover]
}

test "horses can be swapped, lifted and cleared" {
  var board = sample()
  board.put(:pip, :b)
  board.put(:clover, :c)
  board.swap(:pip, :clover)
  expect board.pole_of(:pip) == :c and board.pole_of(:clover) == :b
  board.lift(:pip)
  expect board.waiting() == [:pip]
  board.clear()
  expect board.seating == sample().seating
}

test "each refusal gives its reason" {
  var board = sample()
  board.put(:pip, :b)
  expect board.put(:kite, :c) fails :no_such_horse(:kite)
  expect board.put(:pip, :w) fails :no_such_pole(:w)
  expect board.put(:clover, :b) fails :occupied(:b, :pip)
  expect board.put(:major, :c) fails :bolted(:major)
  expect board.lift(:major) fails :bolted(:major)
  expect board.swap(:pip, :major) fails :bolted(:major)
  expect board.lift(:clover) fails :not_placed(:clover)
  expect board.swap(:pip, :clover) fails :not_placed(:clover)
  expect board.ride() fails :still_waiting([:clover])
}

test "a ride is lost if the foal leaves first" {
  var board = sample()
  board.put(:pip, :b)
  board.put(:clover, :c)
  expect board.ride().broken == Broken { wish_at: 0, leap_at: 0 }
}

test "a ride is won whichever pole is left empty" {
  var board = Board.new(Puzzle { ..sample().puzzle, opening: 2 })
  (foal_pole, mother_pole) = each((Pole.b, Pole.c), (Pole.b, Pole.d), (Pole.c, Pole.d))
  board.put(:pip, foal_pole)
  board.put(:clover, mother_pole)
  expect board.ride().broken is none
}
