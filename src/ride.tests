import ./model

fn order(seats: List<(Pole, Horse)>, opening: Count) -> List<Horse> {
  escape(Map.of_pairs(seats), opening).map(leap => leap.horse)
}

test "each horse's number sets how many go by before the next" {
  leaps = escape(Map.of_pairs([(Pole.a, Horse.clover), (:b, :major), (:c, :pip), (:d, :button)]), 0)
  expect leaps == [
    Leap { horse: :clover, pole: :a, passed: [] },
    Leap { horse: :pip, pole: :c, passed: [:major] },
    Leap { horse: :button, pole: :d, passed: [:button, :major] },
    Leap { horse: :major, pole: :b, passed: [] },
  ]
}

test "empty poles aren't counted" {
  expect order([(:b, :clover), (:e, :major), (:h, :pip)], 1) == [:major, :pip, :clover]
}

test "a horse that reverses sends the count back the way that it came" {
  expect order([(:a, :button), (:b, :flint), (:c, :pip), (:d, :major)], 1)
    == [:flint, :button, :major, :pip]
}

test "a jump carries the count to the other ring, from the next spoke on" {
  expect order([(:a, :vesper), (:b, :major), (:w, :pip), (:x, :button)], 0)
    == [:vesper, :button, :pip, :major]
  expect order([(:a, :vesper), (:b, :major), (:w, :button), (:x, :juniper)], 0)
    == [:vesper, :juniper, :major, :button]
}

test "the count crosses over when its ring is empty" {
  expect order([(:w, :major), (:x, :pip)], 1) == [:pip, :major]
  expect order([(:a, :vesper), (:b, :button), (:c, :major)], 0) == [:vesper, :button, :major]
}

test "nothing leaves an empty carousel" { expect order([], 3).is_empty() }

test "the escape matches a carousel that's turned a spoke at a time" (
  seats: List<(Pole, Horse)>,
  opening: Count,
) {
  seating = Map.of_pairs(seats)
  expect escape(seating, opening).map(leap => (leap.passed, leap.horse))
    == model.escape(seating, opening)
}

test "so does the escape from a full carousel" (horses: [Horse; 12], opening: Count) {
  seating = Map.of(Pole.all, pole => (pole, horses[Int(pole)]))
  expect escape(seating, opening).map(leap => (leap.passed, leap.horse))
    == model.escape(seating, opening)
}
