import ./levels

test "a single ring, with an odd number of poles" {
  var board = Board.new(levels.puzzle_at(4))
  board.put(:rosie, :e)
  expect draw(board).join("\n") == """
            .-------->------------>------------>-------.
           /   A ____       B Pip*       C ____         \\
          |                   2                          |
          '                                              |
      GATE                                               |
          .                                              |
          |                 E Rosie      D ____          |
           \\                  2 reverse                 /
            '--------<------------<------------<-------'
    """
}

test "each inner pole is drawn beside the outer one on its spoke" {
  var board = Board.new(levels.puzzle_at(7))
  board.put(:juniper, :y)
  expect draw(board).join("\n") == """
            .-------->------------>------------>-------.
           /   A Major*     B ____       C ____         \\
          |      2                                       |
          |  .----------------------------------------.  |
          |  | W ____                    X Sprout*    |  |
          '  '                             1          |  |
      GATE                                            |  |
          .  .              Y Juniper                 |  |
          |  |                1 jump                  |  |
          |  '----------------------------------------'  |
          |    F Pip*       E ____       D ____          |
           \\     2                                      /
            '--------<------------<------------<-------'
    """
}

test "every puzzle's picture shows each of its poles once" {
  board = Board.new(levels.puzzle_at(each(1..=levels.level_count)))
  picture = draw(board).join("\n")
  for pole in Pole.all {
    expect picture.count(" {pole.letter} ") == Int(board.puzzle.poles.has(pole))
  }
}
