// What the game says about itself.

pub const welcome = """
  THE CAROUSEL BREAKOUT
  Put each horse on a pole, so that they escape in the order that they wish.
  To place one, type its name and a pole, as in: clover b
  Then type ride. You can also ask for a hint or help, or quit.
  """

pub const text = """
  HOW THE RIDE WORKS
    Horses come to the gate in the order of the arrows, starting with pole A.
    When one leaps, its number says how many go by before the next one leaps.
    The count starts just past the pole that it left, and skips empty poles.
    reverse   After this horse leaps, the ride turns the other way.
    jump      After this horse leaps, the count moves to the other ring.
    Only one ring is counted at a time, the outer one first. If that ring is
    empty, the count crosses over. W, X, Y and Z reach the gate together with
    A, C, E and G, so after a jump from C, X is the last to come around.
    Any arrangement that meets every wish wins.
  WHAT TO TYPE
    clover b          put a horse on an empty pole (the start of a name will do)
    clover b pip a    put several at once
    take pip          take horses off their poles
    swap pip clover   exchange two horses
    take a, swap a b  a pole's letter names the horse on it (if that's also the
                      initial of a horse that isn't there, type a name instead)
    clear             take off all but the bolted horses
    ride              watch the escape, as often as you like
    hint              get one step toward a solution
    look              see the carousel again (so does an empty line)
    next, puzzle 4    leave this puzzle for another
    puzzles           list the puzzles
    deal 7 41         play deal 41 with 7 horses, which is the same for everyone
                      (5 to 12 horses, deals 1 to 999; deal 7 means deal 7 1)
    make ...          play a puzzle of your own, as below
    count 3           change this puzzle's opening count (0 to 9), which makes
                      it your own puzzle; the horses stay on their poles
    help, quit
  MAKING A PUZZLE
    make poles 5 1; horses clover pip kite major; bolt major w; kite after pip
    Semicolons separate the parts, in any order. It needs poles and horses.
    poles 6 3         3 to 8 outer poles from A, then any inner ones from W
                      (W, X, Y and Z need A, C, E and G)
    horses pip ...    three or more, including Major
    count 2           the opening count, from 0 to 9 (or else 0)
    bolt major e ...  bolt horses to poles, leaving at most 8 poles free
    kite after pip    a wish, and so is juniper 4 (leave 4th); give up to six
    Each foal follows its mother if she's listed, and Major leaves last.
    The horses are Clover and her foal Pip, Dahlia and Button, Rosie and Sprout,
    Juniper and Acorn, and Ember, Flint, Kite, Tango, Vesper and Major.
  """
