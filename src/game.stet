// One sitting at the game. It takes the player's commands, and returns the lines to print.
import ./board { Board, Refusal }
import ./commands { Command }
import ./dealer { Deal }
import ./hints
import ./horses { Count, Horse }
import ./levels { Level, level_count }
import ./naming { Name, can_only_mean, horse_to_move }
import ./poles { Pole }
import ./puzzle { keeps }
import ./recipe { Flaw, Recipe }
import ./solver
import ./telling

const welcome = """
  THE CAROUSEL BREAKOUT
  Put each horse on a pole, so that they escape in the order that they wish.
  To place one, type its name and a pole, as in: clover b
  Then type ride. You can also ask for a hint or help, or quit.
  """

const help = """
  HOW THE RIDE WORKS
    Horses come to the gate in the order of the arrows, starting with pole A.
    When one leaps, its number says how many go by before the next one leaps.
    The count starts just past the pole that it left, and skips empty poles.
    reverse   After this horse leaps, the ride turns the other way.
    jump      After this horse leaps, the count moves to the other ring.
    Only one ring is counted at a time, the outer one first. If that ring is
    empty, the count crosses over. W, X, Y and Z reach the gate together with
    A, C, E and G, so after a jump from C, X is the last to come around.
    Any arrangement that meets every wish wins.
  WHAT TO TYPE
    clover b          put a horse on an empty pole (the start of a name will do)
    clover b pip a    put several at once
    take pip          take horses off their poles
    swap pip clover   exchange two horses
    take a, swap a b  a pole's letter names the horse on it (if that's also the
                      initial of a horse that isn't there, type a name instead)
    clear             take off all but the bolted horses
    ride              watch the escape, as often as you like
    hint              get one step toward a solution
    look              see the carousel again (so does an empty line)
    next, puzzle 4    leave this puzzle for another
    puzzles           list the puzzles
    deal 7 41         play deal 41 with 7 horses, which is the same for everyone
                      (5 to 12 horses, deals 1 to 999; deal 7 means deal 7 1)
    make ...          play a puzzle of your own, as below
    count 3           change this puzzle's opening count (0 to 9), which makes
                      it your own puzzle; the horses stay on their poles
    help, quit
  MAKING A PUZZLE
    make poles 5 1; horses clover pip kite major; bolt major w; kite after pip
    Semicolons separate the parts, in any order. It needs poles and horses.
    poles 6 3         3 to 8 outer poles from A, then any inner ones from W
                      (W, X, Y and Z need A, C, E and G)
    horses pip ...    three or more, including Major
    count 2           the opening count, from 0 to 9 (or else 0)
    bolt major e ...  bolt horses to poles, leaving at most 8 poles free
    kite after pip    a wish, and so is juniper 4 (leave 4th); give up to six
    Each foal follows its mother if she's listed, and Major leaves last.
    The horses are Clover and her foal Pip, Dahlia and Button, Rosie and Sprout,
    Juniper and Acorn, and Ember, Flint, Kite, Tango, Vesper and Major.
  """

// Where the puzzle in play came from. One whose count was changed is a made one.
type Origin = level(Level) | made(winner_count: Size) | dealt(Deal)

pub type Game {
  origin: Origin,
  pub readonly board: Board,
  pub readonly solved: Set<Level> = Set(),
  pub readonly is_over: Bool = false,
}
  // The puzzle that a win is counted for is the one on the board.
  claim if @origin is :level(level) { identical(@board.puzzle, levels.puzzle_at(level)) }
  // A made or dealt puzzle can be solved, in exactly as many ways as it says.
  claim if @origin is :made(count) { count >= 1 and @board.puzzle.has_winner_count(count) }
  claim if @origin is :dealt(_) { @board.puzzle.has_winner_count(1) }
  // A deal doesn't depend on what was played before.
  claim if @origin is :dealt(deal) { identical(@board.puzzle, deal.puzzle()) }

pub fn Game.new(level: Level) -> Game {
  claim result.origin == :level(level) and result.solved.is_empty()

  Game { origin: :level(level), board: Board.new(levels.puzzle_at(level)) }
}

// Whether the same puzzles are solved as before, plus the one that was just won, if it was ridden.
spec fn Game.is_scored_from(self, before: Game, has_ridden: Bool) -> Bool {
  is_win = has_ridden and before.board.puzzle.is_won_by(before.board.seating)
  every level: Level {
    @solved.has(level) == (before.solved.has(level) or (is_win and before.origin == :level(level)))
  }
}

pub fn Game.greeting(self) -> List<Text> { [welcome, ""] + @introduction() }

fn Game.introduction(self) -> List<Text> {
  heading: List<Text> = match @origin {
    :level(level) => ["Puzzle {level} of {level_count}: {@board.puzzle.title}", @board.puzzle.story]
    :made(winner_count) => ["Your own puzzle", telling.winners(winner_count)]
    :dealt(deal) => ["Deal {deal.number} with {deal.size} horses", telling.winners(1)]
  }

  heading + [""] + telling.scene(@board)
}

pub fn Game.respond(edit self, line: Str) -> List<Text> {
  // A winning ride marks its puzzle solved. Nothing else marks one, and nothing unmarks one.
  claim @is_scored_from(old self, commands.parse(line) returns :ride)

  // A line that can't be read, such as a deal with wrong numbers, changes nothing.
  claim if commands.parse(line) fails _ { identical(self, old self) }

  command = commands.parse(line) catch e { return [e.message] }
  @answer(command)
}

fn Game.answer(edit self, command: Command) -> List<Text> {
  @obey(command) catch e {
    var lines: List<Text> = match e {
      Refusal(reason) => telling.refusal(reason)
      Flaw(reason) => [telling.flaw(reason)]
    }

    if has_several_moves(command) { lines.push("None of them was moved.") }
    lines
  }
}

fn has_several_moves(command: Command) -> Bool {
  (command is :put(seats) and seats.size > 1) or (command is :lift(names) and names.size > 1)
}

// Whether a player who looks at this board would agree with the reason.
spec fn is_true_of(reason: Refusal, board: Board) -> Bool {
  match reason {
    :no_such_horse(horse) => not board.puzzle.horses.has(horse)
    :no_such_pole(pole) => not board.puzzle.poles.has(pole)
    :bolted(horse) => any _, bolted in board.puzzle.bolted { bolted == horse }
    :occupied(pole, horse) => board.seating.get(pole) == horse
    :same_pole(_, first, second) => first != second
    :not_placed(horse) => not board.is_placed(horse)
    :no_such_initial(letter) => every horse: Horse { horse.initial() != letter }
    :empty_pole(pole) => board.puzzle.poles.has(pole) and not board.seating.has(pole)
    :ambiguous(horse, pole) => board.puzzle.horses.has(horse)
      and board.puzzle.poles.has(pole)
      and horse.initial() == pole.initial()
      and board.seating.get(pole) != horse
    :still_waiting(horses) => every horse: Horse {
      horses.has(horse) == (board.puzzle.horses.has(horse) and not board.is_placed(horse))
    }
    :unwinnable_with(opening) => board.puzzle.with_opening(opening).has_winner_count(0)
  }
}

// Whether this is the last pole that the line gives the horse.
spec fn ends_on(seats: [(Horse, Pole)], horse: Horse, pole: Pole) -> Bool {
  any at in 0..seats.size {
    seats[at] == (horse, pole) and every later in at + 1..seats.size { seats[later].0 != horse }
  }
}

// Whether the line names only loose horses and this carousel's poles, and would leave no two horses
// on one pole.
spec fn can_place(seats: [(Horse, Pole)], board: Board) -> Bool {
  (every seat in seats { board.is_loose(seat.0) and board.puzzle.poles.has(seat.1) })
    and every (horse, pole) in seats {
      if ends_on(seats, horse, pole) {
        (every other: Horse { other == horse or not ends_on(seats, other, pole) })
          and if board.seating.get(pole) is some(holder) { seats.any(seat => seat.0 == holder) }
      }
    }
}

// Whether each named horse is on the last pole that it was given, and every other is where it was.
spec fn has_placed(seats: [(Horse, Pole)], before: Board, after: Board) -> Bool {
  (every seat in seats { after.is_placed(seat.0) })
    and (every pole, horse in before.seating {
      seats.any(seat => seat.0 == horse) or after.seating.get(pole) == horse
    })
    and every pole, horse in after.seating {
      ends_on(seats, horse, pole)
        or (before.seating.get(pole) == horse and not seats.any(seat => seat.0 == horse))
    }
}

// Whether the named horses are off their poles, and every other is where it was.
spec fn has_lifted(horses: [Horse], before: Board, after: Board) -> Bool {
  keeps(before.seating, after.seating)
    and every pole, horse in before.seating { after.seating.has(pole) == (not horses.has(horse)) }
}

// Whether each name can only mean one horse, and just those horses came off their poles.
spec fn has_lifted_named(names: [Name], before: Board, after: Board) -> Bool {
  keeps(before.seating, after.seating)
    and (every name in names {
      any _, horse in before.seating { can_only_mean(name, horse, before) }
    })
    and every pole, horse in before.seating {
      after.seating.has(pole) == (not names.any(name => can_only_mean(name, horse, before)))
    }
}

// Whether each name can only mean one horse, and just those two changed places.
spec fn has_swapped(first: Name, second: Name, before: Board, after: Board) -> Bool {
  any one: Horse {
    any other: Horse {
      can_only_mean(first, one, before)
        and can_only_mean(second, other, before)
        and every pole: Pole {
          had = before.seating.get(pole)
          after.seating.get(pole)
            == if had == one { other } else if had == other { one } else { had }
        }
    }
  }
}

fn Game.obey(edit self, command: Command) -> List<Text> {
  // A command that's refused changes nothing, even if it names several horses.
  claim if fails { identical(self, old self) }
  claim if fails Refusal(reason) { is_true_of(reason, @board) }
  claim if fails Flaw(flaw) { command is :make(recipe) and recipe.has_flaw(flaw) }
  claim if fails :same_pole(pole, first, second) {
    command is :put(seats) and ends_on(seats, first, pole) and ends_on(seats, second, pole)
  }

  claim @is_scored_from(old self, command is :ride)

  // A put is judged by where its horses would end.
  claim if command is :put(seats) { succeeds == can_place(seats, old @board) }

  // A line that puts, takes or swaps horses moves all that it names, and no others.
  claim if succeeds and command is :put(seats) { has_placed(seats, old @board, @board) }
  claim if succeeds and command is :lift(names) { has_lifted_named(names, old @board, @board) }
  claim if succeeds and command is :swap(first, second) {
    has_swapped(first, second, old @board, @board)
  }

  // A make or a deal opens the puzzle that was asked for, with only its bolted horses placed.
  claim if succeeds and command is :make(recipe) {
    @origin is :made(_)
      and recipe.describes(@board.puzzle)
      and @board.seating == @board.puzzle.bolted
  }

  claim if command is :deal(deal) {
    succeeds and @origin == :dealt(deal) and @board.seating == @board.puzzle.bolted
  }

  // One of the ten always opens as the original, since the puzzle on the board is its origin's.
  claim if command is :open(level) { succeeds and @origin == :level(level) }

  // A count moves no horse. If the puzzle has it already, nothing changes. Otherwise it makes the
  // puzzle the player's own, unless nothing would win.
  claim if command is :set_opening(_) { @board.seating == old @board.seating }
  claim if command is :set_opening(opening) {
    if opening == old @board.puzzle.opening {
      succeeds and identical(self, old self)
    } else if succeeds {
      @origin is :made(_) and @board.puzzle.is_recount_of(old @board.puzzle, opening)
    } else {
      fails Refusal(reason) and reason == :unwinnable_with(opening)
    }
  }

  // Only a move or a change of puzzle touches the board. A ride or a hint doesn't.
  claim if command is :ride | :hint | :look | :list_puzzles | :help | :quit {
    identical(@board, old @board)
  }

  match command {
    :put(seats) => @board = with_placed(copy @board, seats)
    :lift(names) => @board = with_lifted_named(@board, names)
    :swap(first, second) => @board = with_swapped(copy @board, first, second)
    :clear => @board.clear()
    :look => {}
    :ride => return @ride()
    :hint => return [@hint()]
    :list_puzzles => return @puzzle_list()
    :open(level) => return @open(level)
    :make(recipe) => return @make(recipe)
    :deal(deal) => return @deal(deal)
    :set_opening(opening) => return @set_opening(opening)
    :next => return @next()
    :help => return [help]
    :quit => return @quit()
  }

  telling.scene(@board)
}

// The named horses all step off first, so that they can take each other's poles. Each stops only on
// the last pole that it's given, and passes any others.
fn with_placed(take board: Board, seats: [(Horse, Pole)]) -> Board {
  claim succeeds == can_place(seats, old board)
  claim if succeeds { has_placed(seats, old board, result) }
  claim if fails reason { is_true_of(reason, old board) }
  claim if fails :same_pole(pole, first, second) {
    ends_on(seats, first, pole) and ends_on(seats, second, pole)
  }

  for at, (horse, _) in seats {
    invariant identical(board.puzzle, (old board).puzzle)
    invariant keeps((old board).seating, board.seating)
    invariant every pole, other in (old board).seating {
      board.seating.has(pole) == (not seats[..at].any(seat => seat.0 == other))
    }

    if board.pole_of(horse) is not none { board.lift(horse) }
  }

  last_poles = last_pole_of_each(seats)
  for at, (horse, pole) in seats {
    invariant identical(board.puzzle, (old board).puzzle)
    invariant every seat in seats[..at] {
      (old board).is_loose(seat.0) and board.puzzle.poles.has(seat.1)
    }

    invariant every seat in seats[..at] {
      board.is_placed(seat.0) or any later in at..seats.size { seats[later].0 == seat.0 }
    }

    invariant every taken, other in (old board).seating {
      seats.any(seat => seat.0 == other) or board.seating.get(taken) == other
    }

    invariant every taken, other in board.seating {
      ends_on(seats, other, taken)
        or ((old board).seating.get(taken) == other and not seats.any(seat => seat.0 == other))
    }

    if last_poles.get(horse) != pole {
      board.pass(horse, pole)
      continue
    }

    board.put(horse, pole) catch :occupied(_, other) {
      // If this line put the other horse there, the player has never seen it on that pole.
      if seats.has((other, pole)) { fail Refusal.same_pole(pole, other, horse) }
      fail Refusal.occupied(pole, other)
    }
  }

  board
}

fn last_pole_of_each(seats: [(Horse, Pole)]) -> Map<Horse, Pole> {
  claim every horse: Horse {
    every pole: Pole { (result.get(horse) == pole) == ends_on(seats, horse, pole) }
  }

  var last_poles = Map<Horse, Pole>()
  for at, (horse, pole) in seats {
    invariant every named: Horse {
      every last: Pole {
        (last_poles.get(named) == last) == ends_on(seats[..at], named, last)
      }
    }

    last_poles[horse] = pole
  }

  last_poles
}

fn with_lifted_named(board: Board, names: [Name]) -> Board {
  claim if succeeds {
    has_lifted_named(names, board, result) and identical(result.puzzle, board.puzzle)
  }

  claim if fails reason {
    is_true_of(reason, board) and reason is not :same_pole(_, _, _)
  }

  with_lifted(copy board, names.map(name => horse_to_move(name, board)))
}

fn with_lifted(take board: Board, horses: [Horse]) -> Board {
  claim if succeeds { has_lifted(horses, old board, result) }
  claim if fails reason {
    is_true_of(reason, old board) and reason is not :same_pole(_, _, _)
  }

  distinct = Set.of(horses).keys()
  for at, horse in distinct {
    invariant identical(board.puzzle, (old board).puzzle)
    invariant has_lifted(distinct[..at], old board, board)

    board.lift(horse)
  }

  board
}

fn with_swapped(take board: Board, first: Name, second: Name) -> Board {
  claim if succeeds {
    has_swapped(first, second, old board, result) and identical(result.puzzle, old board.puzzle)
  }

  claim if fails reason {
    is_true_of(reason, old board) and reason is not :same_pole(_, _, _)
  }

  board.swap(horse_to_move(first, board), horse_to_move(second, board))
  board
}

fn Game.ride(edit self) -> List<Text> {
  claim if fails reason { reason is :still_waiting(_) and is_true_of(reason, @board) }

  outcome = @board.ride()
  story = telling.escape(@board.puzzle.wishes, outcome)
  if outcome.broken is not none {
    return story + ["They creep back to their poles. Try again, or ask for a hint."]
  }

  match @origin {
    :level(level) => {
      @solved.add(level)
      story + [@way_onward(level)]
    }
    :dealt(deal) if deal.next() is not none => story + ["Type next for another."]
    :dealt(_) | :made(_) => story
  }
}

fn Game.way_onward(self, level: Level) -> Text {
  if @solved.size == level_count {
    return "That was the last of them. At dawn, the carousel turns with nobody on it."
  }

  tally = "You've solved {@solved.size} of {level_count}."
  if level < level_count { "{tally} Type next to go on." } else { "{tally} Try: puzzles" }
}

fn Game.hint(self) -> Text { telling.hint(hints.for_board(@board)) }

fn Game.puzzle_list(self) -> List<Text> {
  var lines = List<Text>()
  for level in 1..=level_count {
    puzzle = levels.puzzle_at(level)
    label = "{if @origin == :level(level) { ">" } else { "" }} {level}".pad_start(4)
    mark = if @solved.has(level) { ", solved" } else { "" }
    lines.push("{label}. {puzzle.title} ({puzzle.horses.size} horses{mark})")
  }

  lines
    + ["To play one, type its number after puzzle, as in: puzzle 4", "For a new one, try: deal 7"]
}

fn Game.open(edit self, level: Level) -> List<Text> {
  if @origin != :level(level) { self = Game { ..Game.new(level), solved: @solved } }
  @introduction()
}

fn Game.make(edit self, recipe: Recipe) -> List<Text> {
  (puzzle, winners) = recipe.make()
  self = Game { origin: :made(winners.size), board: Board.new(puzzle), solved: @solved }
  @introduction()
}

fn Game.deal(edit self, deal: Deal) -> List<Text> {
  self = Game { origin: :dealt(deal), board: Board.new(deal.puzzle()), solved: @solved }
  @introduction()
}

fn Game.set_opening(edit self, opening: Count) -> List<Text> {
  claim if fails reason {
    reason == :unwinnable_with(opening) and is_true_of(reason, @board)
  }

  if opening == @board.puzzle.opening { return telling.scene(@board) }
  board = @board.with_opening(opening)
  winners = solver.solutions(board.puzzle)
  if winners.is_empty() { fail Refusal.unwinnable_with(opening) }
  self = Game { origin: :made(winners.size), board, solved: @solved }
  @introduction()
}

fn Game.next(edit self) -> List<Text> {
  if @origin is :level(level) and Level.of(level + 1) is some(next) { return @open(next) }
  if @origin is :dealt(deal) and deal.next() is some(next) { return @deal(next) }
  ["This is the last puzzle."]
}

fn Game.quit(edit self) -> List<Text> {
  @is_over = true
  ["The music winds down. You solved {@solved.size} of {level_count}."]
}
