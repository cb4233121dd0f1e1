// One sitting at the game. It takes the player's commands, and returns the lines to print.
import ./board { Board, Refusal }
import ./commands { Command }
import ./dealer { Deal }
import ./help
import ./hints
import ./horses { Count }
import ./levels { Level, level_count }
import ./moves { Clash }
import ./naming { BadLetter }
import ./puzzle { Puzzle }
import ./recipe { Flaw, Recipe }
import ./solver
import ./telling

// Where the puzzle in play came from. One whose count was changed is a made one.
type Origin = level(Level) | made(winner_count: Size) | dealt(Deal)

spec fn Origin.is_true_of(self, puzzle: Puzzle) -> Bool {
  match self {
    // The puzzle that a win is counted for is the one on the board.
    :level(level) => identical(puzzle, levels.puzzle_at(level))
    // A made puzzle can be solved, in exactly as many ways as it says.
    :made(count) => count >= 1 and puzzle.has_winner_count(count)
    // So can a deal, which doesn't depend on what was played before.
    :dealt(deal) => puzzle.has_winner_count(1) and identical(puzzle, deal.puzzle())
  }
}

pub type Game {
  origin: Origin,
  pub readonly board: Board,
  pub readonly solved: Set<Level> = Set(),
  pub readonly is_over: Bool = false,
}
  claim @origin.is_true_of(@board.puzzle)

// No arrangement of the puzzle in play would win from this opening count.
type UnwinnableCount { opening: Count }

pub fn Game.new(level: Level) -> Game {
  claim result.origin == :level(level) and result.solved.is_empty()

  Game { origin: :level(level), board: Board.new(levels.puzzle_at(level)) }
}

// Whether the same puzzles are solved as before, plus the one that was just won, if it was ridden.
spec fn Game.is_scored_from(self, before: Game, has_ridden: Bool) -> Bool {
  is_win = has_ridden and before.board.puzzle.is_won_by(before.board.seating)
  every level: Level {
    @solved.has(level) == (before.solved.has(level) or (is_win and before.origin == :level(level)))
  }
}

pub fn Game.greeting(self) -> List<Text> { [help.welcome, ""] + @introduction() }

fn Game.introduction(self) -> List<Text> {
  heading: List<Text> = match @origin {
    :level(level) => ["Puzzle {level} of {level_count}: {@board.puzzle.title}", @board.puzzle.story]
    :made(winner_count) => ["Your own puzzle", telling.winners(winner_count)]
    :dealt(deal) => ["Deal {deal.number} with {deal.size} horses", telling.winners(1)]
  }

  heading + [""] + telling.scene(@board)
}

pub fn Game.respond(edit self, line: Str) -> List<Text> {
  // A winning ride marks its puzzle solved. Nothing else marks one, and nothing unmarks one.
  claim @is_scored_from(old self, commands.parse(line) returns :ride)

  // A line that can't be read, such as a deal with wrong numbers, changes nothing.
  claim if commands.parse(line) fails _ { identical(self, old self) }

  command = commands.parse(line) catch e { return [e.message] }
  @answer(command)
}

fn Game.answer(edit self, command: Command) -> List<Text> {
  @obey(command) catch e {
    var lines: List<Text> = match e {
      Refusal(reason) => telling.refusal(reason)
      BadLetter(reason) => [telling.bad_letter(reason)]
      Clash(clash) => [telling.clash(clash)]
      Flaw(reason) => [telling.flaw(reason)]
      UnwinnableCount(refused) => [telling.unwinnable_count(refused.opening)]
    }

    if has_several_moves(command) { lines.push("None of them was moved.") }
    lines
  }
}

fn has_several_moves(command: Command) -> Bool {
  (command is :put(seats) and seats.size > 1) or (command is :lift(names) and names.size > 1)
}

fn Game.obey(edit self, command: Command) -> List<Text> {
  // A command that's refused changes nothing, even if it names several horses.
  claim if fails { identical(self, old self) }

  // Each kind of reason is true of the board, or of the command.
  claim if fails Refusal(reason) { reason.is_true_of(@board) }
  claim if fails BadLetter(reason) { reason.is_true_of(@board) }
  claim if fails Clash(clash) { command is :put(seats) and clash.is_true_of(seats) }
  claim if fails Flaw(flaw) { command is :make(recipe) and recipe.has_flaw(flaw) }
  claim if fails UnwinnableCount(refused) {
    @board.puzzle.with_opening(refused.opening).has_winner_count(0)
  }

  claim @is_scored_from(old self, command is :ride)

  // A put is judged by where its horses would end.
  claim if command is :put(seats) { succeeds == moves.can_place(seats, old @board) }

  // A line that puts, takes or swaps horses moves all that it names, and no others.
  claim if succeeds and command is :put(seats) { moves.has_placed(seats, old @board, @board) }
  claim if succeeds and command is :lift(names) { moves.has_lifted(names, old @board, @board) }

  claim if succeeds and command is :swap(first, second) {
    moves.has_swapped(first, second, old @board, @board)
  }

  // A make or a deal opens the puzzle that was asked for, with only its bolted horses placed.
  claim if succeeds and command is :make(recipe) {
    @origin is :made(_)
      and recipe.describes(@board.puzzle)
      and @board.seating == @board.puzzle.bolted
  }

  claim if command is :deal(deal) {
    succeeds and @origin == :dealt(deal) and @board.seating == @board.puzzle.bolted
  }

  // One of the ten always opens as the original, since the puzzle on the board is its origin's.
  claim if command is :open(level) { succeeds and @origin == :level(level) }

  // A count moves no horse. If the puzzle has it already, nothing changes. Otherwise it makes the
  // puzzle the player's own, unless nothing would win.
  claim if command is :set_opening(_) { @board.seating == old @board.seating }
  claim if command is :set_opening(opening) {
    if opening == old @board.puzzle.opening {
      succeeds and identical(self, old self)
    } else if succeeds {
      @origin is :made(_) and @board.puzzle.is_recount_of(old @board.puzzle, opening)
    } else {
      fails UnwinnableCount(refused) and refused.opening == opening
    }
  }

  // Only a move or a change of puzzle touches the board. A ride or a hint doesn't.
  claim if command is :ride | :hint | :look | :list_puzzles | :help | :quit {
    identical(@board, old @board)
  }

  match command {
    :put(seats) => @board = moves.with_placed(copy @board, seats)
    :lift(names) => @board = moves.with_lifted(copy @board, names)
    :swap(first, second) => @board = moves.with_swapped(copy @board, first, second)
    :clear => @board.clear()
    :look => {}
    :ride => return @ride()
    :hint => return [@hint()]
    :list_puzzles => return @puzzle_list()
    :open(level) => return @open(level)
    :make(recipe) => return @make(recipe)
    :deal(deal) => return @deal(deal)
    :set_opening(opening) => return @set_opening(opening)
    :next => return @next()
    :help => return [help.text]
    :quit => return @quit()
  }

  telling.scene(@board)
}

fn Game.ride(edit self) -> List<Text> {
  claim if fails reason { reason is :still_waiting(_) and reason.is_true_of(@board) }

  outcome = @board.ride()
  story = telling.escape(@board.puzzle.wishes, outcome)
  if outcome.broken is not none {
    return story + ["They creep back to their poles. Try again, or ask for a hint."]
  }

  match @origin {
    :level(level) => {
      @solved.add(level)
      story + [@way_onward(level)]
    }
    :dealt(deal) if deal.next() is not none => story + ["Type next for another."]
    :dealt(_) | :made(_) => story
  }
}

fn Game.way_onward(self, level: Level) -> Text {
  if @solved.size == level_count {
    return "That was the last of them. At dawn, the carousel turns with nobody on it."
  }

  tally = "You've solved {@solved.size} of {level_count}."
  if level < level_count { "{tally} Type next to go on." } else { "{tally} Try: puzzles" }
}

fn Game.hint(self) -> Text { telling.hint(hints.for_board(@board)) }

fn Game.puzzle_list(self) -> List<Text> {
  var lines = List<Text>()
  for level in 1..=level_count {
    puzzle = levels.puzzle_at(level)
    label = "{if @origin == :level(level) { ">" } else { "" }} {level}".pad_start(4)
    mark = if @solved.has(level) { ", solved" } else { "" }
    lines.push("{label}. {puzzle.title} ({puzzle.horses.size} horses{mark})")
  }

  lines
    + ["To play one, type its number after puzzle, as in: puzzle 4", "For a new one, try: deal 7"]
}

// Puts another puzzle in play.
fn Game.start(edit self, origin: Origin, take board: Board) -> List<Text> {
  proved require origin.is_true_of(board.puzzle)

  @origin = origin
  @board = board
  @introduction()
}

fn Game.open(edit self, level: Level) -> List<Text> {
  if @origin == :level(level) { return @introduction() }
  @start(:level(level), Board.new(levels.puzzle_at(level)))
}

fn Game.make(edit self, recipe: Recipe) -> List<Text> {
  (puzzle, winners) = recipe.make()
  @start(:made(winners.size), Board.new(puzzle))
}

fn Game.deal(edit self, deal: Deal) -> List<Text> { @start(:dealt(deal), Board.new(deal.puzzle())) }

fn Game.set_opening(edit self, opening: Count) -> List<Text> {
  claim if fails refused {
    refused.opening == opening and @board.puzzle.with_opening(opening).has_winner_count(0)
  }

  if opening == @board.puzzle.opening { return telling.scene(@board) }
  board = @board.with_opening(opening)
  winners = solver.solutions(board.puzzle)
  if winners.is_empty() { fail UnwinnableCount { opening } }
  @start(:made(winners.size), board)
}

fn Game.next(edit self) -> List<Text> {
  if @origin is :level(level) and Level.of(level + 1) is some(next) { return @open(next) }
  if @origin is :dealt(deal) and deal.next() is some(next) { return @deal(next) }
  ["This is the last puzzle."]
}

fn Game.quit(edit self) -> List<Text> {
  @is_over = true
  ["The music winds down. You solved {@solved.size} of {level_count}."]
}
