// The tests in this folder play the game by typing lines, and each file has one subject. This one
// has what they share.
import random
import /src/game { Game }
import /src/levels { Level }
import /src/samples

pub data Player { game: Game }

pub fn Player.new(level: Level) -> Player { Player { game: Game.new(level) } }

// A player who has put most of the puzzle's horses on random poles.
pub fn Player.partly_played(level: Level, edit rng: random.Rng) -> Player {
  var player = Player.new(level)
  board = samples.scattered(levels.puzzle_at(level), 0.8, edit rng)
  for pole, horse in board.seating {
    if not board.puzzle.bolted.has(pole) { _ = player.play(["{horse.name} {pole.name}"]) }
  }

  expect player.game.board == board
  player
}

// Returns the answer to the last of these lines.
pub fn Player.play(edit self, lines: [Str]) -> Text {
  var answer = ""
  for line in lines { answer = @game.respond(line).join("\n") }
  answer
}

// Who is on each of the puzzle's poles.
pub fn Player.seats(self) -> Text {
  board = @game.board
  board.puzzle.poles.map(pole => "{board.seating.get(pole)?.title else "_"}").join(" ")
}

pub fn Player.seats_after(edit self, line: Str) -> Text {
  _ = @play([line])
  @seats()
}

pub fn Player.follow_hints(edit self) {
  for _ in 0..@game.board.waiting().size { _ = @play([advice(@play(["hint"]))]) }
}

// The sentence of a hint that says what to do, just as it's printed.
pub fn advice(hint: Str) -> Text { hint.cut_text(". ").1 else panic("a hint has two sentences") }

// What follows the heading and the story.
pub fn scene_in(introduction: Str) -> Text {
  introduction.cut_text("\n\n").1 else panic("a blank line comes before the scene")
}
