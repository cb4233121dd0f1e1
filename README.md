# The Carousel Breakout

A counting-out puzzle for the terminal. Wooden horses escape one at a time as they pass the gate,
and each one's number says how many go by before the next leaps. Some reverse the ride, and some
take the count to the other ring. Put them on poles so that every foal follows its mother and the
leader leaves last. There are ten puzzles, from three horses to twelve.

    stet release    # builds out/main
    out/main        # starts at the first puzzle
    out/main 6      # starts at the sixth

Type `clover b` to put Clover on pole B, `ride` to watch the escape, `hint` for a step toward a
solution, and `help` for the rules and the other commands. One period at the end of a line is
ignored, so you can paste a hint's `Put Clover on B.` Here's a first try that goes wrong:

    $ printf 'clover a pip b major c\nride\n' | out/main | tail -n 10
    The music starts, and the horses come past the gate.
      1. Clover... PIP leaps from B!
           ^ That breaks wish 1.
      2. Major... Clover... MAJOR leaps from C!
      3. Clover... Clover... CLOVER leaps from A!

    First wish broken: 1. Little Pip wants to leave right after Mother Clover.
    But Pip ran off without Clover.
    They creep back to their poles. Try again, or ask for a hint.

In `take` and `swap`, a pole's letter names the horse on that pole, so `swap a b` exchanges the
horses on A and B. If a horse in the puzzle has that initial, and isn't on that very pole, the game
won't guess: `B could be Button or pole B. Type the horse's name.` A letter that isn't one of the
puzzle's poles is an initial, and two or more letters of a name always mean the horse.

## What's proved
These hold for any puzzle, and not just for the ten. They don't cover reading what you type, or
putting the answer into words.

- **The count.** Exactly as many remaining horses go by as the last one's number says, and the next
  one leaps. Empty poles are skipped, and reversals and jumps take effect. The horses that are
  listed as going by are those same ones, in order.
- **The ride** runs whenever every horse has a pole, from the player's seating and the puzzle's
  opening count. Each horse leaves exactly once.
- **The verdict.** A ride is a win exactly when its order of leaving meets every wish. Otherwise, the
  wish that's picked out really isn't met, and the leap that's blamed is the one that put it out of
  reach. Until that leap, each wish, taken alone, could still have been met by some order of leaving,
  if it ever could.
- **The score.** A puzzle is marked solved by a winning ride of it, and by nothing else.
- **The moves.** Putting one horse on a pole, taking one off, swapping two and clearing the board
  are accepted exactly when they're legal, and move just the horses that they should. No horse is on
  two poles, and a bolted horse never moves. A put, a take or a swap that's accepted moves all
  the horses that it names, and no others.
- **Lone letters.** A take or a swap never moves a horse on a letter that could mean a different
  horse or pole of the puzzle. A letter that leaves no doubt is read as its horse, if that can move.
- **Refusals.** A refused move or ride changes nothing, and its reason is true of the board that you
  see, or of the line that you typed.
- **The solver** finds every winning arrangement, and nothing else.
- **The hints,** if the puzzle can be solved. A hint asks you to take a horse off only if no winning
  arrangement keeps all the placed horses. That horse is placed and isn't bolted, and the number
  that have to move is the fewest possible. A hint to place a horse is a legal move toward a win
  that keeps them all, and you're told to ride exactly when you'd win. Following the hints wins from
  any start.

The claims take some things as given: the tables of horses and poles with their initials, the rule
of the count at the top of src/ride.stet, and what each wish means, which is `is_met` in
src/wishes.stet. They're about calls that return, so they don't rule out a panic.

## What's only tested
- That each of the ten puzzles can be solved. Every arrangement of each is tried on a separate model,
  which turns the carousel a spoke at a time.
- That the rule of the count and the meanings of the wishes agree with that model.
- That a hint places the waiting horse that would leave soonest. Hints are also followed on puzzles
  with many solutions, and each one is judged by the model.
- Reading commands. Random moves are written in many ways, and each has to be read as it was meant,
  or refused. That includes telling a lone letter from a name, and dropping a final period.
- That a legal put, take or swap is accepted when it's typed, that a horse sent to two poles ends on
  the later one, and that `clear` runs that move. Random typed moves are compared with the model's,
  and so is every letter, on random boards.
- Which true reason a refused letter gets, and that it's the leftmost letter's.
- That typing a hint's sentence makes its move, for each loose horse and free pole of each puzzle.
- That `next` and `puzzle` open the right puzzle, and that the hint is for the board in play.
- All that's printed, including the picture, the told escape and the words of a hint.
- That odd or damaged input doesn't make the game panic.

## What's checked as it runs
- A puzzle lists no horse or pole twice, its bolted horses are its own, and so is each wish's owner.
- A hint needs a solution, so asking for one in a puzzle that had none would panic.
