# The Carousel Breakout

A counting-out puzzle for the terminal. Wooden horses escape one at a time as they pass the gate,
and each one's number says how many go by before the next leaps. Some reverse the ride, and some
take the count to the other ring. Put them on poles so that every foal follows its mother and the
leader leaves last. There are ten puzzles, from three horses to twelve, and the game can deal you
more, or play one that you make.

    stet release    # builds out/main
    out/main        # starts at the first puzzle
    out/main 6      # starts at the sixth

Type `clover b` to put Clover on pole B, `ride` to watch the escape, `hint` for a step toward a
solution, and `help` for the rules and the other commands. One period at the end of a line is
ignored, so you can paste a hint's `Put Clover on B.` Here's a first try that goes wrong:

    $ printf 'clover a pip b major c\nride\n' | out/main | tail -n 10
    The music starts, and the horses come past the gate.
      1. Clover... PIP leaps from B!
           ^ That breaks wish 1.
      2. Major... Clover... MAJOR leaps from C!
      3. Clover... Clover... CLOVER leaps from A!

    First wish broken: 1. Little Pip wants to leave right after Mother Clover.
    But Pip ran off without Clover.
    They creep back to their poles. Try again, or ask for a hint.

You can correct yourself on one line, as in `clover a pip a clover b`. A horse ends on the last pole
that you give it, and only that one has to be free.

In `take` and `swap`, a pole's letter names the horse on that pole, so `swap a b` exchanges the
horses on A and B. If a horse in the puzzle has that initial, and isn't on that very pole, the game
won't guess: `B could be Button or pole B. Type the horse's name.` A letter that isn't one of the
puzzle's poles is an initial, and two or more letters of a name always mean the horse. A take that
gives a pole as well, as `take clover off a` does, moves nothing, whatever the letter is.

You can paste a line from a chat or a web page. Each of U+00A0 (the no-break space), U+2000 to
U+200A, U+202F, U+205F and U+3000 counts as an ordinary space, anywhere in any line. No other
character outside ASCII does, so a line with a zero-width space, U+200B, is refused.

## Dealing a puzzle
`deal 7 41` opens the 41st puzzle with seven horses, and `deal 7` means `deal 7 1`. There are 999
deals for each size from 5 to 12 horses, and `next` opens the following one. A deal is the same for
everyone, so you can share it by its numbers. Each has exactly one winning arrangement.

## Making a puzzle
One line describes a puzzle. This one plays as puzzle 8 does:

    make poles 6 3; count 2; horses dahlia button rosie sprout juniper acorn kite major; bolt major e sprout f acorn x; kite after dahlia

Semicolons separate the parts, in any order, and names are read as in a put. Only `poles` and
`horses` are needed.

| Part | What it gives |
|-|-|
| `poles 6 3` | 3 to 8 outer poles from A, then any inner poles from W. W, X, Y and Z need A, C, E and G. |
| `horses clover pip major` | Three or more horses, including Major, in their order under "To place". `help` lists them all. |
| `count 2` | The opening count, from 0 to 9. It's 0 if it's left out. |
| `bolt major e sprout f` | Listed horses, and the poles that they're bolted to. At most 8 poles can be left free. |
| `kite after dahlia`, `juniper 4` | Up to six wishes, to leave at any time after another horse, or in a given place. |

Each listed foal also wishes to follow its mother, if she's listed, and Major to leave last. The
game says how many arrangements win, and refuses the puzzle if none does. Winning a made or dealt
puzzle doesn't count toward the ten.

## Changing the opening count
`count 3` changes the opening count of the puzzle in play to 3, whether it's one of the ten, a deal
or one that you made. It takes one number from 0 to 9. The poles, horses, bolts and wishes stay as
they are, and the horses that you've placed stay on their poles.

From then on it's your own puzzle, and plays as a made one does, even if you change the count back.
`puzzle 4` or `deal 7 41` opens the original again. If the puzzle already has that count, you just
get a `look`. If no arrangement would win with it, the count is refused, and nothing changes.

## What's proved
These hold for any puzzle, and not just for the ten. They start from a command that the game has
understood: reading what you type, and putting the answer into words, are only tested.

- **The count.** Exactly as many remaining horses go by as the last one's number says, and the next
  one leaps. Empty poles are skipped, and reversals and jumps take effect. The ride lists the horses
  that went by, in order.
- **The ride** runs whenever every horse has a pole, from your arrangement and the puzzle's opening
  count. Each horse leaves exactly once.
- **The verdict.** You win exactly when the order of leaving meets every wish. If you lose, the wish
  that's named really is broken, and the leap that's blamed is the one that put it out of reach. No
  earlier leap put any one wish out of reach.
- **The score.** One of the ten is marked solved by a winning ride of it, and by nothing else. So
  winning a made or dealt puzzle never marks one.
- **The moves.** No horse is ever on two poles, and a bolted horse never moves. A put, a take or a
  swap that's accepted moves the horses that it names as it says, and no others. That every legal
  take or swap is accepted, and that `clear` takes off all but the bolted horses, is proved of the
  board's single moves, but only tested of your commands.
- **A put** leaves each horse that it names on the last pole that you gave it. It's accepted exactly
  when its horses are in the puzzle and aren't bolted, all its poles are on the carousel, and no two
  horses would end on one pole.
- **Lone letters.** A take or a swap never moves a horse on a letter that could mean a different
  horse or pole of the puzzle. A letter that leaves no doubt is read as its horse, if that can move.
- **Refusals.** A refused command changes nothing, and nor does a line that the game can't read. The
  reason for refusing a move, a ride, a make or a count is true of your board or of your command.
- **The solver,** which the hints and the numbers of winning arrangements come from, finds every
  winning arrangement once, and nothing else.
- **A made puzzle** opens exactly when it keeps the rules, leaves at most eight poles free and can be
  solved. If not, you're told of the first of those that fails. It has the poles, horses, count,
  bolts and wishes that you gave, with only its bolted horses placed, and exactly as many winning
  arrangements as it says. Which foals get a wish is only tested.
- **A deal** depends only on its two numbers, and `deal` opens it with only its bolted horses placed.
  It keeps the rules of a make, and has the number of horses that you asked for, exactly one winning
  arrangement, a foal's wish, at most half its horses bolted and at most two wishes of the kinds that
  you can type. From eight horses up, it has inner poles, a horse that jumps and one that reverses.
  That the dealer always finds such a puzzle is only tested.
- **A change of count** moves no horse, and changes nothing if the puzzle has that count already.
  Otherwise it's refused exactly when no arrangement would win. If it's accepted, the puzzle is a
  made one with that count and the same poles, horses, bolts and wishes, and has exactly as many
  winning arrangements as it says. Opening one of the ten or a deal always gives the original.
- **The hints,** if the puzzle can be solved. You're asked to take a horse off only if no winning
  arrangement keeps all the placed horses. That horse is placed and isn't bolted, and the number
  that have to move is the fewest possible. A hint to place a horse is a legal move toward a win
  that keeps them all, and you're told to ride exactly when you'd win. Following the hints wins from
  any start.

The proofs take some things as given: the tables of horses and poles with their initials, the rule
of the count at the top of src/ride.stet, and what each wish means, which is `is_met` in
src/wishes.stet. They don't rule out a crash.

## What's only tested
- That each of the ten puzzles can be solved. Every arrangement of each is tried on a separate model,
  which turns the carousel a spoke at a time.
- That the rule of the count and the meanings of the wishes agree with that model.
- That a hint places the waiting horse that would leave soonest. Hints are also followed on puzzles
  with many solutions, and each one is judged by the model.
- Reading commands. Random moves are written in many ways, and each has to be read as it was meant,
  or refused. That includes telling a lone letter from a name, and dropping a final period.
- That a take never reads a letter after "on", or after a horse and "off", as a horse. Takes of up to
  four words are tried in every order, with each letter.
- That the pasted spaces count as ordinary ones, that a comma counts as "and", and that a refusal
  quotes only what you typed. Each is tried on jumbled lines.
- That a legal take or swap is accepted when it's typed, and that `clear` runs that move. Random
  typed moves are compared with the model's, and so is every letter, on random boards.
- Which true reason a refused letter gets, and that it's the leftmost letter's.
- That typing a hint's sentence makes its move, for each loose horse and free pole of each puzzle.
- Reading a make or a deal, and which foals get a wish. Random makes, sound or not, are compared with
  the model, and so are the winners of random deals.
- Reading a count. Every count of each of the ten is compared with the model, and so are random
  counts of deals with up to eight horses.
- That all 7,992 deals open, and are the same when they're played in the opposite order. That each
  size's first 100 all differ.
- That answers come within a second. A make, a count and a hint are timed on puzzles with eight
  free poles and up to 40,320 winners, and the deals are timed together.
- That `next` opens the right puzzle, and that the hint is for the board in play.
- All that's printed, including the picture, the told escape and the words of a hint.
- That odd or damaged input doesn't make the game panic.

## What's checked as it runs
- A puzzle lists no horse or pole twice, its bolted horses are its own, and so is each wish's owner.
- A hint needs a solution, so asking for one would panic if one of the ten puzzles had none.
