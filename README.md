# The Carousel Breakout

This is a counting-out puzzle for the terminal. The wooden horses of a carousel want to escape, and
each one that leaps off decides who goes next. You put them on their poles so that they leave in the
order that they wish. There are ten puzzles, from three horses to twelve, and the game can deal you
more, or play one that you make.

    stet release    # builds out/main
    out/main        # starts at the first puzzle
    out/main 6      # starts at the sixth

## The ride
This is the first puzzle's carousel, seen from above, with a horse on each of its three poles.

            .-------->------------>-------.
           /   A Pip        B Clover       \
          |      2            1             |
          '                                 |
      GATE                                  |
          .                                 |
          |                 C Major         |
           \                  2            /
            '--------<------------<-------'
    Counting from A, 1 goes by and the next leaps.

The horses come to the gate in the order of the arrows, starting with pole A. Each puzzle has an
opening count, which says how many go by before the first one leaps. Here it's 1, so Pip goes by and
Clover leaps.

The number that a horse wears says how many go by after its leap. That count starts just past the
pole that it left, and skips empty poles. Clover wears a 1, so Major goes by and Pip leaps. A count
may go around several times, and a horse is counted each time that it goes by, even if it's the one
that leaps in the end. Pip wears a 2, so Major goes by twice, and then he leaps too.

You win if the escape meets every wish. A foal wishes to be the very next to leave after its mother,
and Major, the leader, wishes to leave last. Pip is Clover's foal, so the ride above wins.

Later puzzles add a few things:
- A horse may wish to leave in a given place, such as 7th, or at any time after another horse.
- Some horses start bolted to their poles, and are marked with a `*`. Some puzzles have a pole to
  spare.
- A horse that's marked `reverse` turns the ride the other way as it leaps.
- Some carousels have an inner ring, whose poles W, X, Y and Z share their spokes with A, C, E and
  G. Only one ring is counted at a time, the outer one first. A horse that's marked `jump` escapes
  like any other, and takes the count to the other ring, inward or outward, from the next spoke on.
- If the ring to be counted is empty, the count goes on in the other, so a jump to an empty ring
  does nothing.

A horse has the same number and the same trick in every puzzle.

## Playing
You type one command on each line. This places the horses as in the picture, and watches them go:

    $ printf 'clover b pip a major c\nride\n' | out/main | tail -n 8
    The music starts, and the horses come past the gate.
      1. Pip... CLOVER leaps from B!
      2. Major... PIP leaps from A!
      3. Major... Major... MAJOR leaps from C!

    Every wish came true. The horses are free!
    You've solved 1 of 10. Type next to go on.

| Type | What it does |
|-|-|
| `clover b`, `clover b pip a` | It puts horses on empty poles. Horses that are named on one line may take each other's poles. |
| `take pip` | It takes one or more horses off their poles. |
| `swap pip clover` | It exchanges two horses. |
| `clear` | It takes off all but the bolted horses. |
| `ride` | It shows the escape, once every horse has a pole. |
| `hint` | It gives one step toward a solution. |
| `look` | It shows the carousel again. |
| `puzzles`, `puzzle 4`, `next` | These list the ten puzzles, open one of them, and open the following one. |
| `help`, `quit` | These show the rules and the commands, and end the game. |

A ride is told to its end even if you lose, and then you're shown the first wish that it broke. It
leaves the horses where you put them, so you can rearrange them and ride again.

A hint moves nothing and costs nothing. If some solution keeps the horses that you've placed, it
picks one such solution, and tells you where to put the waiting horse that would leave soonest.
Otherwise it names a horse to take off, from a solution that moves the fewest.

Every puzzle is open from the start. Leaving one forgets its arrangement, and nothing is saved
between runs.

## Dealing a puzzle
`deal 7 41` opens the 41st puzzle with seven horses, and `deal 7` means `deal 7 1`. There are 999
deals for each size from 5 to 12 horses, and `next` opens the following one. A deal is the same for
everyone, so you can share it by its numbers.

Each deal is a puzzle that you could make yourself. It has exactly one winning arrangement, a foal
and its mother, at most half its horses bolted, and at most two wishes of the kinds that you can
type. From eight horses up, it has inner poles, a horse that jumps and one that reverses. Each
size's first 100 deals all differ, in more than the order of their lists.

## Making a puzzle
One line describes a puzzle. This one plays as puzzle 8 does:

    make poles 6 3; count 2; horses dahlia button rosie sprout juniper acorn kite major; bolt major e sprout f acorn x; kite after dahlia

Semicolons separate the parts, in any order, and names are read as in a put. Only `poles` and
`horses` are needed.

| Part | What it gives |
|-|-|
| `poles 6 3` | It gives 3 to 8 outer poles from A, and then any inner poles from W. W, X, Y and Z need A, C, E and G. |
| `horses clover pip major` | It gives three or more horses, including Major, in their order under "To place". `help` lists them all. |
| `count 2` | It gives the opening count, from 0 to 9, which is 0 if it's left out. |
| `bolt major e sprout f` | It bolts listed horses to poles. At most 8 poles can be left free. |
| `kite after dahlia`, `juniper 4` | Each is a wish, to leave at any time after another horse, or in a given place. You can give up to six. |

Each listed foal also wishes to follow its mother, if she's listed, and Major to leave last. The
game says how many arrangements win, and refuses the puzzle if none does. Winning a made or dealt
puzzle doesn't count toward the ten.

## Changing the opening count
`count 3` changes the opening count of the puzzle in play to 3, whether it's one of the ten, a deal
or one that you made. It takes one number from 0 to 9. The poles, horses, bolts and wishes stay as
they are, in the same order, and the horses that you've placed stay on their poles.

From then on it's your own puzzle, and plays as a made one does, even if you change the count back.
`puzzle 4` or `deal 7 41` opens the original again. If the puzzle already has that count, nothing
changes, and you just get a `look`. If no arrangement would win with it, the count is refused.

## The fine points of typing
Capitals don't matter, and the start of a horse's name is enough. In a move, "on" may go before a
pole, "and" or a comma between horses, "with" in a swap, and "off" in a take. One period at the end
of a line is ignored, so you can paste a hint's `Put Clover on B.`

You can correct yourself on one line, as in `clover a pip a clover b`. A horse ends on the last pole
that you give it, and only that one has to be free.

In a put, a horse's initial always means the horse. In `take` and `swap`, a pole's letter names the
horse on that pole, so `swap a b` exchanges the horses on A and B. If a horse in the puzzle has that
initial, and isn't on that very pole, the game won't guess: `B could be Button or pole B. Type the
horse's name.` A letter that isn't one of the puzzle's poles is an initial, and two or more letters
of a name always mean the horse. A take that gives a pole as well, as `take clover off a` does,
moves nothing, whatever the letter is.

You can paste a line from a chat or a web page. Each of U+00A0 (the no-break space), U+2000 to
U+200A, U+202F, U+205F and U+3000 counts as an ordinary space, anywhere in any line. No other
character outside ASCII does, so a line with a zero-width space, U+200B, is refused.

## What's proved, and what's only tested
What's proved holds for any puzzle, and not just for the ten. The proofs start from a command that
the game has understood, so reading what you type, and putting the answer into words, are only
tested. They take some things as given: the tables of horses and poles with their initials, the rule
of the count at the top of src/ride.stet, and what each wish means, which is `is_met` in
src/wishes.stet. They don't rule out a crash.

Many tests compare the game with a model, which is a separate, slow version of it that turns the
carousel a spoke at a time and tries every arrangement.

### The ride and the score
These are proved:
- Exactly as many remaining horses go by as the last one's number says, and the next one leaps.
  Empty poles are skipped, and reversals and jumps take effect. The ride lists the horses that went
  by, in order.
- The ride runs whenever every horse has a pole, from your arrangement and the puzzle's opening
  count. Each horse leaves exactly once.
- You win exactly when the order of leaving meets every wish. If you lose, the wish that's named
  really is broken, and the leap that's blamed is the one that put it out of reach. No earlier leap
  put any one wish out of reach.
- One of the ten is marked solved by a winning ride of it, and by nothing else.

It's only tested that the rule of the count and the meanings of the wishes agree with the model.

### Moves and refusals
These are proved:
- No horse is ever on two poles, and a bolted horse never moves. A put, a take or a swap that's
  accepted moves the horses that it names as it says, and no others.
- A put leaves each horse that it names on the last pole that you gave it. It's accepted exactly
  when its horses are in the puzzle and aren't bolted, all its poles are on the carousel, and no two
  horses would end on one pole.
- A take or a swap never moves a horse on a letter that could mean a different horse or pole of the
  puzzle. A letter that leaves no doubt is read as its horse, if that can move.
- A refused command changes nothing, and nor does a line that the game can't read. The reason for
  refusing a move, a ride, a make or a count is true of your board or of your command.

That every legal take or swap is accepted, and that `clear` takes off all but the bolted horses, is
proved of the board's single moves, but only tested of your commands. Random typed moves are
compared with the model's, and so is every letter, on random boards. Which of several true reasons a
refusal gives is only tested too.

### Hints
These are proved:
- The solver, which the hints and the numbers of winning arrangements come from, finds every winning
  arrangement once, and nothing else.
- If the puzzle can be solved, you're asked to take a horse off only if no winning arrangement keeps
  all the placed horses. That horse is placed and isn't bolted, and the number that have to move is
  the fewest possible.
- A hint to place a horse is a legal move toward a win that keeps them all, and you're told to ride
  exactly when you'd win. If the puzzle can be solved, following the hints wins from any start.

It's only tested that a hint is for the board in play, and that it places the waiting horse that
would leave soonest. Hints are followed on puzzles with many solutions, and each is judged by the
model. Typing a hint's sentence is tested for each loose horse and free pole of each of the ten.

### The puzzles
These are proved:
- Opening one of the ten or a deal always gives the original.
- A deal depends only on its two numbers, and opens with only its bolted horses placed. It keeps the
  rules of a make, and has the number of horses that you asked for, exactly one winning arrangement,
  a foal's wish, at most half its horses bolted and at most two wishes of the kinds that you can
  type. From eight horses up, it has inner poles, a horse that jumps and one that reverses.
- A made puzzle opens exactly when it keeps the rules, leaves at most eight poles free and can be
  solved. If not, you're told of the first of those that fails. It has the poles, horses, count,
  bolts and wishes that you gave, with only its bolted horses placed, and exactly as many winning
  arrangements as it says.
- A change of count moves no horse, and changes nothing if the puzzle has that count already.
  Otherwise it's refused exactly when no arrangement would win. If it's accepted, the puzzle is a
  made one with that count and the same poles, horses, bolts and wishes, and has exactly as many
  winning arrangements as it says.

These are only tested:
- Each of the ten can be solved. The model tries every arrangement of each. If one had no solution,
  asking for a hint would panic.
- The dealer always finds a puzzle. All 7,992 deals open, match a checksum, and are the same when
  they're played in the opposite order. Each size's first 100 all differ.
- The right foals get a wish in a made puzzle, and `next` opens the right puzzle.

Random makes, sound or not, are also compared with the model. So are the winners of random deals,
every count of each of the ten, and random counts of deals with up to eight horses.

As it runs, the game checks that a puzzle lists no horse or pole twice, and that its bolted horses
and each wish's owner are its own.

### Reading, printing and speed
All of these are only tested:
- Each command is read as it was meant, or refused. Random moves are written in many ways, which
  includes telling a lone letter from a name, and dropping a final period.
- A take never reads a letter after "on", or after a horse and "off", as a horse. Takes of up to
  four words are tried in every order, with each letter.
- The pasted spaces count as ordinary ones, a comma counts as "and", and a refusal quotes only what
  you typed. Each is tried on jumbled lines.
- The picture, the told escape, the words of a hint and all else that's printed are right.
- Odd or damaged input doesn't make the game panic.
- Every answer comes within a second. A make, a count and a hint are timed on puzzles with eight
  free poles and up to 40,320 winners, and the deals are timed together.

## Finding your way in the code
src/game.stet is the place to start. It has src/commands.stet read a line, carries the command out,
and has src/telling.stet put the answer into words. Each module's first line says what it's for.

A module's own tests are beside it. The tests that play the game by typing are in src/play/, with a
file for each subject. The model is src/model.tests, and the scripts in test/ run the built game.
NOTES.md has the rules that must always hold, and the small ones that this page leaves out.
