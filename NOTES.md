# Notes

## Rules that must always hold
1. Every horse on the carousel leaves exactly once.
2. Counting skips empty poles: exactly as many remaining horses go by as the last one's number says.
3. Any arrangement that meets all the stated wishes wins, and no other does.
4. When I lose, I'm shown a wish that my escape really broke, and none was broken sooner.
5. One of the ten is marked solved by a winning ride of it, and by nothing else, so never by winning a made or dealt puzzle.
6. Every puzzle that opens can be solved, and a made or dealt one has exactly as many winning arrangements as it says.
7. A deal is the same puzzle in every run, whatever was played before.
8. Changing the count moves no horse, and opening one of the ten or a deal again gives me the original, with its own count.
9. No horse is on two poles, a bolted horse never moves, and a move never shifts a horse that I didn't name.
10. When a put is accepted, each horse that it names ends on the last pole that I gave it.
11. A take or a swap never moves a horse on a letter that could mean a different horse or pole of this puzzle. A take never reads the letter after "on", or after a horse and "off", as a horse.
12. A line that's refused, whether it's a move, a `make`, a `deal`, a `count` or anything else, changes nothing. Its reason is true of the board that I see, or of the line that I typed.
13. A refusal quotes only what I typed, apart from capitals, spacing, characters that can't be printed, and being cut short.
14. A hint keeps the horses that I've placed whenever some solution keeps them, and following hints always wins.
15. When a hint tells me to put or take a horse, typing that sentence as it's printed makes that move.

## Other rules
- Each puzzle gives its own opening count, which starts at pole A, going forward, in the outer ring.
- A count starts at the spoke after the one that was just left. It may go around several times, and the horse that ends up leaping is counted each time that it goes by.
- Only one ring is counted at a time. A jumping horse escapes like any other, and takes the count to the other ring, inward or outward.
- If the ring to be counted is empty, the count goes on in the other. So a jump to an empty ring does nothing.
- A horse has the same number and trick in every puzzle.
- A foal follows its mother only if it's the very next to leave after her.
- The first broken wish is the one that's lost earliest in the escape. If one leap loses several, it's the highest of those in the list.
- Besides the foals' and the leader's wishes, a horse may wish to leave in a given place, or at any time after another.
- Some horses start bolted to their poles, and some puzzles have a pole to spare.
- A ride is refused until every horse has a pole, with `Nobody gets left behind. Still to place: Pip, Major`. It's told to its end even after a wish is broken, and leaves the arrangement as it was.
- A horse can only be put on an empty pole, but horses named on one line may take each other's poles.
- If a line puts a horse on several poles, only the last has to be free. An earlier one may be named for another horse, or hold one, even a bolted one, but has to be on this carousel. Two horses that would end on one pole get `Clover and Pip can't both go on pole A.` None of this applies to the bolts of a `make`.
- In a move, "on" goes before a pole, "and" or a comma between horses, "with" in a swap, and "off" in a take.
- A take with any lone letter right after "on", or right after an "off" that doesn't directly follow `take`, gets only `Name each horse without its pole, as in: take pip`. So `take clover off s` moves nothing, but `take off s`, `take clover off, s` and `take clover off sprout` all name Sprout.
- Where a take or a swap expects a horse, a lone letter, in either case, is read against the puzzle in play and the board as it was before the line:
  1. If the puzzle has that pole, and no horse with that initial, it names the horse on the pole, or is refused with `Pole G is empty.`
  2. If the puzzle has both, and that horse is on that pole, it names that horse.
  3. If the puzzle has both, and that horse is elsewhere or waiting, it's refused with `B could be Button or pole B. Type the horse's name.`
  4. If the puzzle has no such pole, it's a horse's initial.
- A horse that's named by its pole is treated as if its name had been typed. Two or more letters of a name always mean the horse, and so does an initial in a put.
- If several letters are refused, the reason is the leftmost one's. A refused take with several letters or names adds `None of them was moved.`, even if the fault is a lone letter, as in `take pip q`. A line that can't be read at all, such as `take pip zebra` or `take pip off c`, gets only its complaint.
- One period at the end of a line is dropped, with any spaces around it, before the line is read, so a complaint quotes the line without it. Any other period is refused.
- A hint moves nothing and costs nothing. It places the waiting horse that would leave soonest, in one of the solutions that keep the placed horses. If no solution keeps the placed horses, it names one to take off, from a solution that moves the fewest.
- Every puzzle is open from the start. Leaving one forgets its arrangement, and nothing is saved between runs.
- A made puzzle's wishes are, in order: each listed foal follows its mother if she's listed (Pip, Button, Sprout, Acorn), then the typed wishes, then Major leaves last. A wish that's typed twice is listed twice.
- In a `make`, "and" or a comma may go between the horses that are listed or bolted, and "on" before a bolt's pole.
- A `make` is refused, with a reason that's true of the line, if it breaks the forms in README.md, repeats a part other than a wish, lists or bolts a horse twice, names a horse or pole that its puzzle lacks, or can't give each horse its own pole. Otherwise, if over eight poles have no bolted horse, it gets `Bolt more horses: at most 8 poles can be free.` Otherwise, if nothing wins, it gets `No arrangement meets all those wishes.`
- An empty part of a `make` is skipped, so a stray semicolon doesn't break its form, even right after `make`.
- A wish that could never be met, such as `pip 9` among five horses or `pip after pip`, isn't a broken form, so it gets `No arrangement meets all those wishes.` But `pip 0` is one, since places start at 1.
- Two arrangements differ if any horse is on a different pole, even if the horses leave in the same order.
- A deal with missing or wrong numbers gets `Deal 5 to 12 horses, with a number from 1 to 999, as in: deal 7 41`
- Each deal is a puzzle that `make` would accept. It has exactly one winning arrangement, a foal and its mother, at most half its horses bolted, and at most two wishes of the typed kinds. From eight horses up, it has inner poles, a horse that jumps and one that reverses. Each size's first 100 deals all differ, in more than the order of their lists.
- A made or dealt puzzle is headed `Your own puzzle` or `Deal 41 with 7 horses`, and says how many arrangements win in place of a story. A `make` or a `deal` always opens it with only the bolted horses placed, even if it's the one in play.
- A win of one ends at `Every wish came true. The horses are free!`, and a deal below 999 adds `Type next for another.` At 999, or in a made puzzle, `next` says `This is the last puzzle.`
- From a made or dealt puzzle, `puzzle 4` opens puzzle 4 afresh, and `puzzles` marks none with `>`. That list always ends with `For a new one, try: deal 7`
- A `count` that changes the opening count keeps the poles, horses, bolts and wishes in their order. From then on the puzzle is a made one, under all the rules for those, even if the count is changed back.
- A `count` that the puzzle already has changes nothing, and gets what `look` gives.
- A `count` with which no arrangement wins is refused, with `No arrangement meets all those wishes with a count of 3.`
- A `count` without just one number from 0 to 9, read as in a `make`, gets `Give an opening count from 0 to 9, as in: count 2`
- Every answer comes within a second.
- The game exits with 0 at `quit` or the end of its input, 1 if its input can't be read, 2 for a wrong command line, and 101 if its output can't be written. A closed pipe ends it with 141.
