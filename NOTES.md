# Notes

## Open questions about the spec
- **Does a take that names no known horse add "None of them was moved."?** Here it does if the fault is a lone letter, as in `take pip q`, since that's a refused take with several letters or names. A line that can't be read at all, such as `take pip zebra` or `take pip off c`, gets only its complaint.

## Rules that must always hold
1. Every horse on the carousel leaves exactly once.
2. Counting skips empty poles: exactly as many remaining horses go by as the last one's number says.
3. Any arrangement that meets all the stated wishes wins, and no other does.
4. When I lose, I'm shown a wish that my escape really broke, and none was broken sooner.
5. A hint keeps the horses that I've placed whenever some solution keeps them, and following hints always wins.
6. Every puzzle can be solved.
7. No horse is on two poles, a bolted horse never moves, and a line that's refused changes nothing and gives a reason that's true of the board that I see. A move never shifts a horse that I didn't name.
8. A puzzle is marked solved by a winning ride of it, and by nothing else.
9. A take or a swap never moves a horse on a letter that could mean a different horse or pole of this puzzle.
10. When a hint tells me to put or take a horse, typing that sentence as it's printed makes that move.

## Other rules
- Each puzzle gives its own opening count, which starts at pole A, going forward, in the outer ring.
- A count starts at the spoke after the one that was just left. It may go around several times, and the horse that ends up leaping is counted each time that it goes by.
- Only one ring is counted at a time. A jumping horse escapes like any other, and takes the count to the other ring, inward or outward.
- If the ring to be counted is empty, the count goes on in the other. So a jump to an empty ring does nothing.
- A horse has the same number and trick in every puzzle.
- A foal follows its mother only if it's the very next to leave after her.
- The first broken wish is the one that's lost earliest in the escape. If one leap loses several, it's the highest of those in the list.
- Besides the foals' and the leader's wishes, a horse may wish to leave in a given place, or at any time after another.
- Some horses start bolted to their poles, and some puzzles have a pole to spare.
- A ride is refused until every horse has a pole, with `Nobody gets left behind. Still to place: Pip, Major`. It's told to its end even after a wish is broken, and leaves the arrangement as it was.
- A horse can only be put on an empty pole, but horses named on one line may take each other's poles. If a line puts a horse on two poles, it ends on the later one.
- In a move, "on" goes before a pole, "and" or a comma between horses, "with" in a swap, and "off" in a take. A letter after "on", or after a horse and "off", is never read as a horse, so `take pip off c` is refused.
- Where a take or a swap expects a horse, a lone letter, in either case, is read against the puzzle in play and the board as it was before the line:
  1. If the puzzle has that pole, and no horse with that initial, it names the horse on the pole, or is refused with `Pole G is empty.`
  2. If the puzzle has both, and that horse is on that pole, it names that horse.
  3. If the puzzle has both, and that horse is elsewhere or waiting, it's refused with `B could be Button or pole B. Type the horse's name.`
  4. If the puzzle has no such pole, it's a horse's initial.
- A horse that's named by its pole is treated as if its name had been typed. Two or more letters of a name always mean the horse, and so does an initial in a put.
- If several letters are refused, the reason is the leftmost one's. A refused take with several letters or names adds `None of them was moved.`
- One period at the end of a line is dropped, with any spaces around it, before the line is read, so a complaint quotes the line without it. Any other period is refused.
- A hint moves nothing and costs nothing. It places the waiting horse that would leave soonest. If no solution keeps the placed horses, it names one to take off, from a solution that moves the fewest.
- Every puzzle is open from the start. Leaving one forgets its arrangement, and nothing is saved between runs.
- The game exits with 0 at `quit` or the end of its input, 1 if its input can't be read, 2 for a wrong command line, and 101 if its output can't be written. A closed pipe ends it with 141.
