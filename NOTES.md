# Notes

## Open questions about the spec
- **What does "jump to the inner ring" do?** Here both rings hold horses, and only one is counted at a time. A jumping horse escapes like any other, and takes the count across to the other ring: inward from the outer ring, outward from the inner. The other reading, that the horse itself changes poles and escapes later, isn't built.
- **How closely does a foal "follow" its mother?** Here it has to be the very next to leave.
- **Which broken wish is "the first"?** Here it's the one that is lost earliest in the escape, not the one highest in the list. If one leap loses several, it's the highest of those in the list.
- **Should a lone letter in `take` or `swap` be a horse or a pole?** Here it's a horse's initial, so `swap b d` exchanges Button and Dahlia, and not the horses on poles B and D. It could name the pole, or be refused where it might be either.

## Rules that must always hold
1. Every horse on the carousel leaves exactly once.
2. Counting skips empty poles: exactly as many remaining horses go by as the last one's number says.
3. Any arrangement that meets all the stated wishes wins, and no other does.
4. When I lose, I'm shown a wish that my escape really broke, and none was broken sooner.
5. A hint keeps the horses that I've placed whenever some solution keeps them, and following hints always wins.
6. Every puzzle can be solved.
7. No horse is on two poles, a bolted horse never moves, and a move that's refused changes nothing and gives a true reason. A move never shifts a horse that I didn't name.
8. A puzzle is marked solved by a winning ride of it, and by nothing else.

## Other rules
- Each puzzle gives its own opening count, which starts at pole A, going forward, in the outer ring.
- A count starts at the spoke after the one that was just left. It may go around several times, and the horse that ends up leaping is counted each time that it goes by.
- If the ring to be counted is empty, the count goes on in the other. So a jump to an empty ring does nothing.
- A horse has the same number and trick in every puzzle.
- Besides the foals' and the leader's wishes, a horse may wish to leave in a given place, or at any time after another.
- Some horses start bolted to their poles, and some puzzles have a pole to spare.
- A ride is refused until every horse has a pole. It's told to its end even after a wish is broken, and leaves the arrangement as it was.
- A horse can only be put on an empty pole, but horses named on one line may take each other's poles. If a line puts a horse on two poles, it ends on the later one.
- In a move, "on" goes before a pole, "and" or a comma between horses, "with" in a swap, and "off" in a take. A letter after "on", or after a horse and "off", is never read as a horse, so `take pip off c` is refused.
- A hint moves nothing and costs nothing. It places the waiting horse that would leave soonest. If no solution keeps the placed horses, it names one to take off, from a solution that moves the fewest.
- Every puzzle is open from the start. Leaving one forgets its arrangement, and nothing is saved between runs.
- The game exits with 0 at `quit` or the end of its input, 1 if its input can't be read, 2 for a wrong command line, and 101 if its output can't be written. A closed pipe ends it with 141.
