# Notes

## Open questions about the spec
- **What does "jump to the inner ring" do?** Here both rings hold horses, and only one is counted at a time. A jumping horse escapes like any other, and takes the count across to the other ring: inward from the outer ring, outward from the inner. The other reading, that the horse itself changes poles and escapes later, isn't built.
- **How closely does a foal "follow" its mother?** Here it has to be the very next to leave.
- **Which broken wish is "the first"?** Here it's the one that is lost earliest in the escape, not the one highest in the list. If one leap loses several, it's the highest of those in the list.

## Rules that must always hold
1. Every horse on the carousel leaves exactly once.
2. Counting skips empty poles: exactly as many remaining horses go by as the last one's number says.
3. Any arrangement that meets all the stated wishes wins, and no other does.
4. When I lose, I'm shown a wish that my escape really broke, and none was broken sooner.
5. A hint keeps the horses that I've placed whenever some solution keeps them, and following hints always wins.
6. Every puzzle can be solved.
7. No horse is on two poles, a bolted horse never moves, and a move that's refused changes nothing.
