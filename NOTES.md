# Notes

## Rules that must always hold
1. Every horse on the carousel leaves exactly once.
2. Counting skips empty poles: exactly as many remaining horses go by as the last one's number says.
3. Any arrangement that meets all the stated wishes wins, and no other does.
4. When I lose, I'm shown a wish that my escape really broke, and none was broken sooner.
5. One of the ten is marked solved by a winning ride of it, and by nothing else, so never by winning a made or dealt puzzle.
6. Every puzzle that opens can be solved, and a made or dealt one has exactly as many winning arrangements as it says.
7. A deal is the same puzzle in every run, whatever was played before.
8. Changing the count moves no horse, and opening one of the ten or a deal again gives me the original, with its own count.
9. No horse is on two poles, a bolted horse never moves, and a move never shifts a horse that I didn't name.
10. When a put is accepted, each horse that it names ends on the last pole that I gave it.
11. A take or a swap never moves a horse on a letter that could mean a different horse or pole of this puzzle. A take never reads the letter after "on", or after a horse and "off", as a horse.
12. A line that's refused, whether it's a move, a `make`, a `deal`, a `count` or anything else, changes nothing. Its reason is true of the board that I see, or of the line that I typed.
13. A refusal quotes only what I typed, apart from capitals, spacing, characters that can't be printed, and being cut short.
14. A hint keeps the horses that I've placed whenever some solution keeps them, and following hints always wins.
15. When a hint tells me to put or take a horse, typing that sentence as it's printed makes that move.

## Other rules
### Rides
- The first broken wish is the one that's lost earliest in the escape. If one leap loses several, it's the highest of those in the list.
- A ride with horses still waiting gets `Nobody gets left behind. Still to place: Pip, Major`.

### Moves
- A pole that a put corrects later may be named for another horse, or hold one, even a bolted one, but has to be on this carousel. Two horses that would end on one pole get `Clover and Pip can't both go on pole A.`
- A take with any lone letter right after "on", or right after an "off" that doesn't directly follow `take`, gets only `Name each horse without its pole, as in: take pip`. So `take clover off s` moves nothing, but `take off s`, `take clover off, s` and `take clover off sprout` all name Sprout.
- A lone letter in a take or a swap is read against the board as it was before the line, and its horse is treated as if its name had been typed. An empty pole's letter gets `Pole G is empty.`, unless a horse in the puzzle has that initial.
- If several letters are refused, the reason is the leftmost one's. A refused take with several letters or names adds `None of them was moved.`, even if the fault is a lone letter, as in `take pip q`. A line that can't be read at all, such as `take pip zebra` or `take pip off c`, gets only its complaint.

### Makes, deals and counts
- A made puzzle's wishes are, in order: each listed foal's (Pip, Button, Sprout, Acorn), then the typed wishes, then Major's. A wish that's typed twice is listed twice.
- In a `make`, "and" or a comma may go between the horses that are listed or bolted, and "on" before a bolt's pole. An empty part is skipped, so a stray semicolon doesn't break its form, even right after `make`.
- A `make` is refused if it breaks the forms in README.md, repeats a part other than a wish, lists or bolts a horse twice, names a horse or pole that its puzzle lacks, or can't give each horse its own pole. Otherwise, if over eight poles have no bolted horse, it gets `Bolt more horses: at most 8 poles can be free.` Otherwise, if nothing wins, it gets `No arrangement meets all those wishes.`
- A wish that could never be met, such as `pip 9` among five horses or `pip after pip`, isn't a broken form, so it gets `No arrangement meets all those wishes.` But `pip 0` is one, since places start at 1.
- Two arrangements differ if any horse is on a different pole, even if the horses leave in the same order.
- A deal with missing or wrong numbers gets `Deal 5 to 12 horses, with a number from 1 to 999, as in: deal 7 41`
- A `count` without just one number from 0 to 9, read as in a `make`, gets `Give an opening count from 0 to 9, as in: count 2`. One that nothing wins with gets `No arrangement meets all those wishes with a count of 3.`
- A made or dealt puzzle is headed `Your own puzzle` or `Deal 41 with 7 horses`, and says how many arrangements win in place of a story. A `make` or a `deal` opens it afresh even if it's the one in play.
- A win of a made or dealt puzzle ends at `Every wish came true. The horses are free!`, and a deal below 999 adds `Type next for another.` At 999, or in a made puzzle, `next` says `This is the last puzzle.`
- In a made or dealt puzzle, `puzzle 4` opens puzzle 4 afresh, and `puzzles` marks none with `>`. That list always ends with `For a new one, try: deal 7`

### Input and output
- A line's final period is dropped, with any spaces around it, before the line is read, so a complaint quotes the line without it. Any other period is refused.
- The game exits with 0 at `quit` or the end of its input, 1 if its input can't be read, 2 for a wrong command line, and 101 if its output can't be written. A closed pipe ends it with 141.
