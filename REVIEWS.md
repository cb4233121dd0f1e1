# Reviews

## 2027-01-07, of 2d80962
Three small bugs, all in reading a line. None was found in the ride, the verdict, the solver, the
hints, the deals or `count`.

### Bugs, worst first
1. **A take moves a second horse on a letter that follows "off" or "on".**
   - Input, in puzzle 4: `clover a rosie c sprout d major e`, and then `take clover off s`. The S is
     a slip for A, the key beside it.
   - Right answer: a refusal that moves nothing, as `take clover off a` gets. NOTES.md says that a
     letter after "on", or after a horse and "off", "is never read as a horse".
   - What it did: it took Clover off A and also Sprout off D, with no warning. There's no undo.
   - Likewise in puzzle 1, after `clover a pip b major c`: `take pip off m` takes off Pip and Major,
     and `take clover on p` takes off Clover and Pip.
2. **A stray semicolon right after `make` breaks the line.**
   - Input: `make; poles 4; horses clover pip major`
   - Right answer: `Your own puzzle`, with 4 winning arrangements, as it is with a space before that
     semicolon. NOTES.md says that an empty part is skipped, "so a stray semicolon doesn't break its
     form", and the last ticket confirmed that.
   - What it did: `I don't understand "make; poles 4; horses clover p...". Try: help`
3. **A stray comma in a make is refused for a word that wasn't typed.**
   - Input: `make, poles 4; horses c p m`
   - Right answer: if it's refused, a reason "that's true of the line" (NOTES.md). The line has no
     "and" in it.
   - What it did: `No part can begin with "and". Try: help`
   - Likewise `make poles 4; horses c p m; pip after ,` gets `No horse is called "and".`

### For the owner to decide
These are as NOTES.md says, but could hurt a player.
- **Most other counts of the ten are refused:** 57 of the 90, since nothing would win. So a favorite
  often can't be replayed with the count that's wanted, and the refusal doesn't say which counts
  would do. This is the open question in NOTES.md.
- **A made puzzle can't be got back.** `puzzle 1`, a `deal` or another `make` replaces it at once,
  and nothing prints its `make` line, so it has to be typed again. Nothing is saved between runs
  either, and a lone `q` quits without asking.

### What was tried
- The built game against a new model, written from the rules, which tries every arrangement: 2,500
  random makes (1,226 opened), the ten, and 40 deals. That covered about 3,800 losing or winning
  rides, 3,800 counts, 15,000 takes and swaps by letter, and 16,000 hints, with their moves pasted
  back. All agreed. The ten and the deals opened as the originals after their counts were changed.
- All 7,992 deals, by `next`. Each has the right number of horses, with at most half bolted, and each
  size's first 100 differ. Past 100, eleven deals of 5 to 7 horses repeat another, which is allowed.
  No answer in these runs took over 15 ms.
- Fillers, commas, semicolons and periods out of place; signed, padded and huge numbers; a horse
  named twice; tabs, CR LF, control characters and text that isn't ASCII; the game piped into itself.
- Puts, takes, swaps and makes of 5 to 6 MB, each answered within 0.3 s. Exit codes 1, 2, 101 and 141.

## 2027-01-07, second review, of b7da837
No new bug. The code is as it was for the review above, and its three bugs still happen. This one
looked mostly at what's printed, at the terminal and at the released build.

### For the owner to decide
These break no rule, but could puzzle a player.
- **A correction on one line works only in some orders.** In puzzle 1, `clover a clover b pip a`
  puts Pip on A and Clover on B. But `clover a pip a clover b`, which would end the same way, gets
  `Clover and Pip can't both go on pole A.` NOTES.md says that a horse sent to two poles ends on the
  later one, and not that the earlier one has to be free too.
- **A deal's number is shown only as it opens.** Neither `look` nor `puzzles` gives it, and typing
  the `deal` again takes the placed horses off. It's needed to share the deal, or to get it back
  after a `count`.
- **A no-break space isn't a space.** A line that's pasted from a web page or a chat may have one.
  `deal 7 41` is then refused, in words that look untrue: `I don't understand "deal 7 41". Try: help`

### What was tried
- Every word of 49,555 rides against a new model: who goes by, the reversals, jumps and empty rings,
  the leap that's blamed and the "But ..." line. They were on the ten, all the deals and about 1,900
  makes, drawn from every shape of carousel. Each picture was read back by position, for its order of
  poles, its shared spokes, and its horses, numbers and bolts. All agreed.
- All 7,992 deals, read from their pictures. Typed back as a `make`, each gives the same puzzle, and
  trying every arrangement finds exactly one winner. `stet release` deals the same as `stet build`.
- All ten won by pasted hints, out of order and some twice, with the right tally and ending. 3,000
  random steps among `puzzle`, `deal`, `count`, `next`, `clear` and wins, with `puzzles` checked
  after each.
- About 150,000 lines of jumbled commands, names, letters and fillers in the released game. None
  panicked, and `look` was the same after each refusal as before it.
- On a terminal: Ctrl-C, Ctrl-D in the middle of a line, a stop and resume, a hangup, a paste of
  several lines, and non-blocking input. Also a pipe left idle for over six minutes, closed input or
  output, a file read from its middle, through a link or while the game appends to it, and 17 command
  lines, most of them odd.
- A make with 40,320 winners and six wishes, then a put, a count and two hints: 0.05 s in all.
