# The Carousel Breakout

A counting-out puzzle for the terminal. Wooden horses escape one at a time as they pass the gate,
and each one's number says how many go by before the next leaps. Some reverse the ride, and some
take the count to the other ring. Put them on poles so that every foal follows its mother and the
leader leaves last. There are ten puzzles, from three horses to twelve.

    stet release    # builds out/main
    out/main        # starts at the first puzzle
    out/main 6      # starts at the sixth

Type `clover b` to put Clover on pole B, `ride` to watch the escape, `hint` for a step toward a
solution, and `help` for the rules and the other commands. Here's a first try that goes wrong:

    $ printf 'clover a pip b major c\nride\n' | out/main | tail -n 10
    The music starts, and the horses come past the gate.
      1. Clover... PIP leaps from B!
           ^ That breaks wish 1.
      2. Major... Clover... MAJOR leaps from C!
      3. Clover... Clover... CLOVER leaps from A!

    First wish broken: 1. Little Pip wants to leave right after Mother Clover.
    But Pip ran off without Clover.
    They creep back to their poles. Try again, or ask for a hint.

## What's proved
- The ride runs whenever every horse has a pole, and each horse leaves exactly once.
- A ride is judged a win exactly when its order of leaving meets every wish. Otherwise, the wish
  that's picked out really isn't met.
- The poles that are counted are just those of one ring that still have a horse, in the order that
  they reach the gate.
- No horse is on two poles, a bolted horse never moves, and a refused command changes nothing.
- A hint asks you to take a horse off only if none of the solutions that were found keeps all the
  placed horses. A hint to place a horse comes from one that keeps them all.

## What's only tested
- Where each count lands, with its reversals and jumps. It's compared with a model that turns the
  carousel a spoke at a time.
- That the broken wish is the one that was lost soonest.
- That every puzzle can be solved, and that the solutions found are all the winning arrangements.
  Every arrangement of all ten puzzles is tried.
- That following hints wins from any start.
- Reading commands, accepting the legal moves, and all that's printed.
