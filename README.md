# The Carousel Breakout

A counting-out puzzle for the terminal. SPEC.md describes it, and NOTES.md has its rules.
