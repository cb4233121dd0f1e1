// The cast. A horse wears the same number and does the same trick in every puzzle.

// How many remaining horses go by before the next one leaps.
pub type Count = Int where 0 <= it <= 9

// What a horse does to the ride as it leaves.
pub type Trick = plain | reverses | jumps

pub type Letter = u8 where 'A' <= it <= 'Z'

// No two names begin with the same letter, so a player can type just that.
pub table Horse | title: Str | number: Count | trick: Trick {
  acorn         | "Acorn"    | 3             | :plain
  button        | "Button"   | 0             | :plain
  clover        | "Clover"   | 1             | :plain
  dahlia        | "Dahlia"   | 3             | :plain
  ember         | "Ember"    | 4             | :plain
  flint         | "Flint"    | 0             | :reverses
  juniper       | "Juniper"  | 1             | :jumps
  kite          | "Kite"     | 2             | :jumps
  major         | "Major"    | 2             | :plain
  pip           | "Pip"      | 2             | :plain
  rosie         | "Rosie"    | 2             | :reverses
  sprout        | "Sprout"   | 1             | :plain
  tango         | "Tango"    | 1             | :reverses
  vesper        | "Vesper"   | 0             | :jumps
}

pub fn Horse.initial(self) -> Letter { @title[0] }
