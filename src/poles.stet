// The shape of the largest carousel. A smaller one lacks some poles, which counts the same as
// leaving them empty.
import ./horses { Horse, Letter }

pub const spoke_count = 8

pub type Spoke = Int where 0 <= it < spoke_count
pub type Ring = outer | inner

// Each inner pole shares a spoke with an outer one, so the two reach the gate together.
pub table Pole | letter: Str | ring: Ring | spoke: Spoke {
  a            | "A"         | :outer     | 0
  b            | "B"         | :outer     | 1
  c            | "C"         | :outer     | 2
  d            | "D"         | :outer     | 3
  e            | "E"         | :outer     | 4
  f            | "F"         | :outer     | 5
  g            | "G"         | :outer     | 6
  h            | "H"         | :outer     | 7
  w            | "W"         | :inner     | 0
  x            | "X"         | :inner     | 2
  y            | "Y"         | :inner     | 4
  z            | "Z"         | :inner     | 6
}

pub fn Pole.initial(self) -> Letter { @letter[0] }

// Which horse is on which pole. An empty pole has no entry.
//
// `==` ignores the order of the entries, but the hints and the dealer don't. A seating from the
// solver lists its horses in the order that they leave. The order of the board's comes from the
// player's moves, and decides which horse a hint takes off.
pub type Seating = Map<Pole, Horse>

pub fn Ring.other(self) -> Ring {
  if self == :outer { :inner } else { :outer }
}
