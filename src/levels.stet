// The puzzles, from the easiest to the hardest.
import ./horses { Horse }
import ./poles { Pole }
import ./puzzle { Puzzle }
import ./wishes { Wish }

pub const level_count = 10

pub type Level = Int where 1 <= it <= level_count

pub fn puzzle_at(level: Level) -> Puzzle { puzzles[level - 1] }

const pip_follows: Wish = :follows(:pip, :clover)
const button_follows: Wish = :follows(:button, :dahlia)
const sprout_follows: Wish = :follows(:sprout, :rosie)
const acorn_follows: Wish = :follows(:acorn, :juniper)
const major_last: Wish = :last(:major)

const puzzles: List<Puzzle> = [
  Puzzle {
    title: "The Open Gate",
    story: """
      The keeper has gone home and left the gate open. When a horse leaps, its
      number says how many of the others go by before the next one does.
      """,
    poles: [:a, :b, :c],
    horses: [:clover, :pip, :major],
    opening: 1,
    wishes: [pip_follows, major_last],
  },
  Puzzle {
    title: "Rusty Bolts",
    story: """
      Major is bolted to his pole until his leap, so you can't move him.
      Two families want out. Which goes first?
      """,
    poles: [:a, :b, :c, :d, :e],
    horses: [:clover, :pip, :dahlia, :button, :major],
    bolted: Map.of_pairs([(Pole.e, Horse.major)]),
    opening: 2,
    wishes: [pip_follows, button_follows, major_last],
  },
  Puzzle {
    title: "The Long Way Round",
    story: """
      Ember has no foal, and the biggest number in the fair.
      A long count can go all the way around, and pass a horse twice.
      """,
    poles: [:a, :b, :c, :d, :e, :f],
    horses: [:clover, :pip, :dahlia, :button, :ember, :major],
    bolted: Map.of_pairs([(Pole.d, Horse.major), (:f, :button)]),
    opening: 1,
    wishes: [pip_follows, button_follows, major_last],
  },
  Puzzle {
    title: "Rosie Kicks the Lever",
    story: """
      Rosie kicks the lever as she goes. From then on the ride turns backward,
      and the count runs against the arrows.
      """,
    poles: [:a, :b, :c, :d, :e],
    horses: [:clover, :pip, :rosie, :sprout, :major],
    bolted: Map.of_pairs([(Pole.b, Horse.pip)]),
    opening: 0,
    wishes: [pip_follows, sprout_follows, major_last],
  },
  Puzzle {
    title: "One Pole Too Many",
    story: """
      There are seven horses and eight poles. An empty pole is never counted,
      so it matters which one you leave bare.
      """,
    poles: [:a, :b, :c, :d, :e, :f, :g, :h],
    horses: [:dahlia, :button, :rosie, :sprout, :ember, :tango, :major],
    bolted: Map.of_pairs([(Pole.a, Horse.major), (:f, :button), (:h, :sprout)]),
    opening: 2,
    wishes: [button_follows, sprout_follows, :before(:ember, :tango), major_last],
  },
  Puzzle {
    title: "The Inner Ring",
    story: """
      Only one ring is counted at a time. A horse that jumps takes the count to
      the other ring. So does the last horse to leave a ring.
      """,
    poles: [:a, :b, :c, :d, :w, :x],
    horses: [:clover, :pip, :juniper, :acorn, :kite, :major],
    bolted: Map.of_pairs([(Pole.c, Horse.pip), (:w, :major)]),
    opening: 4,
    wishes: [pip_follows, acorn_follows, major_last],
  },
  Puzzle {
    title: "Lucky Seven",
    story: """
      A fortune teller once told Juniper that seven was her number.
      She won't hear of leaving at any other time.
      """,
    poles: [:a, :b, :c, :d, :e, :f, :w, :x, :y],
    horses: [:clover, :pip, :rosie, :sprout, :juniper, :acorn, :flint, :vesper, :major],
    bolted: Map.of_pairs([(Pole.a, Horse.major), (:f, :pip), (:x, :sprout)]),
    opening: 3,
    wishes: [pip_follows, sprout_follows, acorn_follows, :on_turn(:juniper, 7), major_last],
  },
  Puzzle {
    title: "The Watchman's Lantern",
    story: """
      A light is bobbing among the tents. Kite is too scared to go until
      Dahlia has shown that it's safe.
      """,
    poles: [:a, :b, :c, :d, :e, :f, :w, :x, :y],
    horses: [:dahlia, :button, :rosie, :sprout, :juniper, :acorn, :kite, :major],
    bolted: Map.of_pairs([(Pole.e, Horse.major), (:f, :sprout), (:x, :acorn)]),
    opening: 2,
    wishes: [button_follows, sprout_follows, acorn_follows, :before(:dahlia, :kite), major_last],
  },
  Puzzle {
    title: "The Organ Wakes",
    story: """
      The organ has started to play by itself, and windows are lighting up in
      town. Tango's cue is the second beat, and he never misses a cue.
      """,
    poles: Pole.all,
    horses: [
      :clover,
      :pip,
      :dahlia,
      :button,
      :juniper,
      :acorn,
      :ember,
      :tango,
      :kite,
      :vesper,
      :major,
    ],
    bolted: Map.of_pairs([
      (Pole.b, Horse.acorn),
      (:d, :dahlia),
      (:g, :major),
      (:w, :pip),
      (:x, :tango),
    ]),
    opening: 4,
    wishes: [
      pip_follows,
      button_follows,
      acorn_follows,
      :on_turn(:tango, 2),
      :before(:ember, :clover),
      major_last,
    ],
  },
  Puzzle {
    title: "The Grand Breakout",
    story: """
      Twelve horses, four families, and one turn of the ride left before dawn.
      Major will see every one of them over the fence before he goes.
      """,
    poles: Pole.all,
    horses: [
      :clover,
      :pip,
      :dahlia,
      :button,
      :rosie,
      :sprout,
      :juniper,
      :acorn,
      :tango,
      :kite,
      :vesper,
      :major,
    ],
    bolted: Map.of_pairs([(Pole.c, Horse.sprout), (:d, :pip), (:g, :major), (:w, :button)]),
    opening: 1,
    wishes: [
      pip_follows,
      button_follows,
      sprout_follows,
      acorn_follows,
      :on_turn(:juniper, 4),
      major_last,
    ],
  },
]
