import random
import ./commands { complaint, understood }
import ./samples

test "the parts of a make come in any order, and its names are read as in a put" {
  recipe = Recipe {
    outer: 6,
    inner: 3,
    horses: [:clover, :pip, :kite, :major],
    opening: 2,
    bolts: [(:clover, :b), (:major, :x)],
    wishes: [:before(:clover, :kite), :on_turn(:pip, 2)],
  }

  line = each(
    "make poles 6 3; count 2; horses clover pip kite major; bolt clover b major x; k after c; p 2",
    " MAKE Ki after cl;bolt c on b, m on x ;Pip 2; horses c, p, k and m; count 2;; poles 6 3; .",
  )
  expect commands.parse(line) == :make(recipe)
}

test "make ends where any other word does, or at a semicolon" {
  for code in 0..128 {
    character = Char(u8(code))
    is_end = character == ';' or understood("puzzle{character}4") is not none
    expect (code, understood("make{character}poles 3; horses c p m") is not none) == (code, is_end)
  }
}

test "a make needs only its poles and horses" {
  expect commands.parse("make poles 3{each("", " 0")}; horses c p m")
    == :make(Recipe { outer: 3, inner: 0, horses: [:clover, :pip, :major], opening: 0 })
}

test "a make means the same with stray semicolons, however they're spaced" (seed: u64) {
  var rng = random.new(seed)
  recipe = samples.random_recipe(edit rng)
  separators = [";", "; ", " ;", " ; ", ";;", "; ;\t"]
  parts = samples.make_line(recipe, edit rng).trim_prefix("make ").split_text("; ").list()
  var line = "make"
  for part in parts + [""] { line.add("{separators[rng.below(separators.size)]}{part}") }
  expect (line, understood(line)) == (line, :make(recipe))
}

test "a make that breaks a form is told which" {
  needed = "Give the poles and the horses, as in: make poles 4; horses clover pip major"
  poles = "Give 3 to 8 outer poles, and up to 4 inner ones, as in: poles 6 3"
  count = "Give an opening count from 0 to 9, as in: count 2"
  bolt = "Give each horse a pole, as in: bolt major a pip c"
  wish = "Write a wish as in: kite after dahlia, or as in: juniper 4"
  for (message, lines) in [
    (needed, "|poles 3|horses c p m"),
    (poles, "poles|poles 2|poles 9|poles 8 5|poles 8 -1|poles 6 3 1|poles six|poles 3 horses c"),
    (count, "count|count 10|count -1|count 1 2|count two"),
    (bolt, "bolt|bolt major|bolt major a pip"),
    (wish, "pip|pip 0|pip 2 3|pip after|pip before clover|pip 99999999999999999999"),
    ("No horse is called \"z\".", "horses c z m|bolt z a|z after pip|pip after z"),
    ("\"q\" isn't a pole's letter.", "bolt major q"),
    ("No part can begin with \"pole\". Try: help", "pole 3"),
  ] {
    for line in lines.split('|') { expect (line, complaint("make {line}")) == (line, message) }
  }
}

test "only a wish may be repeated" {
  line = "make poles 3; horses c p m; count 0; bolt m a; pip 2"
  (name, rest) = each(("poles", "3"), ("horses", "kite"), ("count", "0"), ("bolt", "pip b"))
  expect complaint("{line}; {name} {rest}") == "Only one part can begin with \"{name}\"."
  expect complaint("{line}; pip 2") == "none"
}

test "a repeated part that breaks its form is told of that first" {
  expect complaint("make poles 4; poles 9; horses c p m")
    == "Give 3 to 8 outer poles, and up to 4 inner ones, as in: poles 6 3"
}

test "a stray comma in a make is quoted as a comma, and a stray and as and" {
  stray = each(",", "and")
  expect complaint("make {stray} poles 4; horses c p m")
    == "No part can begin with \"{stray}\". Try: help"
  for wish in ["pip after {stray}", "{stray} after pip"] {
    expect complaint("make poles 4; horses c, p and m; {wish}") == "No horse is called \"{stray}\"."
  }
}

test "a comma right after make is refused, and one after the last horse isn't" {
  expect complaint("make, poles 4; horses c p m") == "No part can begin with \",\". Try: help"
  expect commands.parse("make poles 4; horses c, p and m,")
    == commands.parse("make poles 4; horses c p m")
}
