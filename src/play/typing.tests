// How any line is read and quoted. The grammar itself is tested in commands.tests.
import random
import /src/samples
import ./player { Player }

test "a pasted line's no-break and wide spaces are answered as ordinary ones" {
  var pasted = Player.new(1), typed = Player.new(1)
  for (line, ordinary) in [
    ("deal\u{a0}7\u{a0}41", "deal 7 41"),
    ("\u{3000}Put\u{2009}Flint\u{202f}on\u{205f}F\u{a0}.\u{a0}", "Put Flint on F"),
    ("\u{a0}", "look"),
    ("make\u{a0}poles\u{2000}4;\u{200a}horses c,\u{a0}p\u{a0}m", "make poles 4; horses c p m"),
    ("go\u{a0}home", "go home"),
  ] {
    expect pasted.play([line]) == typed.play([ordinary])
  }
}

// A quote may differ from the line in its capitals and spacing.
fn squeezed(text: Str) -> Text { text.lower_ascii().replace(" ", "") }

test "a refusal quotes only what was typed" (seed: u64) {
  var rng = random.new(seed)
  for _ in 0..100 {
    line = samples.jumbled_line(edit rng)
    answer = Player.new(1).play([line])
    [_, quote, _] = answer.split('"').list() else {
      expect not answer.contains("\"")
      continue
    }

    is_typed = squeezed(line).contains(squeezed(quote.trim_suffix("...")))
    expect (line, quote, is_typed) == (line, quote, true)
  }
}
