// Generated names that are hard to draw.
import random { Rng }

// Besides plain text, these are controls, wide characters, and marks that join or change others.
const pieces: List<Text> = [
  "a",
  "src/",
  "node_modules/",
  " ",
  "\t",
  "\n",
  "\x1b",
  "購",
  "\u{301}",
  "\u{200d}",
  "\u{202e}",
  "\u{fe0f}",
  "❤",
  "👩",
  "🏽",
  "🇩",
  "\u{600}",
  "\u{903}",
]

pub fn awkward(edit rng: Rng, max_pieces: Size = 60) -> Text {
  var name = ""
  for _ in 0..rng.below(max_pieces + 1) { name.add(pieces[rng.below(pieces.size)]) }
  name
}
