// Names are drawn a sign at a time, and then written out in any of the ways that mustn't matter.

// Each row is one sign, with the ways to write it. No two rows are the same sign.
const signs: List<List<Text>> = [
  ["a", "A"],
  ["n", "N"],
  ["ñ", "Ñ", "n\u{303}"],
  ["á", "Á", "a\u{301}"],
  ["à", "a\u{300}"],
  ["."],
  ["&"],
  ["_"],
  ["\u{2032}"],  // A prime isn't a quotation mark.
  [
    "'", "\"", "‘", "’", "‚", "‛", "“", "”", "„", "\u{201f}", "«", "»", "‹", "›", "ʼ", "\u{2e42}",
    "\u{300c}", "\u{300f}", "\u{301d}", "\u{301e}", "\u{fe41}", "\u{ff02}", "\u{ff07}",
    // An accent stands alone as a character of its own, or with only a space to sit on.
    "´", "`", "\u{2ca}", "\u{2cb}", "\u{ff40}", "\u{1ffd}", "\u{1fef}", " \u{301}", "\u{a0}\u{300}",
  ],
  [
    "-", "\u{2010}", "\u{2011}", "\u{2012}", "–", "—", "\u{2015}", "\u{2212}", "\u{2e3a}",
    "\u{2e3b}", "\u{2053}", "\u{301c}", "\u{58a}", "\u{fe58}", "\u{fe63}", "\u{ff0d}",
  ],
]

const gaps: List<Text> = [
  "",
  " ",
  "  ",
  "\t",
  "\n",
  "\u{a0}",
  "\u{2009}",
  "\u{202f}",
  "\u{3000}",
  "\u{200b}",
  "\u{ad}",
]

data Stroke { sign: u8, way: u8, gap: u8 }

fn written(strokes: [Stroke]) -> Text {
  strokes
    .map(stroke => {
      ways = signs[Int(stroke.sign) % signs.size]
      gaps[Int(stroke.gap) % gaps.size] + ways[Int(stroke.way) % ways.size]
    })
    .join("")
}

test "a name has one key, however its signs are written and spaced" (strokes: List<Stroke>) {
  plainly = strokes.map(stroke => Stroke { ..stroke, way: 0, gap: 0 })
  expect name_key(written(strokes)) == name_key(written(plainly))
}

test "two names that have the same key have the same signs" (one: List<Stroke>, other: Stroke) {
  for at in 0..one.size {
    var (changed, shorter) = (copy one, copy one)
    changed[at] = other
    _ = shorter.remove(at)
    is_same_sign = Int(other.sign) % signs.size == Int(one[at].sign) % signs.size
    expect (name_key(written(changed)) == name_key(written(one))) == is_same_sign
    expect name_key(written(shorter)) != name_key(written(one))
  }
}

test "each way to write a sign is that sign, after any gap" {
  for ways in signs {
    for way in ways {
      for gap in gaps {
        expect name_key("O{gap}{way}Neil") == name_key("O{ways[0]}Neil")
      }
    }
  }
}

test "a combining accent is an apostrophe only at the start of a word, and only in comparing" {
  expect name_key("\u{301}t Hooft") == "'thooft" and name_key("O \u{200b}\u{300}Neil") == "o'neil"
  expect name_key("O-\u{301}Neil") == "o-\u{301}neil"
  expect listing_key(" O’Neil  \u{301}Road") == "o'neil \u{301}road"
}
