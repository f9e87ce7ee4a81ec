// Comparing the names of roads and farms. README.md says which names count as one.
import unicode

type Reading =
  | itself
  | invisible
  | dash
  | apostrophe
  | apostrophe_if_alone  // A combining accent stands alone if it has no letter to sit on.

// What a reader takes a character for. Both keys go by this alone.
fn reading_of(c: Char) -> Reading {
  match c {
    'a'..='z' | 'A'..='Z' | ' ' => :itself  // Most need no search.
    '\u{301}' | '\u{300}' => :apostrophe_if_alone

    // The letter that's an apostrophe, and the acute and grave accents as characters of their own.
    'ʼ' | '´' | '`' | '\u{2ca}' | '\u{2cb}' | '\u{1ffd}' | '\u{1fef}' | '\u{ff40}' => :apostrophe
    _ if is_among(c, quotation_marks) => :apostrophe
    _ if is_among(c, dashes) => :dash
    _ if unicode.is_default_ignorable(c) => :invisible
    else => :itself
  }
}

// Roads are listed in the order of this key. It keeps a space between words, so that Oak Road comes
// before Oakland Road.
pub fn listing_key(name: Str) -> Text {
  var plain = ""
  for c in name.chars {
    match reading_of(c) {
      :itself | :apostrophe_if_alone => plain.push_char(c)
      :apostrophe => plain.push('\'')
      :dash => plain.push('-')
      :invisible => {}
    }
  }

  unicode.name_key(unicode.words(plain).join(" "))
}

// Names that read the same have the same key, whatever their capitals, spaces or invisible
// characters, and whichever kind of quotation mark or dash was typed.
pub fn name_key(name: Str) -> Text {
  var key = "", begins_word = true
  for c in listing_key(name).chars {
    if begins_word and reading_of(c) == :apostrophe_if_alone {
      key.push('\'')
    } else if c != ' ' {
      key.push_char(c)
    }

    begins_word = c == ' '
  }

  key
}

const quotation_marks: List<Int> = unicode.property_ranges("Quotation_Mark") else never

// These include the minus sign.
const dashes: List<Int> = unicode.property_ranges("Dash") else never

// `ranges` has the first and the last code point of each range in turn.
fn is_among(c: Char, ranges: [Int]) -> Bool {
  ranges.chunks(2).any(range => range[0] <= Int(c) <= range[1])
}
