// How a player's name reads on the board, which isn't always how it was typed.
import calls
import unicode

// Names have the same key if they have the same visible letters, accents and digits, in capitals or
// not. Vowel signs count as accents.
pub fn key_of(name: Str) -> Text {
  // Invisible characters have to go before capitals are folded. Folding turns the Greek mark U+0345
  // into the letter ι, and one of them between that mark and an accent would move the accent to it.
  var visible = ""
  for char in name.chars {
    if not unicode.is_default_ignorable(char) { visible.push_char(char) }
  }

  // An accent belongs to the last thing that was drawn before it, which may not be a letter.
  var key = "", base = Char(' ')
  for char in unicode.nfd(unicode.name_key(visible)).chars {
    // This drops the gaps, such as spaces. If they went above, that accent would move the other
    // way, and some names that have always counted as the same would stop doing so.
    if not is_drawn(char) { continue }
    if unicode.mark_category(char) is none {
      base = if char == 'ı' { 'i' } else { char }
      if is_letter_or_digit(base) { key.push_char(base) }
    } else if is_accent_on(base, char) {
      key.push_char(char)
    }
  }

  unicode.nfd(key)  // A gap may have kept a letter's accents out of their usual order.
}

// This isn't in UserName's `where`, which a name that's already saved might then break.
pub fn check_readable(name: Str) {
  if not name.chars.any(is_drawn) or name.chars.any(is_control) {
    fail calls.invalid("That name has hidden characters. Type it again.", field: "name")
  }

  if not name.chars.any(char => is_drawn(char) and is_letter_or_digit(char)) {
    fail calls.invalid("A name needs at least one letter or digit.", field: "name")
  }
}

fn is_letter_or_digit(char: Char) -> Bool { unicode.is_letter(char) or unicode.is_digit(char) }

// The dot of İ isn't an accent, and nor is a ring or a box around a letter.
fn is_accent_on(base: Char, mark: Char) -> Bool {
  unicode.is_letter(base)
    and not (base == 'i' and mark == '\u{307}')
    and unicode.category(mark) is not :enclosing_mark
}

// Those listed are the space, and the gaps of Braille, hieroglyphs, Khitan and music, which Unicode
// doesn't count as spaces or as invisible.
fn is_drawn(char: Char) -> Bool {
  unicode.is_printable(char)
    and not unicode.is_default_ignorable(char)
    and char is not ' ' | '\u{2800}' | '\u{13441}' | '\u{13442}' | '\u{16fe4}' | '\u{1d159}'
}

// Those listed change the direction of text, so they can turn a start of 146 into 641.
fn is_control(char: Char) -> Bool {
  unicode.category(char) is :control
    or char is '\u{61c}' | '\u{200e}' | '\u{200f}' | '\u{202a}'..='\u{202e}'
      | '\u{2066}'..='\u{2069}'
}
