// How a player's name reads on the board, which isn't always how it was typed.
import calls
import unicode

// This is drawn as a space, though Unicode doesn't count it as one.
const braille_blank = "\u{2800}"

// Names have the same key if they differ only in capitals, spacing or invisible characters.
pub fn key_of(name: Str) -> Text {
  var visible = ""
  for char in name.chars {
    if not unicode.is_default_ignorable(char) { visible.push_char(char) }
  }

  unicode.name_key(unicode.words(visible.replace(braille_blank, " ")).join(" "))
}

// This isn't in UserName's `where`, which a name that's already saved might then break.
pub fn check_readable(name: Str) {
  if key_of(name).is_empty() or name.chars.any(is_control) {
    fail calls.invalid("That name has hidden characters. Type it again.", field: "name")
  }
}

// Those listed change the direction of text, so they can turn a start of 146 into 641.
fn is_control(char: Char) -> Bool {
  unicode.category(char) is :control
    or char is '\u{61c}' | '\u{200e}' | '\u{200f}' | '\u{202a}'..='\u{202e}'
      | '\u{2066}'..='\u{2069}'
}
