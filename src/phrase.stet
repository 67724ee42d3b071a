// Turns a typed line into something that the flood can spell.
import unicode
import ./jokes

// This many letters can all be seen at once in the water, and then in the mud.
pub const max_size = 60

// Capitals, with one space between words.
pub type Phrase = Text where 1 <= it.size <= max_size

// Digits and marks are stolen too, so they count.
pub fn letter_count(wanted: Phrase) -> Size { wanted.bytes.count(glyph => glyph != ' ') }

pub type Refusal = not_text | unstocked(Char) | too_long(Int)

pub fn Refusal.message(self) -> Text {
  match self {
    :not_text => "That isn't UTF-8 text."
    :unstocked(char) =>
      "No sign in the canyon has {name(char)}. The flood can get A to Z, 0 to 9 and . , ! ? ' - &"
    :too_long(size) => "That's {size} characters, and the flood can only carry {max_size}."
  }
}

fn name(char: Char) -> Text {
  is_visible = not char.is_unsafe_to_print() and unicode.char_width(char) > 0
  if is_visible { "\"{char}\"" } else { "U+{Int(char).hex(4).upper_ascii()}" }
}

fn is_stocked(char: Char) -> Bool { jokes.stock.any(joke => Char(joke.letter()) == char) }

// Returns none for a blank line. A word processor's apostrophes are taken as plain ones.
pub fn parse(line: [u8]) -> Phrase? {
  typed = line.utf8() else fail Refusal.not_text
  text = unicode.words(typed).join(" ").upper_ascii().replace("‘", "'").replace("’", "'")
  if text.is_empty() { return none }

  for char in text.chars {
    if char != ' ' and not is_stocked(char) { fail Refusal.unstocked(char) }
  }

  if text.size > max_size { fail Refusal.too_long(text.size) }
  text
}

expect parse("  Happy \t 40th,  Jo! ") == "HAPPY 40TH, JO!"
expect parse(each("", " \t ")) is none
expect parse("a".repeat(60)) == "A".repeat(60)
expect parse("a".repeat(61)) fails :too_long(61)
expect parse("café") fails :unstocked('é')
expect parse([0xff]) fails :not_text
expect name('é') == "\"é\""
expect name('\u{1b}') == "U+001B"

test "a phrase can have just the characters that the refusal lists" {
  char = Char(u8(each(33..=126)))
  if char is 'A'..='Z' | 'a'..='z' | '0'..='9' | '.' | ',' | '!' | '?' | '\'' | '-' | '&' {
    expect parse("{char}") == "{char}".upper_ascii()
  } else {
    expect parse("{char}") fails :unstocked(_)
  }
}
