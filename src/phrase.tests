table Keystroke | typed: Str | spelled: Str {
  letter        | "a"        | "A"
  straight      | "'"        | "'"
  opening       | "‘"        | "'"
  closing       | "’"        | "'"
}

type Keystrokes = List<Keystroke> where it.size <= 60

test "any apostrophe is a plain one, and counts as one character" (keys: Keystrokes) {
  typed = keys.map(key => key.typed).join("")
  padding = "Z".repeat(60 - keys.size)
  expect parse(typed + padding) == keys.map(key => key.spelled).join("") + padding
  expect parse(typed + padding + "Z") fails :too_long(61)
}

test "the other dashes, quotes and dots that a word processor types are refused" {
  char = Char.of(u32(each(0x2010..=0x2027))) else panic("it's a character")
  if char is not '‘' | '’' { expect parse("wait{char}") fails :unstocked(_) }
}
