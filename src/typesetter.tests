// A plain model of where the note's lines break, written from the rules and not from the code.

// The parts of a word that stay together if they can.
fn pieces_of(word: Str) -> List<Text> {
  if word.size <= 22 { return [word] }

  var pieces: List<Text> = [""]
  for at, glyph in word.bytes {
    if at > 0 and ",.!?-&".has(word[at - 1]) and glyph is 'A'..='Z' | '0'..='9' { pieces.push("") }
    pieces[pieces.size - 1].push(glyph)
  }

  pieces
}

pub fn lines_for(text: Str) -> List<Text> {
  // A short phrase is spread out, so a line holds less of it.
  room = if text.size <= 34 and text.words().all(word => word.size <= 17) { 17 } else { 22 }
  var lines = List<Text>()
  for word in text.words() {
    for index, piece in pieces_of(word) {
      addition = if index == 0 { " {piece}" } else { piece }
      if lines.last() is some(line) and line.size + addition.size <= room {
        lines[lines.size - 1].add(addition)
      } else {
        lines += piece.bytes.chunks(room).map(part => part.utf8_lossy())
      }
    }
  }

  lines
}
