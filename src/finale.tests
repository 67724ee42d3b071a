// The note in the mud, as a viewer reads it.
import ./canvas { Canvas, Cell, Paint, Spot }
import ./story { tell }
import ./typesetter
import ./viewer { last_picture, painted_letters, samples }

fn read_note(picture: Canvas) -> Text {
  var note = "", last: Spot? = none
  for (spot, cell) in painted_letters(picture) {
    if last is some(before) and (spot.y != before.y or spot.x > before.x + 4) { note.push(' ') }
    note.push_char(cell.glyph)
    last = spot
  }

  note
}

// Without color, any mark on one of the note's lines could be a letter, so each is read whole.
fn note_lines(picture: Canvas) -> List<Text> {
  lines = picture.plain_lines()
  painted_letters(picture).chunks_by(((spot, _)) => spot.y).map(row => {
    lines[row[0].0.y].trim().split_text("    ").map(word => word.replace(" ", "")).join(" ")
  })
}

// Each scrap is its letter's board: a cell on either side, and torn edges above and below.
fn check_scraps(picture: Canvas) {
  for (spot, cell) in painted_letters(picture) {
    for x in [spot.x - 1, spot.x + 1] {
      expect picture.get(x, spot.y) == Cell { glyph: ' ', paint: cell.paint }
    }

    var edges = List<Cell>()
    for x in spot.x - 1..=spot.x + 1 {
      if picture.get(x, spot.y - 1) is some(above) and above.glyph == '▄' { edges.push(above) }
      if picture.get(x, spot.y + 1) is some(below) and below.glyph == '▀' { edges.push(below) }
    }

    expect edges.size >= 2 and edges.all(edge => edge.paint.ink == cell.paint.ground)
  }
}

pub fn check_note(picture: Canvas, wanted: Phrase) {
  // A long word goes on in the next line, which a reader takes for a space.
  as_read = typesetter.lines_for(wanted).join(" ")
  expect read_note(picture) == as_read
  expect note_lines(picture).join(" ") == as_read
  check_scraps(picture)
}

test "the note in the mud says the phrase" {
  wanted = each(samples + ["THE QUICK BROWN FOX JUMPS OVER THE LAZY DOG 0123456789 .,!?-"])
  expect read_note(last_picture(tell(wanted, each(1..4)))) == wanted
}

test "the note doesn't cut a name in half, if there's a mark to break after" {
  (wanted, lines) = each(
    ("HAPPY BIRTHDAY,GRANDMA,GRANDPA", "HAPPY BIRTHDAY, / GRANDMA,GRANDPA"),
    ("LOVE YOU GREAT-GREAT-GRANDMOTHER", "LOVE YOU GREAT-GREAT- / GRANDMOTHER"),
    ("CONGRATULATIONS...FINALLY", "CONGRATULATIONS... / FINALLY"),
  )

  expect note_lines(last_picture(tell(wanted, 1))).join(" / ") == lines
}

test "without color, nothing comes between the note's letters" {
  lines = last_picture(tell("HI, JO!", each(1..6))).plain_lines()
  expect lines.any(line => line.contains("   H   I   ,       J   O   !"))
}

test "without color, a speck of sand isn't taken for a stolen period" {
  lines = last_picture(tell("HAPPY BIRTHDAY GRANDMA WE LOVE YOU SO MUCH", 1)).plain_lines()
  line = lines.first_where(line => line.contains("H  A  P  P  Y")) else panic("it's in the note")
  expect line.replace(" ", "") == "HAPPYBIRTHDAYGRANDMA"
}

test "the note's scraps are in the colors of the robbed shops, one for each" {
  film = tell(each(samples), each(1..3))
  var signs = Map<Int, Text>(), robbed = Set<Paint>()
  for scene in film.scenes {
    for store in scene.shops {
      if signs.get_or_insert(store.left, store.sign) != store.sign { robbed.add(store.paint) }
    }
  }

  scraps = painted_letters(last_picture(film)).map(((_, cell)) => cell.paint)
  expect Set.of(scraps) == robbed and scraps.size == robbed.size
  check_scraps(last_picture(film))
}
