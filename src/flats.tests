import random
import ./eyesight
import ./heist
import ./typesetter

type WordSize = Int where 1 <= it <= 30

expect wrap("MEET ME AT NOON", 7) == ["MEET ME ", "AT NOON"]
expect wrap("ABCDEFGH I", 3) == ["ABC", "DEF", "GH ", "I"]

fn check_layout(text: Phrase) {
  spots = lay_out(text, 100)
  expect spots.size == text.size

  var last: Spot? = none
  for place, spot in spots {
    if text[place] == ' ' { continue }
    expect 100 < spot.x < 100 + canvas.width - 1
    expect canyon.horizon < spot.y < canyon.last_row
    if last is some(before) {
      expect spot.y >= before.y + 3 or (spot.y == before.y and spot.x >= before.x + 3)
    }

    last = spot
  }
}

test "the scraps lie on the flats in reading order, and don't overlap" (
  first: WordSize,
  others: List<WordSize>,
) {
  words = ([first] + others).map(size => "X".repeat(size))
  check_layout(words.join(" ").first_bytes(phrase.max_size).trim_end())
}

test "the phrases that take the most lines still fit" {
  check_layout("X {"X".repeat(22)} X {"X".repeat(22)} X")
  check_layout("X {"X".repeat(58)}")
  check_layout("X ".repeat(29) + "XX")
}

fn lines_laid_out(text: Phrase) -> List<Text> {
  var rows = Map<Int, Text>()
  for place, spot in lay_out(text, 100) { rows.get_or_insert(spot.y, "").push(text[place]) }
  rows.values().map(row => "{row.trim_end()}")
}

const joints: List<Text> = [" ", ",", ".", "!", "?", "-", "&", "'", "...", ", ", " -", ",'", ".9"]

type Joint = Int where 0 <= it < joints.size

test "however the words are joined, the lines break where the rules say" (
  first: WordSize,
  others: List<(Joint, WordSize)>,
) {
  whole =
    "X".repeat(first) + others.map(((joint, size)) => joints[joint] + "X".repeat(size)).join("")
  text: Phrase = whole.first_bytes(phrase.max_size).trim_end()
  expect lines_laid_out(text) == typesetter.lines_for(text)
  check_layout(text)
}

test "the lines break where the rules say, on both sides of each limit" {
  joint = each(joints)
  for opening in ["", "A ", "ABCDEFGHIJK ", "ABCDEFGHIJK,"] {
    for before in 1..=24 {
      for after in 1..=24 {
        whole = "{opening}{"X".repeat(before)}{joint}{"Y".repeat(after)} Z"
        text: Phrase = whole.first_bytes(phrase.max_size).trim_end()
        expect lines_laid_out(text) == typesetter.lines_for(text)
      }
    }
  }
}

fn cells_wetted(percent: Int) -> Int {
  land = canyon.with_shops(1)
  var picture = Canvas.new(land.flats())
  Pool { percent }.draw_water(edit picture, Spot { x: land.flats() + 45, y: 18 }, land, 0)
  picture.plain_lines().sum(line => line.count("~"))
}

expect 0 == cells_wetted(0) < cells_wetted(20) < cells_wetted(60) < cells_wetted(100)

test "every board stands out from the water, the froth and the mud" {
  land = canyon.with_shops(1)
  source = Spot { x: land.flats() + 45, y: 18 }
  var picture = Canvas.new(land.flats())
  half_sunk = Pool { percent: 60, is_sinking: true }
  half_sunk.draw_mud(edit picture, source, land, [])
  half_sunk.draw_water(edit picture, source, land, 0)

  var browns = Set<canvas.Color>()
  for x in land.flats() + 5..picture.right() - 5 {
    if picture.get(x, middle_row) is some(cell) { browns.add(cell.paint.ground) }
  }

  expect browns.size == 3

  var rng = random.new(1)
  for brown in browns {
    expect heist.paints(edit rng).filter(paint => not eyesight.stands_out(paint.ground, brown))
      == []
  }
}
