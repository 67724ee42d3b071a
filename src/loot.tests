import random

const gilt = Paint { ink: 16, ground: 226 }

test "letters that cross are drawn side by side" {
  var picture = Canvas.new(0)
  draw(edit picture, "ABCD".bytes.map(glyph => Letter.new(glyph, gilt, 0, Spot { x: 1, y: 0 })))
  expect picture.plain_lines()[0] == "CABD"
}

test "letters fall into the water, and keep tumbling inside it" {
  var rng = random.new(1)
  land = Canyon.new(1, edit rng)
  water = Flood { nose: 50, depth: each(2..=flood.max_depth) }
  var letters = List.filled(each(1, 7, 60), Letter.new('A', gilt, 0, water.crown(land)))
  for edit letter in letters { letter.course = :afloat }
  for tick in 0..30 { tumble(edit letters, water, 0, land, tick) }

  var rows_visited = Set<Int>()
  for tick in 30..80 {
    tumble(edit letters, water, 0, land, tick)
    rows_visited.add(letters[0].spot.y)
    for letter in letters {
      expect 0 < water.nose - letter.spot.x < trail(letters.size)
      expect 0 <= land.floor(letter.spot.x) - letter.spot.y < water.depth
    }
  }

  expect rows_visited.size == water.depth
}
