const gilt = Paint { ink: 16, ground: 226 }

test "two letters that meet head on get past each other" {
  land = canyon.with_shops(1)
  ends = [Spot { x: 0, y: 0 }, Spot { x: each(3..12), y: 0 }]
  var letters = List.filled_by(2, index => Letter.new("AB"[index], gilt, index, ends[index]))
  for index, edit letter in letters { letter.course = :bound_for(ends[1 - index]) }
  for tick in 0..10 {
    tumble(edit letters, Flood { nose: 0 }, 0, land, tick)
    expect letters[0].spot != letters[1].spot
  }

  var picture = Canvas.new(0)
  draw(edit picture, letters)
  expect picture.plain_lines()[0] == "B{" ".repeat(ends[1].x - 1)}A"
}

test "a letter that's blocked at the picture's top or bottom doesn't leave it to get by" {
  land = canyon.with_shops(1)
  (edge, inside) = each((canyon.last_row, canyon.last_row - 1), (0, 1))
  spots = [Spot { x: 10, y: edge }, Spot { x: 8, y: edge }, Spot { x: 8, y: inside }]
  var letters = List.filled_by(3, index => Letter.new('A', gilt, index, spots[index]))
  for edit letter in letters { letter.course = :bound_for(letter.spot) }
  letters[0].course = :bound_for(Spot { x: 0, y: edge })

  tumble(edit letters, Flood { nose: 0 }, 0, land, 0)
  expect letters[0].spot == Spot { x: 9, y: edge }
}

test "letters fall into the water, and keep tumbling inside it" {
  land = canyon.with_shops(1)
  water = Flood { nose: 50, depth: each(2..=flood.max_depth) }

  // The flood swells by at least a row for every fifteen letters that it takes.
  count = each(1, 7, 15 * (water.depth - 1))
  var letters = List.filled(count, Letter.new('A', gilt, 0, water.crown(land)))
  for edit letter in letters { letter.course = :afloat }
  for tick in 0..30 { tumble(edit letters, water, 0, land, tick) }

  var rows_visited = Set<Int>()
  for tick in 30..80 {
    tumble(edit letters, water, 0, land, tick)
    rows_visited.add(letters[0].spot.y)
    for letter in letters {
      expect 0 < water.nose - letter.spot.x < trail(letters.size)
      expect 0 <= land.floor(letter.spot.x) - letter.spot.y < water.depth
    }
  }

  expect rows_visited.size == water.depth
}

// The letters fill an oval, and each is bound for a place far across on the other side of it.
fn head_on_crowd() -> List<Letter> {
  var letters = List<Letter>()
  for y in -2..=2 {
    reach = [5, 4, 2][y.abs()]
    for x in -reach..=reach {
      var letter = Letter.new('A', gilt, letters.size, Spot { x, y: 10 + y })
      letter.course = :bound_for(Spot { x: -3 * x, y: 10 - 3 * y })
      letters.push(letter)
    }
  }

  letters
}

test "a crowd that jams when it only tumbles gets home by giving way" {
  land = canyon.with_shops(1)
  water = Flood { nose: 0 }
  var letters = head_on_crowd()
  tumble(edit letters, water, 0, land, 0)
  expect letters == head_on_crowd()

  var frames = 0
  while letters.find_where(letter => not letter.is_home()) is some(rank) {
    bring_in(edit letters, rank, water, land, frames)
    frames += 1
    expect Set.of(letters.map(letter => letter.spot)).size == letters.size
  }

  expect frames < 100
}
