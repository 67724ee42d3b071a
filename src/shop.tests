import ./eyesight
import ./jokes

const gilt = Paint { ink: 16, ground: 226 }

fn drawn(shop: Shop) -> Canvas {
  var picture = Canvas.new(0)
  shop.draw(edit picture)
  picture
}

test "every sign and every quip is shown whole, with its letter where the flood expects it" {
  for joke in jokes.stock {
    shop = Shop { ..Shop.new(4, 11, joke.sign, joke.at, gilt), speech: joke.quip }
    picture = drawn(shop)
    lines = picture.plain_lines()
    expect lines[2].contains(joke.quip)
    expect lines[4].trim().trim_prefix("║ ").trim_suffix(" ║").trim() == joke.sign

    spot = shop.letter_spot(joke.at)
    expect picture.get(spot.x, spot.y) == canvas.Cell { glyph: Char(joke.letter()), paint: gilt }
  }
}

test "the trousers come down legs first" {
  var shop = Shop { ..Shop.new(0, 11, "PANTS FOR SALE", 1, gilt), prop: :trousers, prop_rows: 1 }
  expect drawn(shop).plain_lines()[8].contains("|_| |_|")

  shop.prop_rows = prop_height
  expect drawn(shop).plain_lines()[8].contains("|==o==|")
  expect drawn(shop).plain_lines()[10].contains("|_| |_|")
}

test "a pose only counts as not looking if that's how its face is drawn" {
  shop = Shop { ..Shop.new(4, 11, "COLD DRINKS", each(0, 10), gilt), pose: each(Pose.all) }
  expect eyesight.keeper_looks_away(drawn(shop), shop) == not shop.pose.is_looking
}
