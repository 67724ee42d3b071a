import ./shop { Shop }

fn drawn(water: Flood) -> List<Text> {
  var picture = Canvas.new(0)
  water.draw_body(edit picture, canyon.with_shops(1), 0)
  water.draw_head(edit picture, canyon.with_shops(1), 0)
  picture.plain_lines().filter(line => not line.is_empty())
}

test "a trickle is one row deep, with its eyes above it and its nose in front" {
  lines = drawn(Flood { nose: 20, sound: "sniff" })
  expect lines.size == 2
  expect lines[0].trim() == "(oo)"
  expect lines[1].ends_with("(~~~~:> sniff")
}

test "a flood that rears up is joined to its body by a neck" {
  expect drawn(Flood { nose: 20, depth: each(1..=max_depth), lift: sign_lift }).size
    == sign_lift + 2
}

test "at full stretch its crown is level with a sign's letters" {
  land = canyon.with_shops(1)
  store = Shop.new(30, land.bank(30), "COLD DRINKS", 0, Paint { ink: 16, ground: 51 })
  letter = store.letter_spot(0)
  expect Flood { nose: letter.x, lift: sign_lift }.crown(land) == letter
}
