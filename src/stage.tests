import ./canvas

fn two_shops() -> Stage {
  land = canyon.with_shops(2)
  shops = List.filled_by(2, index => {
    left = canyon.shop_left(index)
    Shop.new(left, land.bank(left), "OPEN", 0, canvas.Paint { ink: 16, ground: 226 })
  })

  Stage.new(land, shops)
}

test "the camera stops with the shop in the middle, however far the flood goes" {
  var stage = two_shops()
  stage.arrive(1)
  stage.flow_to(canyon.shop_left(1) + each(0, 20), 2)
  stage.hold(1)
  expect canyon.shop_left(1) - stage.left == (canvas.width - shop_width) / 2
}

test "the flood turns its head to double back" {
  var stage = two_shops()
  stage.flow_to(40, 2)
  stage.flow_to(35, 1)
  stage.caption = "Back again."
  stage.hold_panel(2)

  film = stage.film()
  [panel] = film.scenes.filter(scene => scene.is_panel) else panic("there's one panel")
  lines = panel.draw(film.land).plain_lines()
  expect panel.water.nose == 35
  expect lines.any(line => line.contains("<:~~~~)"))
  expect lines[21] == " Back again."
}

test "a letter that's in the way is drawn back before the next is lifted" {
  var stage = two_shops()
  spot = stage.shops[0].letter_spot(1)
  stage.arrive(0)
  stage.shops[0].pose = :asleep
  stage.lift_letter(0, 0, 0)
  stage.steer(0, :bound_for(spot))
  stage.hold(1)
  expect stage.letters[0].spot == spot

  stage.lift_letter(0, 1, 1)
  expect stage.letters.map(letter => (letter.glyph, letter.spot.x - spot.x))
    == [('P', 0), ('O', -1)]
  expect stage.shops[0].sign == "  EN"
}

test "the note waits for a camera that has fallen behind" {
  var stage = two_shops()
  stage.frame_flats()
  stage.water.nose = stage.land.flats() + 48
  stage.wait_for_stragglers()
  expect stage.left == stage.land.flats()
}
