import random
import ./canvas

fn two_shops() -> Stage {
  var rng = random.new(1)
  land = Canyon.new(2, edit rng)
  shops = List.filled_by(2, index => {
    left = canyon.shop_left(index)
    Shop.new(left, land.bank(left), "OPEN", 0, canvas.Paint { ink: 16, ground: 226 })
  })

  Stage.new(land, shops)
}

test "the camera stops with the shop in the middle, however far the flood goes" {
  var stage = two_shops()
  stage.arrive(1)
  stage.flow_to(canyon.shop_left(1) + each(0, 20), 2)
  stage.hold(1)
  expect canyon.shop_left(1) - stage.left == (canvas.width - shop_width) / 2
}

test "the flood turns its head to double back" {
  var stage = two_shops()
  stage.flow_to(40, 2)
  stage.flow_to(35, 1)
  stage.caption = "Back again."
  stage.hold_panel(2)

  film = stage.film()
  [panel] = film.scenes.filter(scene => scene.is_panel) else panic("there's one panel")
  lines = panel.draw(film.land).plain_lines()
  expect panel.water.nose == 35
  expect lines.any(line => line.contains("<:~~~~)"))
  expect lines[21] == " Back again."
}
