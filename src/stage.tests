import random
import ./canvas

fn empty_stage() -> Stage {
  var rng = random.new(1)
  Stage.new(Canyon.new(2, edit rng), [], 3)
}

test "the camera stops with the shop in the middle, however far the flood goes" {
  var stage = empty_stage()
  stage.frame_shop(1)
  stage.flow_to(canyon.shop_left(1) + each(0, 20), 2)
  stage.hold(1)
  expect canyon.shop_left(1) - stage.left == (canvas.width - shop_width) / 2
}

test "the flood turns its head to double back" {
  var stage = empty_stage()
  stage.flow_to(40, 2)
  stage.flow_to(35, 1)
  stage.caption = "Back again."
  stage.hold_panel(2)

  film = stage.film()
  [panel] = film.scenes.filter(scene => scene.is_panel) else panic("there's one panel")
  lines = panel.draw(film.land).plain_lines()
  expect panel.water.nose == 35
  expect lines.any(line => line.contains("<:~~~~)"))
  expect lines[21] == " Back again."
}
