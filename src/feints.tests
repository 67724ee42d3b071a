import ./canvas { Paint }
import ./canyon { Canyon }
import ./shop { Shop }

test "every feint shows the sign unharmed, and ends with the keeper looking away" {
  land = canyon.with_shops(1)
  left = canyon.shop_left(0)
  at = each(0, 10)
  store = Shop.new(left, land.bank(left), "COLD DRINKS", at, Paint { ink: 16, ground: 51 })
  var set = Stage.new(land, [store])
  each(Feint.all).play(edit set, 0, at, each(Distraction.all))
  expect not set.shops[0].pose.is_looking

  panels = set.film().scenes.filter(scene => scene.is_panel)
  expect not panels.is_empty()
  expect panels.all(panel => panel.draw(land).plain_lines().join("").contains("COLD DRINKS"))
}

test "eight shops see every feint, beginning with the whole routine" (seed: Int) {
  var rng = random.new(seed)
  dealt = deal(8, edit rng)
  expect dealt[0] == :whole_routine
  expect Feint.all.all(feint => dealt.has(feint))
}
