// One frame of the show, and how its parts are layered into a picture.
import ./canvas { Canvas, Paint }
import ./canyon { Canyon }
import ./flats { Pool }
import ./flood { Flood }
import ./loot { Letter }
import ./shop { Shop }

pub data Scene {
  tick: Int,
  left: Int,  // the first column in view
  shops: List<Shop>,
  water: Flood,
  pool: Pool,
  letters: List<Letter>,
  caption: Text,
  tally: Text,
  is_panel: Bool = false,  // whether the comic strip shows it
}

pub data Film { land: Canyon, scenes: List<Scene> }

pub fn Scene.draw(self, land: Canyon) -> Canvas {
  var picture = Canvas.new(@left)
  land.draw(edit picture)
  for store in @shops { store.draw(edit picture) }

  source = canvas.Spot { x: @water.nose, y: land.floor(@water.nose) }
  @pool.draw_mud(edit picture, source, land, @letters)
  @water.draw_body(edit picture, land, @tick)
  @pool.draw_water(edit picture, source, land, @tick)
  if not @pool.is_gone() { @water.draw_head(edit picture, land, @tick) }
  loot.draw(edit picture, @letters)

  picture.write(@left + 1, canyon.last_row + 1, @caption, Paint { ink: 230, ground: 16 })
  picture.write(@left + 1, canyon.last_row + 2, @tally, Paint { ink: 245, ground: 16 })
  picture
}
