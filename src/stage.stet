// The moves that a story is made of. Each changes the world a little at a time, and films it.
import ./canyon { Canyon, shop_width }
import ./flats { Pool }
import ./flood { Flood }
import ./loot { Letter }
import ./scene { Film, Scene }
import ./shop { Shop }
import ./canvas

// This puts a shop in the middle of the picture.
const least_margin = (canvas.width - shop_width) / 2

pub type Stage {
  pub readonly land: Canyon,
  pub shops: List<Shop>,
  pub water: Flood,
  pub pool: Pool = Pool {},
  pub letters: List<Letter> = [],  // the newest first
  pub caption: Text = "",
  pub tally: Text = "",
  focus: Int,                  // The camera follows the nose as far as this column.
  margin: Int = least_margin,  // how many columns it keeps in view behind the nose
  left: Int,
  scenes: List<Scene> = [],
}

// The flood starts just out of sight.
pub fn Stage.new(take land: Canyon, take shops: List<Shop>) -> Stage {
  focus = canyon.shop_left(0)
  left = focus - least_margin
  Stage { land, shops, water: Flood { nose: left - 6 }, focus, left }
}

pub fn Stage.film(take self) -> Film { Film { land: take @land, scenes: take @scenes } }

pub fn Stage.frame_flats(edit self) { @focus = @land.flats() + @margin }

// Films one frame, in which the nose moves this many columns.
fn Stage.shoot(edit self, current: Int) {
  tick = @scenes.size
  @water.nose += current
  loot.tumble(edit @letters, @water, current, @land, tick)

  // The camera can lag when the flood goes forward, but it never leaves the loot behind.
  goal = max(min(@water.nose, @focus), canyon.shop_left(0)) - @margin
  @left = min(goal, @left + max(current, 0) + 1)

  left = @left
  @scenes.push(Scene {
    tick,
    left,
    shops: @shops.filter(store => left - 2 * shop_width < store.left < left + canvas.width),
    water: @water,
    pool: @pool,
    letters: @letters,
    caption: @caption,
    tally: @tally,
  })
}

pub fn Stage.hold(edit self, frames: Int) {
  for _ in 0..frames { @shoot(0) }
}

// Holds a moment that the comic strip shows too.
pub fn Stage.hold_panel(edit self, frames: Int) {
  @hold(frames)
  @scenes[@scenes.size - 1].is_panel = true
}

// Flows along the bed to a column, facing the way that it goes.
pub fn Stage.flow_to(edit self, column: Int, speed: Int) {
  @water.is_facing_back = column < @water.nose
  while @water.nose != column {
    @water.lift += (@water.resting_lift() - @water.lift).sign()
    @shoot((column - @water.nose).clamp(-speed, speed))
  }
}

// Flows on to a shop's first post. By then, the shop before has finished talking.
pub fn Stage.arrive(edit self, index: Int) {
  @hush(:open)
  @focus = @shops[index].left
  @margin = max(least_margin, loot.trail(@letters.size + 1))  // It may take one more here.

  // A trickle creeps, and a flood runs.
  @flow_to(@focus - 5, if @water.depth == 1 { 1 } else { 2 })
  if index > 0 { @shops[index - 1].speech = "" }
}

// Moves to a column without lowering its head or turning it.
pub fn Stage.sidle_to(edit self, column: Int) {
  while @water.nose != column {
    @shoot((column - @water.nose).sign())
    @hold(1)
  }
}

pub fn Stage.lift_to(edit self, lift: Int) {
  while @water.lift != lift {
    @water.lift += (lift - @water.lift).sign()
    @hold(1)
  }
}

pub fn Stage.settle(edit self) { @lift_to(@water.resting_lift()) }

// The last sniff is left in the air, so that a panel can show it.
pub fn Stage.sniff(edit self, times: Int) {
  for _ in 0..times {
    @water.sound = ""
    @water.eyes = :open
    @hold(3)
    @water.sound = "sniff"
    @water.eyes = :shut
    @hold(5)
  }
}

pub fn Stage.hush(edit self, eyes: flood.Eyes) {
  @water.sound = ""
  @water.eyes = eyes
}
