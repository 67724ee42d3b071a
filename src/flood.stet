// The water: a long body on the riverbed, with a head that can rear up on a neck.
import ./canvas { Canvas, Color, Paint, Spot }
import ./canyon { Canyon }

pub const max_depth = 5

// With this much lift, the top of the head touches a sign's lettering.
pub const sign_lift = 11

pub table Eyes | art: Str {
  open         | "oo"
  wide         | "@@"
  shut         | "--"
  sly          | "¬¬"
  glad         | "^^"
  wink         | "o-"
}

pub data Flood {
  nose: Int,  // the column of its head
  depth: Int = 1,
  lift: Int = 0,  // how many rows its snout is above the floor
  is_facing_back: Bool = false,
  is_spouting: Bool = false,
  eyes: Eyes = :open,
  sound: Text = "",
}

const silt: Color = 94
const surface: Color = 130
const ripple: Color = 179
const foam: Color = 230

pub fn Flood.resting_lift(self) -> Int {
  if @is_facing_back { @depth } else { @depth * 2 / 3 }
}

// The spot just above its eyes, where it balances a letter.
pub fn Flood.crown(self, land: Canyon) -> Spot {
  Spot { x: @nose, y: land.floor(@nose) - @lift - 2 }
}

// A cell of deep water, whose ripples drift downstream.
pub fn draw_water(edit picture: Canvas, x: Int, y: Int, tick: Int) {
  picture.put(x, y, canyon.speckle(x - tick / 2, y, "~~-~", 2), Paint { ink: 136, ground: silt })
}

pub fn draw_froth(edit picture: Canvas, x: Int, y: Int, tick: Int) {
  bubble = canyon.speckle(x - tick / 2, y, ".*:", 5)
  if bubble == ' ' {
    picture.put(x, y, '~', Paint { ink: ripple, ground: surface })
  } else {
    picture.put(x, y, bubble, Paint { ink: foam, ground: surface })
  }
}

pub fn Flood.draw_body(self, edit picture: Canvas, land: Canyon, tick: Int) {
  for x in picture.left..=@nose {
    depth = min(@depth, 1 + (@nose - x) * 2 / 3)
    if depth == 0 { continue }

    top = land.floor(x) - depth + 1
    draw_froth(edit picture, x, top, tick)
    for y in top + 1..=land.floor(x) { draw_water(edit picture, x, y, tick) }

    // Once it's more than a trickle, waves run along its back.
    if depth > 1 and (x - tick / 2).floor_mod(11) < depth {
      picture.sketch(x, top - 1, "▄", surface)
    }
  }
}

pub fn Flood.draw_head(self, edit picture: Canvas, land: Canyon, tick: Int) {
  crown = @crown(land)
  snout = crown.y + 2
  skin = Paint { ink: foam, ground: surface }

  // The neck is steady at the head, and sways lower down.
  for y in snout + 1..=land.floor(@nose) - @depth / 2 {
    sway = if y - snout < 2 { 0 } else { [0, 0, -1, -1][(y + tick / 3) % 4] }
    picture.write(@nose - 2 + sway, y, if (y + tick / 2) % 2 == 0 { "(~ )" } else { "( ~)" }, skin)
  }

  picture.write(@nose - 2, snout - 1, "(  )", skin)
  picture.write(@nose - 1, snout - 1, @eyes.art, Paint { ink: 16, ground: 255 })
  if @is_facing_back {
    picture.write(@nose - 5, snout, "<:~~~~)", skin)
  } else {
    picture.write(@nose - 2, snout, "(~~~~:>", skin)
  }

  if @is_spouting {
    picture.write(@nose - 1, crown.y, "||", skin)
    picture.write(@nose - 3, crown.y - 1, `.~\/~.`, skin)
    for x in [@nose - 4, @nose + 3] { picture.put(x, crown.y + tick / 3 % 2, ':', skin) }
  }

  // Below the bank it speaks ahead of itself. Higher up, that would hide the shop.
  y = max(snout, land.bank(@nose) + 1)
  x = if @is_facing_back { @nose - 6 - @sound.size } else { @nose + 6 }
  picture.sketch(x, y, @sound, 52)
}
