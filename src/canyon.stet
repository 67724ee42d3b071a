// The landscape, seen from the near rim. It runs left to right, past the shops and onto the flats.
import random
import ./canvas { Canvas, Color, Paint }

pub const shop_width = 28
const bend_width = 18
const first_shop = 30
const pitch = shop_width + bend_width

pub const horizon = 5
pub const last_row = 20  // The rows below this one are for captions.
const bed_rows = 6

const sand: Color = 223
const skies: [Color] = [75, 111, 117, 153, 195]
const sunny_strata: [Color] = [173, 167, 173, 131, 137]
const shaded_strata: [Color] = [131, 95, 131, 95, 95]

// The canyon bends toward the viewer and away again, which moves it down and up the picture.
// There's a drop, in rows, for each shop and then one for the flats.
pub type Canyon { drops: List<Int> } where drops.size > 0

pub fn Canyon.new(shops: Size, edit rng: random.Rng) -> Canyon {
  var drops: List<Int> = [1]
  for i in 0..shops { drops.push((drops[i] + rng.between(1, 3)) % 4) }
  Canyon { drops }
}

// The same bends, with the flats after this many shops.
pub fn Canyon.ending_after(self, shops: Size) -> Canyon { Canyon { drops: @drops[..shops + 1] } }

pub fn shop_left(index: Int) -> Int { first_shop + index * pitch }

fn Canyon.mouth(self) -> Int { shop_left(@drops.size - 1) }

// From this column on there's nothing but sand.
pub fn Canyon.flats(self) -> Int { @mouth() + 12 }

fn Canyon.drop(self, x: Int) -> Int {
  if x < first_shop { return @drops[0] }
  if x >= @mouth() { return @drops[@drops.size - 1] }

  index = (x - first_shop) / pitch
  into_bend = max(x - shop_left(index) - shop_width, 0)
  blend = @drops[index] * (bend_width - into_bend) + @drops[index + 1] * into_bend
  (blend + bend_width / 2) / bend_width
}

// The row that the shops stand on.
pub fn Canyon.bank(self, x: Int) -> Int { 11 + @drop(x) }

// The lowest row of the riverbed.
pub fn Canyon.floor(self, x: Int) -> Int { @bank(x) + bed_rows }

// The top row of the far wall, which is notched at each bend and falls away at the mouth.
fn Canyon.rim(self, x: Int) -> Int {
  if x >= @mouth() { return 2 + (x - @mouth()) * 4 / 3 }
  from_notch = ((x - first_shop).floor_mod(pitch) - shop_width - bend_width / 2).abs()
  max(1 + noise(x.floor_div(9), 0) % 2, horizon - from_notch / 2)
}

// A number from 0 to 999 that looks random, but is always the same for the same place.
pub fn noise(x: Int, y: Int) -> Int {
  mixed = (u64.wrap(x) *% 0x9e37_79b9_7f4a_7c15) ^ (u64.wrap(y + 1) *% 0xc2b2_ae3d_27d4_eb4f)
  Int((((mixed ^ (mixed >> 29)) *% 0xbf58_476d_1ce4_e5b9) >> 33) % 1000)
}

// Scatters the glyphs thinly, and returns a space everywhere else.
pub fn speckle(x: Int, y: Int, glyphs: Str, one_in: Int) -> Char {
  roll = noise(x, y)
  if roll % one_in == 0 { Char(glyphs[roll / one_in % glyphs.size]) } else { ' ' }
}

pub fn Canyon.draw(self, edit picture: Canvas) {
  for x in picture.left..picture.right() {
    draw_sky_and_sand(edit picture, x)
    @draw_far_wall(edit picture, x)
    @draw_near_bank(edit picture, x)
  }

  // These stand well back, so that the flood has the rest of the flats to itself.
  picture.sketch(@flats() + 62, 1, `\ | /`, 229)
  picture.sketch(@flats() + 61, 2, "-(   )-", 229)
  picture.write(@flats() + 63, 2, "   ", Paint { ink: 226, ground: 226 })
  picture.sketch(@flats() + 62, 3, `/ | \`, 229)
  picture.sketch(@flats() + 9, 3, "(|)", 28)
  picture.sketch(@flats() + 10, 4, "|", 28)
}

fn draw_sky_and_sand(edit picture: Canvas, x: Int) {
  for y, ground in skies {
    picture.put(x, y, if y == horizon - 1 { '_' } else { ' ' }, Paint { ink: 180, ground })
  }

  for y in horizon..=last_row {
    picture.put(x, y, speckle(x, y, "..,.o", 29), Paint { ink: 180, ground: sand })
  }
}

fn Canyon.draw_far_wall(self, edit picture: Canvas, x: Int) {
  rim = @rim(x)
  bank = @bank(x)
  if rim > bank { return }

  // Where the canyon turns toward the viewer, the wall faces away from the sun.
  strata = if @drop(x + 3) > @drop(x - 3) { shaded_strata } else { sunny_strata }
  for y in rim..bank {
    ground = strata[((y - @drop(x) + 4) / 2) % strata.size]
    picture.put(x, y, speckle(x.floor_div(2), y, "-_-.", 13), Paint { ink: 52, ground })
  }

  edge = if @rim(x + 1) < rim { "/" } else if @rim(x - 1) < rim { `\` } else { "_" }
  picture.sketch(x, rim - 1, edge, 95)
  picture.put(x, bank, '_', Paint { ink: 95, ground: 180 })
  if noise(x, -1) % 11 == 0 { picture.sketch(x, bank, "w", 64) }
}

fn Canyon.draw_near_bank(self, edit picture: Canvas, x: Int) {
  top = @floor(x) + 1 + max(x - @mouth(), 0) / 3
  for y in top..=last_row {
    glyph = if y == top { '"' } else { speckle(x, y, "^.:", 9) }
    picture.put(x, y, glyph, Paint { ink: 137, ground: 95 })
  }
}

test "the riverbed bends after every shop, a row at a time, and stays in the picture" (seed: Int) {
  var rng = random.new(seed)
  land = Canyon.new(6, edit rng)
  for x in -50..land.flats() + 80 {
    expect (land.floor(x + 1) - land.floor(x)).abs() <= 1
    expect land.floor(x) <= last_row
  }

  for index in 0..6 {
    left = shop_left(index)
    expect land.bank(left) == land.bank(left + shop_width - 1)
    expect land.bank(left) != land.bank(shop_left(index + 1))
  }
}

test "the flats are all sand" (seed: Int) {
  var rng = random.new(seed)
  land = Canyon.new(2, edit rng)
  var picture = Canvas.new(land.flats())
  land.draw(edit picture)
  for x in picture.left..picture.right() {
    for y in horizon..=last_row { expect picture.get(x, y)?.paint.ground == sand }
  }
}
