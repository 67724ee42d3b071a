// One shop as it looks at one moment: its sign, its keeper and its wares.
import ./canvas { Canvas, Color, Paint, Spot }
import ./canyon { shop_width }
import ./props { Prop }

pub table Pose | is_looking: Bool | hat: Str  | face: Str | arms: Str | legs: Str {
  watching     | true             | `  _n_  ` | ` (o.o) ` | ` /|_|\ ` | `  / \  `
  squinting    | true             | `  _n_  ` | ` (o.-) ` | ` <|_|> ` | `  / \  `
  reading      | true             | `  _n_ ?` | ` (°.°) ` | ` /|_|\ ` | `  / \  `
  startled     | true             | ` '-n-' ` | `\(°o°)/` | `  |_|  ` | `  / \  `
  proud        | true             | `  _n_  ` | ` (^.^) ` | ` <|_|> ` | `  / \  `
  shrug        | true             | `  _n_  ` | `_(-_-)_` | ` \|_|/ ` | `  / \  `
  cheer        | true             | `  _n_  ` | `\(^o^)/` | `  |_|  ` | `  < >  `
  glare        | true             | `# _n_ #` | ` (>_<) ` | ` <|_|> ` | `  | |  `
  faint        | false            | `       ` | `  * .  ` | `     \/` | `(x.x)=|`
  turned       | false            | `  _n_  ` | ` (###) ` | ` /|x|\ ` | `  | |  `
  asleep       | false            | `     zZ` | `  _n_z ` | ` (-.-) ` | ` /|_|__`
  hidden       | false            | `  _n_  ` | `|==|==|` | `|==|==|` | `  / \  `
  sneezing     | false            | `  _n_  ` | ` (>.<)*` | ` /|_|/ ` | `  / \  `
}

pub data Shop {
  left: Int,
  bank: Int,  // the row that it stands on
  sign: Text,
  paint: Paint,
  is_keeper_on_left: Bool,
  pose: Pose = :watching,
  speech: Text = "",
  prop: Prop? = none,
  prop_rows: Int = 0,  // how much of the prop has been lowered into view
}

pub const prop_height = 3
const board_width = shop_width - 4
const timber: Color = 180
const indoors: Color = 236

// The keeper stands at the far end from `sign[at]`, where the flood won't be in the way.
pub fn Shop.new(left: Int, bank: Int, sign: Str, at: Int, paint: Paint) -> Shop {
  Shop { left, bank, sign, paint, is_keeper_on_left: 2 * at >= sign.size }
}

// Where `sign[at]` is painted.
pub fn Shop.letter_spot(self, at: Int) -> Spot {
  Spot { x: @left + (shop_width - @sign.size) / 2 + at, y: @bank - 7 }
}

// Whether the whole board is in a picture whose first column is `left`.
pub fn Shop.is_sign_in_view(self, left: Int) -> Bool {
  left <= @left + 2 and @left + 2 + board_width <= left + canvas.width
}

pub fn Shop.draw(self, edit picture: Canvas) {
  @draw_front(edit picture)
  @draw_sign(edit picture)

  keeper = @left + if @is_keeper_on_left { 2 } else { shop_width - 9 }
  for row, art in [@pose.hat, @pose.face, @pose.arms, @pose.legs] {
    picture.sketch(keeper, @bank - 4 + row, art, 230)
  }

  if @prop is some(prop) { @draw_prop(edit picture, prop) }
  if not @speech.is_empty() { @draw_speech(edit picture, keeper + 3) }
}

fn Shop.draw_sign(self, edit picture: Canvas) {
  start = @letter_spot(0)
  picture.write(@left + 2, start.y - 1, "╔{"═".repeat(board_width - 2)}╗", @paint)
  picture.write(@left + 2, start.y, "║{" ".repeat(board_width - 2)}║", @paint)
  picture.write(@left + 2, start.y + 1, "╚{"═".repeat(board_width - 2)}╝", @paint)
  picture.write(start.x, start.y, @sign, @paint)
}

const shelves: [Str] = [`[] () o`, `i i [_]`, `(_) ooo`, `=== (_)`, `/\ /\ i`, `{} [] !`]

fn Shop.draw_front(self, edit picture: Canvas) {
  // The awning isn't in the sign's paint, which would hide a letter that's carried across it.
  for column in 0..shop_width {
    stripe: Color = if column / 2 % 2 == 0 { 187 } else { 144 }
    picture.put(@left + column, @bank - 5, '_', Paint { ink: 101, ground: stripe })
  }

  wood = Paint { ink: timber, ground: indoors }
  for y in @bank - 4..@bank {
    picture.write(@left, y, "║{" ".repeat(shop_width - 2)}║", wood)
  }

  picture.write(@left, @bank, "╩{"═".repeat(shop_width - 2)}╩", Paint { ink: 95, ground: timber })

  window = @left + if @is_keeper_on_left { shop_width - 8 } else { 1 }
  for y in [@bank - 4, @bank - 2] {
    picture.sketch(window, y, shelves[canyon.noise(@left, y) % shelves.size], 246)
    picture.sketch(window, y + 1, "‾".repeat(7), 137)
  }
}

fn Shop.draw_prop(self, edit picture: Canvas, prop: Prop) {
  x = @left + if @is_keeper_on_left { 10 } else { 9 }
  for row, art in [prop.top, prop.middle, prop.bottom][prop_height - @prop_rows..] {
    picture.sketch(x, @bank - 3 + row, art, prop.ink)
  }

  picture.sketch(x, @bank - 4, "--╥---╥--", timber)
}

fn Shop.draw_speech(self, edit picture: Canvas, speaker: Int) {
  bubble = "( {@speech} )"
  y = @letter_spot(0).y - 2
  paper = Paint { ink: 16, ground: 255 }

  // It sits over the speaker, as far as it can while it stays near the shop and in view.
  x = (speaker - bubble.size / 2).clamp(@left - 4, @left + shop_width + 4 - bubble.size)
  picture.write(min(x, picture.right() - bubble.size), y, bubble, paper)
  picture.put(speaker, y + 1, '▼', Paint { ink: paper.ground, ground: @paint.ground })
}
