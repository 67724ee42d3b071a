// What a viewer makes of a picture, judged without asking the code that drew it.
import colors
import ./canvas { Canvas, Color, Paint }
import ./canyon { shop_width }
import ./shop { Shop }

// A terminal's theme chooses the first sixteen colors, so nobody can say how they'd look.
fn rgb(color: Color) -> colors.Color {
  require color >= 16

  if color >= 232 {
    gray = 8 + 10 * (color - 232)
    return colors.rgb(gray, gray, gray)
  }

  levels: [u8; 6] = [0, 95, 135, 175, 215, 255]
  colors.rgb(levels[(color - 16) / 36], levels[(color - 16) / 6 % 6], levels[(color - 16) % 6])
}

fn luminance(color: Color) -> F64 {
  shown = rgb(color)
  light = [shown.red(), shown.green(), shown.blue()].map(
    channel => colors.srgb_to_linear(F64(channel) / 255.0)
  )
  0.2126 * light[0] + 0.7152 * light[1] + 0.0722 * light[2]
}

// WCAG asks for a contrast of 3 to 1 in large, bold lettering.
pub fn is_legible(paint: Paint) -> Bool {
  ink = luminance(paint.ink) + 0.05
  ground = luminance(paint.ground) + 0.05
  ink >= 3.0 * ground or ground >= 3.0 * ink
}

// Two colors that are side by side can just be told apart at about 0.02 in Oklab.
pub fn stands_out(color: Color, behind: Color) -> Bool {
  (light, red, yellow) = rgb(color).to_oklab()
  (other_light, other_red, other_yellow) = rgb(behind).to_oklab()
  (
    (light - other_light).powi(2) + (red - other_red).powi(2) + (yellow - other_yellow).powi(2)
  ).sqrt() >= 0.1
}

expect is_legible(Paint { ink: 16, ground: 226 }) and is_legible(Paint { ink: 255, ground: 21 })
expect not is_legible(Paint { ink: each(226, 231), ground: 226 })
expect stands_out(21, 94) and not stands_out(130, 94)

// A person has to look at each face that's added here, and agree that it can't see the sign. These
// are out cold, the back of a head, asleep, behind a newspaper and in the middle of a sneeze.
const unseeing_faces: List<Text> = ["(x.x)", "(###)", "(-.-)", "|==|==|", "(>.<)"]

// Only the keeper's corner is read, since a prop can have a face too.
pub fn keeper_looks_away(picture: Canvas, store: Shop) -> Bool {
  first = store.left + if store.is_keeper_on_left { 2 } else { shop_width - 9 }
  var figure = ""
  for y in store.bank - 4..store.bank {
    for x in first..first + 7 { figure.push_char(picture.get(x, y)?.glyph else ' ') }
    figure.push('\n')
  }

  has_an_open_eye = ["o", "O", "°"].any(eye => figure.contains(eye))
  unseeing_faces.any(face => figure.contains(face)) and not has_an_open_eye
}
