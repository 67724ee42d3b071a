const red_on_blue = Paint { ink: 196, ground: 21, is_bold: true }

test "what falls outside the window is cut off" {
  var canvas = Canvas.new(100)
  canvas.write(98, 0, "ABCD", red_on_blue)
  canvas.write(177, 0, "WXYZ", red_on_blue)
  canvas.write(100, each(-1, height), "LOST", red_on_blue)
  expect canvas.plain_lines() == ["CD{" ".repeat(75)}WX"] + List<Text>.filled(height - 1, "")
}

test "a sketch keeps the ground, and what's under its spaces" {
  var canvas = Canvas.new(0)
  canvas.write(0, 0, "ABC", red_on_blue)
  canvas.sketch(0, 0, "x z", 46)
  expect canvas.plain_lines()[0] == "xBz"
  expect canvas.get(0, 0) == Cell { glyph: 'x', paint: Paint { ink: 46, ground: 21 } }
}

test "a colored line names each paint once, and ends with a reset" {
  var canvas = Canvas.new(0)
  canvas.write(0, 0, "AB", red_on_blue)
  expect canvas.colored_lines()[0]
    == "\u{1b}[0;38;5;196;48;5;21;1mAB\u{1b}[0;38;5;231;48;5;16m{" ".repeat(77)}\u{1b}[0m"
}
