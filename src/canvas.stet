// A grid of colored characters, which is a window on a world that's wider than the screen.

// One column and one row of an 80 by 24 terminal stay free, so that nothing wraps or scrolls.
pub const width = 79
pub const height = 23

// A number in the terminal's palette of 256.
pub type Color = u8

pub data Paint { ink: Color, ground: Color, is_bold: Bool = false }
pub data Cell { glyph: Char, paint: Paint }
pub data Spot { x: Int, y: Int }

// Drawing is in the world's columns, and whatever falls outside the window is cut off.
pub type Canvas { pub readonly left: Int, cells: List<Cell> }
  claim @cells.size == width * height

pub fn Canvas.new(left: Int) -> Canvas {
  blank = Cell { glyph: ' ', paint: Paint { ink: 231, ground: 16 } }
  Canvas { left, cells: List.filled(width * height, blank) }
}

// The first column that's beyond the window.
pub fn Canvas.right(self) -> Int { @left + width }

fn Canvas.index(self, x: Int, y: Int) -> Int? {
  if @left <= x < @right() and 0 <= y < height { y * width + x - @left } else { none }
}

pub fn Canvas.get(self, x: Int, y: Int) -> Cell? { @cells[try @index(x, y)] }

pub spec fn Canvas.shows(self, spot: Spot, cell: Cell) -> Bool {
  @left <= spot.x < @left + width
    and 0 <= spot.y < height
    and @cells[spot.y * width + spot.x - @left] == cell
}

pub fn Canvas.put(edit self, x: Int, y: Int, glyph: Char, paint: Paint) {
  if @index(x, y) is some(at) { @cells[at] = Cell { glyph, paint } }
}

// Covers what was there, even with the text's spaces.
pub fn Canvas.write(edit self, x: Int, y: Int, text: Str, paint: Paint) {
  // The other rows are left alone.
  claim every at in 0..width * height {
    if at / width != y { @cells[at] == (old @cells)[at] }
  }

  for offset, glyph in text.char_list() { @put(x + offset, y, glyph, paint) }
}

// Draws in ink alone, so that the ground shows through, and spaces leave what was there.
pub fn Canvas.sketch(edit self, x: Int, y: Int, text: Str, ink: Color) {
  for offset, glyph in text.char_list() {
    if glyph != ' ' and @get(x + offset, y) is some(under) {
      @put(x + offset, y, glyph, Paint { ink, ground: under.paint.ground })
    }
  }
}

// Rubs out a row's marks, and leaves its ground.
pub fn Canvas.wipe_row(edit self, y: Int) {
  for edit cell in @cells[y * width..(y + 1) * width] { cell.glyph = ' ' }
}

pub fn Canvas.plain_lines(self) -> List<Text> {
  List.filled_by(height, y => plain_line(@cells[y * width..(y + 1) * width]))
}

pub fn Canvas.colored_lines(self) -> List<Text> {
  List.filled_by(height, y => colored_line(@cells[y * width..(y + 1) * width]))
}

fn plain_line(row: [Cell]) -> Text {
  var line = ""

  // Half blocks only shape a patch of color, and without the color they'd be clutter.
  for cell in row {
    line.push_char(if cell.glyph is '▄' | '▀' { ' ' } else { cell.glyph })
  }

  line.trim_end()
}

// Each line resets its colors, so that the terminal is left clean wherever the show is stopped.
fn colored_line(row: [Cell]) -> Text {
  var line = "", current: Paint? = none
  for cell in row {
    if current != cell.paint {
      bold = if cell.paint.is_bold { ";1" } else { "" }
      line.add("\u{1b}[0;38;5;{cell.paint.ink};48;5;{cell.paint.ground}{bold}m")
      current = cell.paint
    }

    line.push_char(cell.glyph)
  }

  line + "\u{1b}[0m"
}
