// Reads back what was drawn, by the cell or by the pixel. The tests of several screens use this.
import extra/tui { Color, Frame, Style }
import ./paint { Scene }

// Characters and their styles, by row and then by column.
pub type Cells = List<List<(Char, Style)>>

// Each range is from its first number up to, but not including, its second.
pub fn cells_in(frame: Frame, columns: (Int, Int), rows: (Int, Int)) -> Cells {
  frame.runs()[rows.0..rows.1].map(row => {
    cells = row.flat_map(run => run.text.char_list().map(glyph => (glyph, run.style)))
    copy cells[columns.0..columns.1]
  })
}

// A cell has two pixels, one above the other.
pub fn pixel_in(cells: Cells, x: Int, y: Int) -> Color {
  style = cells[y / 2][x].1
  if y % 2 == 0 { style.color } else { style.background }
}

// Draws the scene by itself, in a window of this size.
pub fn painted(scene: Scene, columns: Int, rows: Int) -> Cells {
  var frame = Frame.new((columns, rows))
  paint.draw(edit frame, scene)
  cells_in(frame, (0, columns), (0, rows))
}
