// Puts the picture of a cloth on the terminal's cells, with the cursor, marks and outlines on it.
//
// A cell is twice as tall as it's wide, so it holds two pixels, one above the other.
import colors { ColorSupport }
import extra/tui { Frame, Style }
import ./appraisal { Mark }
import ./cells { Pixel, cell, has_few_colors }
import ./fabric { Fabric }
import ./flaw { Flaw }
import ./grid { Area, Spot }
import ./picture
import ./sheen { Light }
import ./styles
import ./zoom { Camera, Zoom }

// A rectangle of pixels, including its right and bottom edges.
data Bounds { left: Int, top: Int, right: Int, bottom: Int }

// The pixels that lie just outside the crossings from `first` to `last`.
fn around(camera: Camera, first: Spot, last: Spot) -> Bounds {
  (left, top) = camera.locate(first)
  (right, bottom) = camera.locate(last)
  size = camera.zoom.scale
  Bounds { left: left - 1, top: top - 1, right: right + size, bottom: bottom + size }
}

// The cursor is four ticks that point at a crossing, and stand back from it so as not to hide it.
fn is_cursor_tick(target: Bounds, x: Int, y: Int) -> Bool {
  if x == (target.left + target.right) / 2 {
    return target.top - y is 1..=2 or y - target.bottom is 1..=2
  }

  y == (target.top + target.bottom) / 2 and (target.left - x is 1..=2 or x - target.right is 1..=2)
}

// This is 0 on the rectangle's own edges, and negative within them.
fn Bounds.outside_by(self, x: Int, y: Int) -> Int {
  max(max(@left - x, x - @right), max(@top - y, y - @bottom))
}

// A flaw's outline is dotted, and stands a pixel clear of what's inside it.
fn is_on_outline(inner: Bounds, x: Int, y: Int) -> Bool {
  inner.outside_by(x, y) == 1 and (x + y) % 2 == 0
}

pub data Scene {
  fabric: read Fabric,
  zoom: Zoom,
  focus: Spot,
  light: Light,
  palette: ColorSupport,
  has_cursor: Bool = false,  // It points at the focus.
  marks: [Mark] = [],
  revealed: [Flaw] = [],  // These are outlined.
  piece: Area? = none,    // So is this, in a solid line.
}

pub fn draw(edit frame: Frame, scene: Scene) {
  camera = Camera.on(scene.focus, scene.zoom, frame.columns, 2 * frame.rows)
  draw_cloth(edit frame, scene, camera)
  draw_marks(edit frame, scene, camera)
}

fn draw_cloth(edit frame: Frame, scene: Scene, camera: Camera) {
  outline = scene.piece.map(area => around(camera, area.first, area.last))
  for row in 0..frame.rows {
    for column in 0..frame.columns {
      (upper, lower) =
        (scene.pixel(camera, column, 2 * row), scene.pixel(camera, column, 2 * row + 1))
      (glyph, style) = match outline {
        some(bounds) => scene.cell_with_piece(upper, lower, bounds, column, row)
        none => cell(upper, lower, scene.zoom, scene.palette)
      }

      frame.put(column, row, glyph, style)
    }
  }
}

fn draw_marks(edit frame: Frame, scene: Scene, camera: Camera) {
  for mark in scene.marks {
    (x, y) = camera.locate(mark.spot)
    middle = scene.zoom.scale / 2
    frame.put(x + middle, (y + middle).floor_div(2), mark.kind.letter, styles.mark(mark.kind))
  }
}

// The cell for these pixels, with any part of the piece's outline that runs through it. That goes
// only over cloth, so the cursor and a flaw's outline stay on top.
fn Scene.cell_with_piece(
  self,
  upper: Pixel,
  lower: Pixel,
  outline: Bounds,
  column: Int,
  row: Int,
) -> (Str, Style) {
  if has_few_colors(@palette) {
    is_bare = upper is :cloth(_) and lower is :cloth(_)
    if is_bare and ruled_line(outline, column, row) is some(line) { return (line, styles.piece) }

    return cell(upper, lower, @zoom, @palette)
  }

  above = with_solid_line(upper, outline, column, 2 * row)
  below = with_solid_line(lower, outline, column, 2 * row + 1)
  cell(above, below, @zoom, @palette)
}

fn with_solid_line(pixel: Pixel, outline: Bounds, x: Int, y: Int) -> Pixel {
  if pixel is :cloth(_) and outline.outside_by(x, y) == 0 {
    :overlay(styles.piece_color)
  } else {
    pixel
  }
}

// With few colors, an overlay takes a whole cell. So a piece's outline is ruled in the nearest
// cells that hold none of the piece. Returns none for any other cell.
fn ruled_line(outline: Bounds, column: Int, row: Int) -> Str? {
  box = Bounds {
    ..outline,
    top: (outline.top - 1).floor_div(2),
    bottom: (outline.bottom + 1).floor_div(2),
  }

  if box.outside_by(column, row) != 0 { return none }
  [left, middle, right] = if row == box.top {
    ["┏", "━", "┓"]
  } else if row == box.bottom {
    ["┗", "━", "┛"]
  } else {
    ["┃", "", "┃"]
  }

  if column == box.left { left } else if column == box.right { right } else { middle }
}

// The cloth, unless the cursor or a flaw's outline is over it.
fn Scene.pixel(self, camera: Camera, x: Int, y: Int) -> Pixel {
  if @has_cursor and is_cursor_tick(around(camera, @focus, @focus), x, y) {
    return :overlay(styles.cursor_color)
  }

  for flaw in @revealed {
    area = flaw.area()
    if is_on_outline(around(camera, area.first, area.last), x, y) {
      return :overlay(styles.color_of(flaw.kind()))
    }
  }

  :cloth(picture.pixel(@fabric, camera, @light, x, y))
}
