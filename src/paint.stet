// Puts the picture of a cloth on the terminal's cells, with the cursor and the marks over it.
//
// A cell is twice as tall as it's wide, so it holds two pixels, one above the other.
import colors { ColorSupport }
import extra/tui { Frame }
import ./appraisal { Mark }
import ./cells { Pixel, cell }
import ./chalk
import ./fabric { Fabric }
import ./flaw { Flaw }
import ./grid { Spot }
import ./picture
import ./sheen { Light }
import ./zoom { Camera, Zoom }

// A rectangle of pixels, including its right and bottom edges.
data Bounds { left: Int, top: Int, right: Int, bottom: Int }

// The pixels that lie just outside the crossings from `first` to `last`.
fn around(camera: Camera, first: Spot, last: Spot) -> Bounds {
  (left, top) = camera.locate(first)
  (right, bottom) = camera.locate(last)
  size = camera.zoom.scale
  Bounds { left: left - 1, top: top - 1, right: right + size, bottom: bottom + size }
}

// The cursor is four ticks that point at a crossing, and stand back from it so as not to hide it.
fn is_cursor_tick(target: Bounds, x: Int, y: Int) -> Bool {
  if x == (target.left + target.right) / 2 {
    return target.top - y is 1..=2 or y - target.bottom is 1..=2
  }

  y == (target.top + target.bottom) / 2 and (target.left - x is 1..=2 or x - target.right is 1..=2)
}

// An outline is dotted, and stands a pixel clear of what's inside it.
fn is_on_outline(inner: Bounds, x: Int, y: Int) -> Bool {
  outside = max(max(inner.left - x, x - inner.right), max(inner.top - y, y - inner.bottom))
  outside == 1 and (x + y) % 2 == 0
}

pub data Scene {
  fabric: read Fabric,
  zoom: Zoom,
  focus: Spot,
  light: Light,
  palette: ColorSupport,
  has_cursor: Bool = false,  // It points at the focus.
  marks: [Mark] = [],
  revealed: [Flaw] = [],  // These are outlined.
}

pub fn draw(edit frame: Frame, scene: Scene) {
  camera = Camera.on(scene.focus, scene.zoom, frame.columns, 2 * frame.rows)
  for row in 0..frame.rows {
    for column in 0..frame.columns {
      upper = scene.pixel(camera, column, 2 * row)
      lower = scene.pixel(camera, column, 2 * row + 1)
      (glyph, style) = cell(upper, lower, scene.zoom, scene.palette)
      frame.put(column, row, glyph, style)
    }
  }

  for mark in scene.marks {
    (x, y) = camera.locate(mark.spot)
    middle = scene.zoom.scale / 2
    frame.put(x + middle, (y + middle).floor_div(2), mark.kind.letter, chalk.mark_style(mark.kind))
  }
}

fn Scene.pixel(self, camera: Camera, x: Int, y: Int) -> Pixel {
  if @has_cursor and is_cursor_tick(around(camera, @focus, @focus), x, y) {
    return :chalk(chalk.cursor)
  }

  for flaw in @revealed {
    area = flaw.area()
    if is_on_outline(around(camera, area.first, area.last), x, y) {
      return :chalk(chalk.color_of(flaw.kind()))
    }
  }

  :cloth(picture.pixel(@fabric, camera, @light, x, y))
}
