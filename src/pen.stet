// Draws an outline in pixels, at any size.
import ./bitmap { Bitmap }

// The nib is a rectangle. It makes upright strokes `width` pixels thick, and level ones `height`.
pub data Pen { width: Size, height: Size }

// Where the top left corner of the nib is.
data Point { x: Int, y: Int }

data Stop { at: Point, is_cut_off: Bool }

// A rectangle of pixels.
pub data Area { left: Size, top: Size, width: Size, height: Size }

// Follows the paths of an outline, stretched to fill the area. Corners are cut by `corner` pixels.
pub fn Pen.trace(self, edit bitmap: Bitmap, paths: Str, area: Area, corner: Size) {
  for path in paths.split(',') {
    stops = path.words().map(word => Stop {
      at: Point {
        x: area.left + scale(word[0] - '0', area.width - @width),
        y: area.top + scale(word[1] - '0', area.height - @height),
      },
      is_cut_off: word.ends_with("~"),
    })

    points = cut_corners(stops, corner)
    for i, point in points { @stroke(edit bitmap, points[max(i - 1, 0)], point) }
  }
}

// Turns eighths into pixels. The far half mirrors the near half, so that both round alike.
fn scale(eighths: Int, distance: Int) -> Int {
  if eighths <= 4 {
    (eighths * distance + 3) / 8
  } else {
    distance - ((8 - eighths) * distance + 3) / 8
  }
}

// Replaces each corner that's cut off by two points, up to `depth` pixels before and after it.
fn cut_corners(stops: [Stop], depth: Int) -> List<Point> {
  var points = List<Point>()
  for i, stop in stops {
    if not stop.is_cut_off {
      points.push(stop.at)
      continue
    }

    (before, after) = (stops[i - 1], stops[i + 1])
    cut = min(depth, min(room(stop, before), room(stop, after)))
    points.extend([stop.at.toward(before.at, cut), stop.at.toward(after.at, cut)])
  }

  points
}

// Two corners that are both cut off share the edge between them. A path that ends right at a corner
// still has it cut by a pixel, or a small S would look like a 5.
fn room(corner: Stop, neighbor: Stop) -> Int {
  length = corner.at.steps_to(neighbor.at)
  max(if neighbor.is_cut_off { length / 2 } else { length }, 1)
}

fn Point.steps_to(self, other: Point) -> Int { max((other.x - @x).abs(), (other.y - @y).abs()) }

fn Point.toward(self, other: Point, steps: Int) -> Point {
  Point { x: @x + steps * (other.x - @x).sign(), y: @y + steps * (other.y - @y).sign() }
}

// A slanting stroke is a staircase. It's always drawn downward, so that two strokes
// that mirror each other, as in a V, have their steps in the same rows.
fn Pen.stroke(self, edit bitmap: Bitmap, from: Point, to: Point) {
  (start, end) = if from.y <= to.y { (from, to) } else { (to, from) }
  steps = max(start.steps_to(end), 1)
  for step in 0..=steps {
    x = start.x + part_of(end.x - start.x, step, steps)
    y = start.y + part_of(end.y - start.y, step, steps)
    bitmap.fill(x, y, @width, @height)
  }
}

// The nearest whole number to this share of a distance, rounded alike to the left and the right.
fn part_of(distance: Int, step: Int, steps: Int) -> Int {
  distance.sign() * ((2 * distance.abs() * step + steps) / (2 * steps))
}
