// A patchwork of four-sided plots that fit together with no grid to be seen. Triangles are paired
// at random, each shape is cut into quadrilaterals, and the corners are then eased into place.
import random { Rng }
import shading { Vec2, vec2 }

const triangle_side: F32 = 17
const row_height: F32 = triangle_side * 0.866

// Each plot lists its four corners clockwise.
pub data Patchwork { corners: List<Vec2>, plots: List<List<Size>> = [] }

// The patchwork is centered on (0, 0), and covers at least `size`.
pub fn Patchwork.new(size: Vec2, edit rng: Rng) -> Patchwork {
  columns = (size.x / triangle_side).to_int_clamped(0, 100) + 3
  rows = (size.y / row_height).to_int_clamped(0, 100) + 2
  corners = List.filled_by(columns * rows, k => {
    (column, row) = (F32(k % columns) + F32(k / columns % 2) / 2, F32(k / columns))
    vec2((column - F32(columns) / 2 + 0.25) * triangle_side, (row - F32(rows - 1) / 2) * row_height)
  })

  var patchwork = Patchwork { corners }, midpoints = Map<(Size, Size), Size>()
  for shape in pair_up(triangles(columns, rows), edit rng) {
    patchwork.divide(shape, edit midpoints)
  }

  for _ in 0..40 { patchwork.ease() }
  patchwork
}

pub fn center_of(points: [Vec2]) -> Vec2 {
  var total = Vec2.zero()
  for point in points { total += point }
  total / F32(points.size)
}

pub fn Patchwork.outline(self, plot: [Size]) -> List<Vec2> { plot.map(corner => @corners[corner]) }

// Every other row is shifted to the right by half a triangle.
fn triangles(columns: Size, rows: Size) -> List<List<Size>> {
  var all = List<List<Size>>()
  for row in 0..rows - 1 {
    for column in 0..columns - 1 {
      (top, bottom) = (row * columns + column, (row + 1) * columns + column)
      all.push([top, top + 1, bottom + row % 2])
      all.push([top + 1 - row % 2, bottom + 1, bottom])
    }
  }

  all
}

// Joins triangles into diamonds at random, and leaves those that find no partner as they are.
fn pair_up(take singles: List<List<Size>>, edit rng: Rng) -> List<List<Size>> {
  var shapes = List<List<Size>>()
  rng.shuffle(edit singles)
  while singles.pop() is some(triangle) {
    var shape = copy triangle
    if singles.find_where(other => other.count(corner => triangle.has(corner)) == 2)
        is some(found) {
      partner = singles.remove(found)
      for k in 0..3 {
        if not triangle.has(partner[k]) {
          shape.insert(
            (triangle.find(partner[(k + 1) % 3]) else panic("they share a side")),
            partner[k],
          )
        }
      }
    }

    shapes.push(shape)
  }

  shapes
}

// Cuts a shape into one plot for each of its corners.
fn Patchwork.divide(edit self, shape: [Size], edit midpoints: Map<(Size, Size), Size>) {
  center = @add_corner(center_of(@outline(shape)))
  for k, corner in shape {
    after = @midpoint(corner, shape[(k + 1) % shape.size], edit midpoints)
    before = @midpoint(corner, shape[(k + shape.size - 1) % shape.size], edit midpoints)
    @plots.push([corner, after, center, before])
  }
}

fn Patchwork.midpoint(edit self, a: Size, b: Size, edit known: Map<(Size, Size), Size>) -> Size {
  side = (min(a, b), max(a, b))
  if known.get(side) is some(corner) { return corner }
  corner = @add_corner(@corners[a].mix(@corners[b], 0.5))
  known[side] = corner
  corner
}

fn Patchwork.add_corner(edit self, at: Vec2) -> Size {
  @corners.push(at)
  @corners.size - 1
}

// Pulls each plot a little toward the square that's most like it.
fn Patchwork.ease(edit self) {
  for plot in @plots {
    outline = plot.map(corner => @corners[corner])
    center = center_of(outline)
    diagonals = outline[0] - outline[2] - (outline[1] - outline[3]).perpendicular()
    var arm = diagonals.normalize_or_zero() * (triangle_side * 0.315)
    for corner in plot {
      @corners[corner] = @corners[corner].mix(center + arm, 0.05)
      arm = arm.perpendicular()
    }
  }
}
