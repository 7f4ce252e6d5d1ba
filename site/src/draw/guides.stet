// Marks for the viewer, over the world: what a stroke is about to do, where a subject's grain goes,
// and what a step of the story is about.
import gpu
import graphics { RenderPass }
import math { tau }
import shading { Quad, Rgb, Vec2, direction, srgb, white }
import ../hand { Hand }
import ../layout { Layout }
import ../liveries
import ../patchwork { center_of }
import ../spotlight { Spotlight }
import ../subjects { Subject }
import ../valley { Valley }
import ../world { World }
import ./ink { Ink, distance_to_line, soot }
import ./mills

const warning_red = srgb(0xff2e1f)
const limelight = srgb(0xfff200)

// A story's borders are this far inside their fields, so that they hide no road.
const border_inset: F32 = 0.28

// A line, or a dot if its ends meet.
data Mark { from: Vec2, to: Vec2, radius: F32, color: Rgb }

pub fn draw_sketch(edit pass: RenderPass, world: World, viewer: Hand, pen: Ink) {
  (land, sketch) = (world.valley, viewer.sketch(world.valley, world.layout))
  var marks = List<Mark>()
  for lane, is_road in sketch.is_road {
    if is_road == world.layout.is_road[lane] { continue }
    (from, to) = land.network.ends_of(lane)
    marks.push(Mark { from, to, radius: 0.55, color: if is_road { white } else { warning_red } })
  }

  if viewer.tool == :road and viewer.at is some(at) {
    corner = land.network.corners[land.network.nearest(land.network.junctions(), at)]
    marks.push(Mark { from: corner, to: corner, radius: 1, color: white })
  }

  draw_marks(edit pass, marks, pen)
  mills.draw_planned(edit pass, world, sketch, pen)
}

// Draws the route from each of a subject's fields to its mill, and rings a field.
pub fn draw_routes(edit pass: RenderPass, world: World, subject: Subject, pen: Ink) {
  var marks = List<Mark>()
  if subject is :field(id) {
    add_path(edit marks, border_of(world.valley, id, 0.16), 0.14, white)
  }

  for id in subject.fields(world.market) {
    mill = world.market.growers[id].standing.mill() else continue
    (points, color) = (world.atlas.route(world.valley, id, mill).points, liveries.color_of(mill))
    add_path(edit marks, [points[0].mix(points[1], 0.2), points[1]], 0.14, color)
    add_path(edit marks, points[1..], 0.36, color)
  }

  draw_marks(edit pass, marks, pen)
}

// A moved field has a thin white border. A step's own fields and mills have thick yellow ones.
pub fn draw_spotlight(
  edit pass: RenderPass,
  land: Valley,
  plan: Layout,
  spotlight: Spotlight,
  pen: Ink,
) {
  var marks = List<Mark>()
  for id in spotlight.moved {
    add_path(edit marks, border_of(land, id, border_inset), 0.24, white)
  }

  for id in spotlight.fields {
    add_path(edit marks, border_of(land, id, border_inset), 0.42, limelight)
  }

  for (mill, site) in plan.built() {
    if not spotlight.mills.has(mill) { continue }
    ring = List.filled_by(33, k => direction(F32(k) / 32 * tau) * (site.radius() + 0.9))
    add_path(edit marks, ring.map(at => land.network.corners[site.corner] + at), 0.42, limelight)
  }

  draw_marks(edit pass, marks, pen)
}

// A closed path round a field, this part of the way in from its edge.
fn border_of(land: Valley, id: Size, inset: F32) -> List<Vec2> {
  outline = land.fields[id].outline
  inner = outline.map(corner => corner.mix(center_of(outline), inset))
  inner + [inner[0]]
}

fn add_path(edit marks: List<Mark>, points: [Vec2], radius: F32, color: Rgb) {
  for k in 1..points.size {
    marks.push(Mark { from: points[k - 1], to: points[k], radius, color })
  }
}

// Every outline goes down before any color, so that a path looks like one line.
fn draw_marks(edit pass: RenderPass, marks: [Mark], pen: Ink) {
  outlines = marks.map(mark => Mark { ..mark, radius: mark.radius + 0.2, color: soot })
  pass.draw_quads(
    gpu.Buffer.of(outlines + marks),
    :alpha,
    mark => Quad.rectangle(
      mark.from.mix(mark.to, 0.5),
      (mark.to - mark.from).abs() + mark.radius * 2 + 1,
      0,
    ),
    (pixel, mark) => mark.color.with_alpha(
      pen.cover(distance_to_line(pixel.position_2d(), mark.from, mark.to) - mark.radius)
    ),
  )
}
