// Offers and calls on the roads, refusals in the air, and the threads that trace a chain.
import gpu
import graphics { RenderPass }
import shading { Quad, Rgb, Rgba, Vec2, abs, fract, saturate, smoothstep, transparent, vec2 }
import ../chains { Link }
import ../liveries
import ../post { Letter, refusal_seconds }
import ../traces { Thread, thread_seconds }
import ../world { World }
import ./ink { Ink, cream, outside_box, soot }

const trail_beads = 7

type Shape = envelope | diamond | cross | bead
data Token { shape: Shape, at: Vec2, size: F32, color: Rgb, opacity: F32 = 1 }

pub fn draw(edit pass: RenderPass, world: World, pen: Ink) {
  var tokens = List<Token>()
  for thread in world.traces.threads { add_thread(edit tokens, world, thread) }
  for letter in world.post.letters { add_trail(edit tokens, letter) }

  // The last few letters are larger, so that they're easy to follow.
  full_size = 1 + 1 / F32(world.post.letters.size + 1)
  for letter in world.post.letters {
    shape: Shape = if letter.errand == :offer { :envelope } else { :diamond }
    color = liveries.color_of(letter.mill)
    tokens.push(Token {
      shape,
      at: letter.position(),
      size: saturate(letter.age * 6 + 1) * full_size,
      color,
    })
  }

  for slip in world.traces.slips {
    at = arc(
      world.position_of(slip.mill),
      world.valley.fields[slip.field].house,
      slip.age / refusal_seconds,
    )
    tokens.push(Token { shape: :cross, at, size: 1, color: liveries.color_of(slip.mill) })
  }

  paint(edit pass, tokens, pen)
}

// A story's beads are held as they are once a thread has reached its end, so they never fade.
pub fn draw_chain(edit pass: RenderPass, world: World, chain: [Link], pen: Ink) {
  var tokens = List<Token>()
  for link in chain {
    add_thread(edit tokens, world, Thread { from: link.from, to: link.to, age: 1 })
  }

  paint(edit pass, tokens, pen)
}

fn paint(edit pass: RenderPass, tokens: [Token], pen: Ink) {
  pass.draw_quads(
    gpu.Buffer.of(tokens.filter(token => token.size > 0.01)),
    :premultiplied,
    token => Quad.square(token.at, token.size * 1.5 + pen.pixel),
    (pixel, token) => token.color_at(pixel.position_2d(), pen) * token.opacity,
  )
}

fn add_trail(edit tokens: List<Token>, letter: Letter) {
  if letter.age < 0 { return }
  for k in reverse 1..=trail_beads {
    size = 0.75 * (1 - F32(k) / (trail_beads + 3))
    tokens.push(Token {
      shape: :bead,
      at: letter.position(ago: F32(k) * 0.022),
      size,
      color: liveries.color_of(letter.mill),
    })
  }
}

// A curve that rises as a thrown ball would.
pub fn arc(from: Vec2, to: Vec2, progress: F32) -> Vec2 {
  from.mix(to, progress) - vec2(0, progress * (1 - progress) * (4 + (to - from).length() * 0.6))
}

// A thread is a row of beads, which keep moving from the cause to the effect.
fn add_thread(edit tokens: List<Token>, world: World, thread: Thread) {
  (from, to) = (world.valley.fields[thread.from].house, world.valley.fields[thread.to].house)
  opacity = smoothstep(thread_seconds, thread_seconds - 2, thread.age)
  count = ((to - from).length() / 1.3).to_int_clamped(8, 200)
  for k in 0..count {
    progress = (F32(k) + fract(thread.age * 2)) / F32(count)
    if progress > thread.age * 2 { break }
    tokens.push(Token {
      shape: :bead,
      at: arc(from, to, progress),
      size: 0.4 + progress * 0.35,
      color: cream,
      opacity,
    })
  }
}

fn Token.color_at(self, pixel: Vec2, page_pen: Ink) -> Rgba {
  (at, pen) = ((pixel - @at) / @size, Ink { ..page_pen, pixel: page_pen.pixel / @size })
  match @shape {
    :envelope => {
      paper = outside_box(at, vec2(0.95, 0.62))
      flap = max(paper + 0.1, at.y - 0.32 + abs(at.x) * 0.95)
      pen.paint(pen.paint(pen.paint(transparent, soot, paper - 0.18), cream, paper), @color, flap)
    }
    :diamond => {
      edge = (abs(at.x) + abs(at.y)) * 0.7 - 0.8
      pen.paint(
        pen.paint(pen.paint(transparent, soot, edge - 0.16), @color, edge),
        cream,
        edge + 0.42,
      )
    }
    :cross => pen.paint(
      pen.paint(transparent, soot, at.length() - 0.95),
      @color,
      ink.outside_cross(at, 0.4),
    )
    :bead => pen.paint(pen.paint(transparent, soot, at.length() - 0.95), @color, at.length() - 0.72)
  }
}
