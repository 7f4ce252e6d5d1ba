// What all the shaders share. A shape is given by how far a pixel is outside it.
import shading { Rgb, Rgba, Vec2, saturate, srgb, vec2 }

pub const cream = srgb(0xfff6df)
pub const soot = srgb(0x2b2620)
pub const shadow = srgb(0x0c1a18)

// The sun is in the northwest.
pub const shadow_direction = vec2(0.8, 0.6)

// `pixel` is how many of the valley's units one pixel covers.
pub data Ink { pixel: F32, time: F32 }

// How much of a pixel a shape covers.
pub fn Ink.cover(self, outside: F32) -> F32 { saturate(0.5 - outside / @pixel) }

// Paints a shape over what's there. These colors are premultiplied.
pub fn Ink.paint(self, under: Rgba, color: Rgb, outside: F32) -> Rgba {
  under.mix(color.opaque(), @cover(outside))
}

// A shape's shadow, with a soft edge, on a clear background.
pub fn shadow_of(outside: F32) -> Rgba { shadow.opaque() * (saturate(0.5 - outside * 3) * 0.42) }

pub fn outside_box(at: Vec2, half_size: Vec2) -> F32 {
  beyond = at.abs() - half_size
  beyond.max(Vec2.zero()).length() + min(max(beyond.x, beyond.y), 0)
}

pub fn distance_to_line(at: Vec2, from: Vec2, to: Vec2) -> F32 {
  along = saturate((at - from).dot(to - from) / max((to - from).length_squared(), 0.0001))
  (at - from.mix(to, along)).length()
}

// An X, whose arms end `reach` from the middle each way.
pub fn outside_cross(at: Vec2, reach: F32) -> F32 {
  distance_to_line(at.abs(), Vec2.zero(), vec2(reach, reach)) - reach * 0.38
}
