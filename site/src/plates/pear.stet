// A pear on a pale ground. It's shaded as a photograph is, so it isn't a sketch of strokes.
import shading { Vec2, Vec3, direction, exp, ln, mix, saturate, smoothstep, vec2, vec3 }
import ../slide { Slide, distance_to_line }
import ../spots

// The fruit is three balls that run together, each with its middle and its radius.
const balls: [(Vec2, F32)] = [(vec2(0, 25), 46), (vec2(3, -10), 27), (vec2(6, -35), 18)]
const blending: F32 = 130

const toward_light = vec3(-0.55, -0.45, 0.7)

pub fn painted() -> Slide {
  Slide.painted(place => grey_at(place - spots.center).powi(2))
}

fn grey_at(place: Vec2) -> F32 {
  shadow = ((place - vec2(20, 63)) / vec2(46, 12)).length_squared()
  ground = 1 - 0.8 * exp(-shadow * shadow * 0.6 - shadow)
  with_leaf(with_fruit(with_stalk(ground, place), place), place)
}

fn with_fruit(behind: F32, place: Vec2) -> F32 {
  var total: F32 = 0, outward = Vec2.zero()
  for (middle, radius) in balls {
    depth_inside = (radius * radius - (place - middle).length_squared()) / blending
    total += exp(depth_inside)
    outward += (place - middle) * exp(depth_inside)
  }

  if total <= 1 { return behind }

  height = (ln(total) * blending).sqrt()
  facing = Vec3.of(outward / total, height).normalize_or_zero()
  lit = saturate(facing.dot(toward_light))
  bounced = saturate(facing.dot(vec3(0.7, 0.6, -0.3))) * 0.18
  mix(behind, 0.02 + 0.66 * lit + 0.3 * lit.powi(16) + bounced, smoothstep(0, 6, height))
}

fn with_stalk(behind: F32, place: Vec2) -> F32 {
  distance = min(
    distance_to_line(place, vec2(7, -50), vec2(9, -65)),
    distance_to_line(place, vec2(9, -65), vec2(17, -79)),
  )
  mix(0, behind, smoothstep(1.8, 2.8, distance))
}

fn with_leaf(behind: F32, place: Vec2) -> F32 {
  on_leaf = (place - vec2(-14, -67)).rotate(direction(-0.15))
  half_width = 10 * (1 - (on_leaf.x / 23).powi(2))
  rib = smoothstep(1.4, 0.4, on_leaf.y.abs()) * 0.35
  grey = if on_leaf.y < 0 { 0.5 + on_leaf.y * 0.025 } else { 0.08 + on_leaf.y * 0.02 }
  mix(grey + rib, behind, smoothstep(-0.5, 0.5, on_leaf.y.abs() - half_width))
}

test "the pear runs from soot to clear glass, with plenty of every grey between" {
  greys = painted().clarity.map(level => (F32(level) / 255).sqrt())
  expect greys.min() == 0 and greys.max() == 1
  for eighth in 0..8 {
    expect greys.count(grey => (grey * 8).floor() == F32(eighth)) > 200
  }
}
