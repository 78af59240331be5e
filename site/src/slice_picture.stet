// One row of the dish, seen from the side. The light comes down in beams, and each cell leaves a
// shadow on everything under it.
import browser
import graphics { Frame, Texture }
import shading { Camera2d, Quad, Rgb, Rgba, Vec2, black, fract, rgb, smoothstep, vec2 }
import ./closeup { slice_width }
import ./light
import ./scene { Scene, lamp_color, pigment }
import ./speck { Speck }
import ./spots

// This is how deep the water is drawn, in spots, and the camera adds a margin above and below.
const water_depth: F32 = 8

// A shadow is drawn green, and as though it had been cast twice, or it would be too faint to see.
const shadow = rgb(0.9, 1.1, 0.8) * (1 - 1 / F32(light.absorbed_divisor)).powi(2)

pub fn draw(canvas: HTMLCanvasElement, world: Scene) {
  Frame.new(canvas).render_to_screen(black, (edit pass) => {
    pass.camera = Camera2d {
      top_left: vec2(world.slice_at.x - slice_width / 2, -1.4),
      size: vec2(slice_width, water_depth + 2),
    }

    glass = world.under_lamp()
    pass.fill(pixel => beam(world, glass, pixel.position_2d()))
    pass.draw_quads(world.slice, :multiply, shadow_quad, (_, _) => shadow.opaque())
    pass.fill_with_alpha(:alpha, pixel => paper(world, pixel.position_2d()))
    pass.draw_quads(
      world.slice,
      :alpha,
      speck => Quad.square(from_the_side(speck), 0.4),
      (pixel, speck) => bead(speck, (pixel.uv * 2 - 1).length()),
    )
  })
}

// Most cells are near the surface, so that part is stretched.
fn from_the_side(speck: Speck) -> Vec2 { vec2(speck.at.x, speck.depth.sqrt() * water_depth) }

fn beam(world: Scene, glass: Texture, place: Vec2) -> Rgb {
  clarity = glass.load(place.x.to_int_clamped(), world.slice_at.y.to_int_clamped()).r
  strength = clarity * world.glare
  rounded = 1 - (fract(place.x) * 2 - 1).powi(6) * 0.35
  air = 1 + smoothstep(-0.3, -0.4, place.y) * 0.4
  (rgb(0.006, 0.018, 0.024) + lamp_color * (strength / (strength + 0.5) * rounded)) * air
}

fn shadow_quad(speck: Speck) -> Quad {
  (column, top) = (speck.at.x.floor() + 0.5, from_the_side(speck).y)
  Quad { center: vec2(column, top + water_depth), across: vec2(0.5, 0), down: vec2(0, water_depth) }
}

fn paper(world: Scene, place: Vec2) -> Rgba {
  grains = world.grains.sample(vec2(place.x, world.slice_at.y) / spots.across, mip_level: 2).r
  color = rgb(0.4, 0.36, 0.27).mix(rgb(0.03, 0.2, 0.02), min(grains, 1))
  color.with_alpha(smoothstep(0.2, 0.3, place.y - water_depth))
}

fn bead(speck: Speck, from_middle: F32) -> Rgba {
  color = if speck.is_sinking { rgb(0.8, 1, 0.7) } else { pigment(speck.energy) }
  rim = smoothstep(0.5, 0.85, from_middle)
  (color * (1 - rim * 0.75)).with_alpha(smoothstep(1, 0.8, from_middle))
}
