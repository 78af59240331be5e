// The dish from above. The room is dark, and the cells glow with the light that they've stored.
import browser
import graphics { Fragment, Frame, RenderPass, Texture }
import math { tau }
import shading {
  Camera2d, Rgb, Rgba, Vec2, black, direction, exp, noise, rgb, smoothstep, transparent, vec2,
}
import ./scene { Scene, pigment }
import ./speck { Speck }
import ./spots

// The picture is a little wider than the grid, to leave room for the glass.
pub const camera = Camera2d { top_left: vec2(-4, -4), size: vec2(200, 200) }

// This matches the page's background.
const bench = shading.srgb(0x0b0f0d)

const dark_water = rgb(0.001, 0.004, 0.006)
const settled_green = rgb(0.022, 0.05, 0.012)
const on_paper = rgb(1.25, 0.85, 0.22)
const through_algae = rgb(0.45, 0.7, 0.1)

pub fn draw(canvas: HTMLCanvasElement, world: Scene) {
  var frame = Frame.new(canvas)
  water = frame.render_to_texture(frame.width, frame.height, transparent, (edit pass) => {
    pass.camera = camera
    pass.fill(pixel => floor_color(world, pixel.position_2d()))
    draw_specks(edit pass, world)
  })

  glow = frame.render_to_texture(160, 160, transparent, (edit pass) => {
    pass.fill(pixel => blurred(pixel, water))
  })

  frame.render_to_screen(black, (edit pass) => {
    pass.camera = camera
    pass.fill(pixel => {
      light = pixel.sample(water, pixel.uv).rgb() + pixel.sample(glow, pixel.uv).rgb() * 0.22
      in_glass(develop(light), pixel.position_2d())
    })
  })
}

// The paper on the floor shows whatever light the cells have let by, and the print so far.
fn floor_color(world: Scene, place: Vec2) -> Rgb {
  light = max(world.floor.sample(place / spots.across).r - 0.045, 0) * world.glare.sqrt()
  ripple = noise(place * 0.07 + world.time * 0.15) + noise(place * 0.11 - world.time * 0.2)
  tint = through_algae.mix(on_paper, smoothstep(0.3, 1, light))
  lit = dark_water * (0.5 + ripple * 0.6) + tint * (light * light / (light + 0.6) * 0.45)
  lit.mix(settled_green, 1 - exp(-world.grains.sample(place / spots.across, mip_level: 1).r))
}

// Each speck is one triangle round its oval, which is quicker than so many tiny instances.
fn draw_specks(edit pass: RenderPass, world: Scene) {
  pass.draw(
    :triangles,
    3 * world.swimmer_count(),
    1,
    :alpha,
    (corner, _) => {
      speck = world.swimmer(corner / 3)
      point = direction(F32(corner % 3) * (tau / 3)) * 2
      (camera.project(on_oval(speck, point)), (speck_color(world, speck), point))
    },
    (_, (color, point), _) => {
      rounded = color.rgb() * (1.25 - point.length_squared() * 0.7)
      rounded.with_alpha(color.a * smoothstep(1, 0.5, point.length()))
    },
  )
}

// Stretches the unit circle over a speck. A fed cell is fatter, and a fast one is a streak.
fn on_oval(speck: Speck, point: Vec2) -> Vec2 {
  radius = 0.22 + speck.quirk * 0.1 + speck.energy * 0.3
  speck.at + (point * vec2((radius + speck.speed) * 1.2, radius)).rotate(speck.heading)
}

// A cell glows mostly with the energy that it has stored. If it were lit by the slide alone, the
// picture would look sharp wherever the cells had swum. A sinking one turns pale, and fades.
fn speck_color(world: Scene, speck: Speck) -> Rgba {
  if speck.is_sinking { return rgb(0.8, 1.2, 0.7).with_alpha(1 - speck.depth) }

  light = speck.light * world.glare
  glow = 0.025 + speck.quirk.powi(2) * 0.05 + smoothstep(0.02, 0.6, speck.energy) * 0.8
  (pigment(speck.energy) * (glow + 0.25 * light / (light + 0.9))).with_alpha(0.9)
}

const glow_samples = 32

// Turning by this much each time spreads samples evenly round a point.
const golden_angle: F32 = 2.4

fn blurred(pixel: Fragment, picture: Texture) -> Rgb {
  var sum = black
  for k in 0..glow_samples {
    offset = direction(F32(k) * golden_angle) * (0.03 * F32(k) / glow_samples)
    sum += pixel.sample(picture, pixel.uv + offset).rgb()
  }

  sum / glow_samples
}

// Lets bright colors fade gently to white, as they do on film.
fn develop(light: Rgb) -> Rgb { light.map(amount => 1 - exp(-amount * 1.25)) }

// Puts the dish's wall round the water, with a red safelight on one side and a pale gleam opposite.
fn in_glass(water: Rgb, place: Vec2) -> Rgb {
  beyond = (place - spots.center).length() - spots.dish_radius
  side = (place - spots.center).normalize_or_zero().dot(vec2(-0.6, -0.8))
  gleam = rgb(0.03, 0.045, 0.04)
    + rgb(0.45, 0.55, 0.5) * smoothstep(0.6, 1, side).powi(3)
    + rgb(0.4, 0.06, 0.025) * smoothstep(-0.4, -1, side).powi(2)
  edges = exp(-(beyond - 0.9).powi(2) * 12) * 0.6 + exp(-(beyond - 3.6).powi(2) * 14)
  glass = gleam * (0.12 + edges)
  water.mix(glass, smoothstep(0.3, 0.8, beyond)).mix(bench, smoothstep(3.8, 4.3, beyond))
}
