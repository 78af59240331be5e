// The world as it is on the GPU, which all of the pictures draw from.
import gpu
import graphics { Fragment, RenderPass, Sampler, Texture }
import shading { Camera2d, Quad, Rgb, Rgba, Vec2, gray, mix, rgb, smoothstep, vec2 }
import ./mind
import ./slide { Slide }
import ./snapshot { Snapshot, Speck, unpack_place, words_per_swimmer }
import ./spots

pub const lamp_color = rgb(1, 0.74, 0.36)
pub const dark_water = rgb(0.001, 0.004, 0.006)

const grain_pixels = 1536

// `grains` has how thickly the settled cells lie. `glare` is how bright the lamp is drawn, and
// `ahead` is the part of a tick that has passed since the snapshot.
pub type Scene {
  words: gpu.Buffer<u32>,
  pub readonly floor: Texture,
  pub readonly slide: Texture,
  pub readonly grains: Texture,
  pub readonly grain_count: Size = 0,
  slide_version: Int? = none,
  pub readonly glare: F32 = 1,
  pub time: F32 = 0,
  pub ahead: F32 = 0,
}

pub fn Scene.new() -> Scene {
  Scene {
    words: gpu.Buffer.of(List<u32>()),
    floor: graphics.create_writable_texture(spots.across, spots.across),
    slide: graphics.create_writable_texture(spots.across, spots.across),
    grains: graphics.create_writable_texture(grain_pixels, grain_pixels, sampler: Sampler {
      repeats: false,
    }),
  }
}

pub fn Scene.update(edit self, latest: Snapshot) {
  @words = gpu.Buffer.of(latest.swimmers)
  fill_with_levels(@floor, latest.floor)
  if not latest.new_grains.is_empty() { @add_grains(latest.new_grains) }

  // The cells get all of the flicker, but the screen follows it slowly, so that it never flashes.
  @glare = mix(@glare, latest.power, 0.04)
}

// A settled cell never moves, so it's drawn just once.
fn Scene.add_grains(edit self, places: [u32]) {
  @grains.redraw(none, (edit pass) => {
    pass.camera = Camera2d { top_left: Vec2.zero(), size: spots.center * 2 }
    pass.draw_quads(
      gpu.Buffer.of(places),
      :add,
      place => Quad.square(unpack_place(place), 0.3 + shading.random(place) * 0.25),
      (pixel, _) => gray(0.75).with_alpha(smoothstep(0.5, 0.3, (pixel.uv - 0.5).length())),
    )
  })

  @grain_count += places.size
}

pub fn Scene.show_slide(edit self, latest: Slide, version: Int) {
  if @slide_version == version { return }

  fill_with_levels(@slide, latest.clarity.map(level => F32(level) / 255))
  @slide_version = version
}

fn fill_with_levels(texture: Texture, levels: [F32]) {
  buffer = gpu.Buffer.of(levels)
  texture.fill((column, row) => gray(buffer.items()[row * spots.across + column]).opaque())
}

fn Scene.swimmer_count(self) -> Size { @words.size / words_per_swimmer }

// Draws the swimmers from the deepest up. `place` leaves one out by returning none, and `color` is
// given a point in its quad, from (-1, -1) to (1, 1).
pub inline fn Scene.draw_swimmers(
  self,
  edit pass: RenderPass,
  blend: graphics.Blend,
  place: pure fn(Speck) -> Quad?,
  color: pure fn(Speck, Vec2, Fragment) -> Rgba,
) {
  (camera, count) = (pass.camera, @swimmer_count())
  pass.draw(
    :triangle_strip,
    4,
    count,
    blend,
    (number, instance) => {
      speck = @speck(count - 1 - instance)
      quad = try place(speck)
      corner = vec2(F32(number % 2), F32(number / 2)) * 2 - 1
      (camera.project(quad.center + quad.across * corner.x + quad.down * corner.y), (speck, corner))
    },
    (pixel, (speck, point), _) => color(speck, point, pixel),
  )
}

fn Scene.speck(self, index: Int) -> Speck {
  (words, first) = (@words.items(), index * words_per_swimmer)
  speck = Speck.unpack(words[first], words[first + 1], words[first + 2])
  Speck { ..speck, at: speck.at + speck.heading * (speck.speed * @ahead) }
}

// A hungry cell is a thin blue-green, a fed one is leaf green, and an overexposed one turns gold.
pub fn pigment(energy: F32) -> Rgb {
  hungry = F32(mind.hungry_below) / mind.full_energy
  overexposed = F32(mind.overexposed_above) / mind.full_energy
  rgb(0.02, 0.3, 0.27)
    .mix(rgb(0.04, 0.5, 0.08), smoothstep(0, hungry * 1.6, energy))
    .mix(rgb(0.3, 0.68, 0.05), smoothstep(hungry * 1.6, overexposed, energy))
    .mix(rgb(0.95, 0.42, 0.04), smoothstep(overexposed - 0.02, overexposed + 0.06, energy))
}

// A cell glows mostly with the energy that it has stored. If it were lit by the slide alone, the
// picture would look sharp wherever the cells had swum.
pub fn Scene.shine_of(self, speck: Speck) -> F32 {
  light = max(speck.light * @glare, 0)
  0.025
    + speck.quirk * speck.quirk * 0.05
    + smoothstep(0.02, 0.6, speck.energy) * 0.8
    + 0.25 * light / (light + 0.9)
}
