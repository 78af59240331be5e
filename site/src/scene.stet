// The world as it is on the GPU, which all of the pictures draw from.
import gpu
import graphics { Sampler, Texture }
import shading { Camera2d, Quad, Rgb, Vec2, gray, mix, rgb, smoothstep }
import ./mind
import ./slide { Slide }
import ./snapshot { Snapshot }
import ./speck { Speck, unpack_place, words_per_swimmer }
import ./spots

pub const lamp_color = rgb(1, 0.74, 0.36)

const grain_pixels = 1536

// `grains` has how thickly the settled cells lie. `glare` is how bright the lamp is drawn, and
// `ahead` is the part of a tick that has passed since the snapshot.
pub type Scene {
  words: gpu.Buffer<u32>,
  pub readonly floor: Texture,
  pub readonly slide: Texture,
  mask: Texture,
  is_masked: Bool = false,
  pub readonly grains: Texture,
  pub readonly grain_count: Size = 0,
  pub readonly subject: Speck? = none,
  pub readonly neighbors: gpu.Buffer<Speck>,
  pub readonly slice: gpu.Buffer<Speck>,
  pub readonly slice_at: Vec2 = spots.center,
  slide_version: Int? = none,
  pub readonly glare: F32 = 1,
  pub time: F32 = 0,
  pub ahead: F32 = 0,
}

pub fn Scene.new() -> Scene {
  Scene {
    words: gpu.Buffer.of(List<u32>()),
    neighbors: gpu.Buffer.of(List<Speck>()),
    slice: gpu.Buffer.of(List<Speck>()),
    floor: graphics.create_writable_texture(spots.across, spots.across),
    slide: graphics.create_writable_texture(spots.across, spots.across),
    mask: graphics.create_writable_texture(spots.across, spots.across),
    grains: graphics.create_writable_texture(grain_pixels, grain_pixels, sampler: Sampler {
      repeats: false,
    }),
  }
}

pub fn Scene.update(edit self, latest: Snapshot) {
  @words = gpu.Buffer.of(latest.swimmers)
  fill_with_levels(@floor, latest.floor)
  if not latest.new_grains.is_empty() { @add_grains(latest.new_grains) }

  @is_masked = latest.toning is not none
  if latest.toning is some(print) { fill_with_clarity(@mask, print.mask) }

  @subject = latest.closeup?.speck
  if latest.closeup is some(seen) {
    @neighbors = gpu.Buffer.of(seen.neighbors)
    (@slice, @slice_at) = (gpu.Buffer.of(seen.slice), seen.slice_at)
  } else {
    @slice = gpu.Buffer.of(List<Speck>())
  }

  // The cells get all of the flicker, but the screen follows it slowly, so that it never flashes.
  @glare = mix(@glare, latest.power, 0.04)
}

// A settled cell never moves, so it's drawn just once.
fn Scene.add_grains(edit self, places: [u32]) {
  @grains.redraw(none, (edit pass) => {
    pass.camera = Camera2d { top_left: Vec2.zero(), size: spots.center * 2 }
    pass.draw_quads(
      gpu.Buffer.of(places),
      :add,
      place => Quad.square(unpack_place(place), 0.3 + shading.random(place) * 0.25),
      (pixel, _) => gray(0.75).with_alpha(smoothstep(0.5, 0.3, (pixel.uv - 0.5).length())),
    )
  })

  @grain_count += places.size
}

pub fn Scene.show_slide(edit self, latest: Slide, version: Int) {
  if @slide_version == version { return }

  fill_with_clarity(@slide, latest)
  @slide_version = version
}

// What the lamp is shining through, which isn't the slide while a print is made in tones.
pub fn Scene.under_lamp(self) -> read Texture {
  if @is_masked { @mask } else { @slide }
}

fn fill_with_clarity(texture: Texture, glass: Slide) {
  fill_with_levels(texture, glass.clarity.map(level => F32(level) / 255))
}

fn fill_with_levels(texture: Texture, levels: [F32]) {
  buffer = gpu.Buffer.of(levels)
  texture.fill((column, row) => gray(buffer.items()[row * spots.across + column]).opaque())
}

pub fn Scene.swimmer_count(self) -> Size { @words.size / words_per_swimmer }

// They're counted from the deepest up, which is the order to draw them in.
pub fn Scene.swimmer(self, index: Int) -> Speck {
  (words, first) = (@words.items(), (@swimmer_count() - 1 - index) * words_per_swimmer)
  Speck.unpack(words[first], words[first + 1], words[first + 2]).moved(@ahead)
}

// A hungry cell is a thin blue-green, a fed one is leaf green, and an overexposed one turns gold.
pub fn pigment(energy: F32) -> Rgb {
  hungry = F32(mind.hungry_below) / mind.full_energy
  overexposed = F32(mind.overexposed_above) / mind.full_energy
  rgb(0.02, 0.3, 0.27)
    .mix(rgb(0.04, 0.5, 0.08), smoothstep(0, hungry * 1.6, energy))
    .mix(rgb(0.3, 0.68, 0.05), smoothstep(hungry * 1.6, overexposed, energy))
    .mix(rgb(0.95, 0.42, 0.04), smoothstep(overexposed - 0.02, overexposed + 0.06, energy))
}
