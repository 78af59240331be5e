// The print, as it looks in daylight: green grains on a sheet of rag paper.
import browser
import gpu
import graphics { Frame, RenderPass, Texture }
import shading { Rgb, Vec2, black, exp, noise, rgb, smoothstep, vec2 }
import ./dish_picture { camera }
import ./spots

// How strongly dried chlorophyll absorbs red, green and blue.
const absorption = rgb(1.6, 0.75, 1.85)

const saved_pixels = 1200

// Lifting a print has to wait for the GPU. In a test's browser that takes no time, so the wait is a
// port, which a test can hold up.
pub port GpuWait {
  until_ready() within forever -> ready
}

pub data ShaderWait {}

pub ShaderWait is GpuWait {
  fn until_ready(self) -> GpuWait.until_ready {
    await gpu.compiled()
    :ready
  }
}

// A test's browser never fails to make a PNG, so that's a port too, which a test can have fail.
// Each pixel has four bytes.
pub port PngMaker {
  encode(pixels: [u8], side: Int) within forever -> png(List<u8>) | failed
}

pub data CanvasPngMaker {}

pub CanvasPngMaker is PngMaker {
  fn encode(self, pixels: [u8], side: Int) -> PngMaker.encode {
    {
      canvas = OffscreenCanvas(side, side)
      pen = canvas.get_context("2d") else panic("a new canvas has a 2D context")
      pen.put_image_data(ImageData(Uint8ClampedArray(pixels), side), 0, 0)
      picture = await canvas.convert_to_blob(type: "image/png")
      :png((await picture.array_buffer()).list())
    } catch _ {
      :failed
    }
  }
}

pub fn draw(canvas: HTMLCanvasElement, grains: Texture) {
  Frame.new(canvas).render_to_screen(black, (edit pass) => paint(edit pass, grains))
}

// It's none if the browser couldn't make the picture.
pub fn to_png(grains: Texture) -> List<u8>? {
  sheet = graphics.create_texture_by_drawing(
    saved_pixels,
    saved_pixels,
    black.opaque(),
    (edit pass) => paint(edit pass, grains),
  )
  _ = await GpuWait.until_ready()
  var bytes = List<u8>()
  for pixel in await sheet.read() { bytes.put_le32(pixel) }
  if await PngMaker.encode(bytes, saved_pixels) is :png(made) { made } else { none }
}

fn paint(edit pass: RenderPass, grains: Texture) {
  pass.camera = camera
  pass.fill(pixel => {
    place = pixel.position_2d()
    uv = place / spots.across

    // Some pigment bleeds out of the grains, and soaks unevenly into the paper round them.
    bleed = grains.sample(uv, mip_level: 3.2).r * (0.3 + noise(place * 0.6) * 0.4)
    pigment = pixel.sample(grains, uv).r + bleed + tide_mark(place)
    paper(place) * (absorption * -pigment).map(exp)
  })
}

fn paper(place: Vec2) -> Rgb {
  fibers = noise(place * vec2(2.6, 0.7)) + noise(place * vec2(0.8, 2.9)) + noise(place * 0.05) * 2
  rgb(0.86, 0.8, 0.64) * (0.93 + fibers * 0.035)
}

// The water leaves a faint stain, which is darkest at its edge.
fn tide_mark(place: Vec2) -> F32 {
  beyond = (place - spots.center).length() - spots.dish_radius + noise(place * 0.2) * 0.8 - 1
  smoothstep(0.3, -0.3, beyond) * (0.025 + 0.13 * exp(min(beyond, 0) * 0.7))
}
