// One cell and its neighbors, as they look through a microscope.
import browser
import gpu
import graphics { Frame, Texture }
import shading { Camera2d, Rgb, Vec2, black, noise, rgb, smoothstep, vec2 }
import ./portrait
import ./scene { Scene }
import ./speck { Speck }
import ./spots

const spots_in_view: F32 = 5

const sunlit_water = rgb(1.9, 1.7, 0.7)

pub fn draw(canvas: HTMLCanvasElement, world: Scene) {
  frame = Frame.new(canvas)
  size = vec2(1, F32(frame.height) / F32(frame.width)) * spots_in_view
  frame.render_to_screen(black, (edit pass) => {
    subject = (world.subject else return).moved(world.ahead)
    pass.camera = Camera2d { top_left: subject.at - size / 2, size }
    glass = world.under_lamp()
    pass.fill(pixel => backlight(world, glass, pixel.position_2d()))
    pass.draw_quads(
      world.neighbors,
      :alpha,
      neighbor => portrait.quad(neighbor.moved(world.ahead), 0.22),
      (pixel, neighbor) => portrait.color(neighbor, pixel.uv, blur(neighbor, subject), world.time),
    )

    // The rest of the field is dimmed, so that the subject stands out of a crowd.
    pass.fill_with_alpha(:alpha, pixel => {
      distance = (pixel.position_2d() - subject.at).length()
      rgb(0.002, 0.008, 0.008).with_alpha(0.45 + 0.5 * smoothstep(0.6, 3, distance))
    })

    pass.draw_quads(
      gpu.Buffer.of([subject]),
      :alpha,
      speck => portrait.quad(speck, 0.36),
      (pixel, speck) => portrait.color(speck, pixel.uv, 0, world.time),
    )
  })
}

fn backlight(world: Scene, glass: Texture, place: Vec2) -> Rgb {
  light = glass.sample(place / spots.across).r * world.glare

  // The mottling stays where it is, which shows how the subject is moving.
  mottling = 0.75 + noise(place * 1.3) * 0.35 + noise(place * 5) * 0.15
  rgb(0.01, 0.035, 0.045).mix(sunlit_water, light / (light + 0.8)) * mottling
}

// The focus is on the subject. Many cells crowd at the very surface, so their quirks spread them.
fn blur(neighbor: Speck, subject: Speck) -> F32 {
  min((neighbor.depth - subject.depth).abs() * 3 + neighbor.quirk * 1.1, 1)
}
