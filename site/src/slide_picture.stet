// The slide, held up to the lamp.
import browser
import graphics { Frame }
import shading { black, noise, rgb, smoothstep }
import ./dish_picture { camera }
import ./scene { Scene, lamp_color }
import ./spots

pub fn draw(canvas: HTMLCanvasElement, world: Scene) {
  Frame.new(canvas).render_to_screen(black, (edit pass) => {
    pass.camera = camera
    pass.fill(pixel => {
      place = pixel.position_2d()
      soot = rgb(0.014, 0.011, 0.008) * (0.5 + noise(place * 0.04) + noise(place * 0.5) * 0.3)
      glass = soot.mix(lamp_color, world.slide.sample(place / spots.across).r)

      // What's outside the dish is dimmed, since no cell can get there.
      beyond = (place - spots.center).length() - spots.dish_radius
      glass * (0.25 + 0.75 * smoothstep(1, -1, beyond))
    })
  })
}
