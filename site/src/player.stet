// Runs the world: it ticks 30 times a second, and is drawn on every frame.
import browser
import graphics
import ./changeover
import ./darkroom { Darkroom }
import ./dish_picture
import ./gpu_watch
import ./microscope_picture
import ./print_picture
import ./scene { Scene }
import ./slice_picture
import ./slide_picture
import ./studio
import ./timekeeper { Stride, Timekeeper }

pub type Picture = dish | slide | print | microscope | slice

pub var is_slow = false
var canvases = Map<Picture, HTMLCanvasElement>()

pub fn show(picture: Picture, canvas: HTMLCanvasElement) { @canvases[picture] = canvas }

pub fn slow_down(is_slow: Bool) { @is_slow = is_slow }

task play {
  // The world isn't on the GPU, so it outlasts the loss of one.
  var room = changeover.fresh_dish()
  loop {
    await until gpu_watch.has_gpu == true
    await play_until_gpu_is_lost(edit room)
  }
}

fn play_until_gpu_is_lost(edit room: Darkroom) {
  lost_before = gpu_watch.gpus_lost
  var world = Scene.new()
  var time = Timekeeper(await Window.next_frame())
  loop {
    now = await Window.next_frame()

    // A hidden tab may have a new GPU by its next frame, which can't draw the old one's Scene.
    if gpu_watch.gpus_lost != lost_before { return }

    move_on(edit room, edit world, time.stride_to(now, @is_slow))
    for picture, canvas in @canvases { draw(picture, canvas, world) }
    if changeover.is_ready {
      match await changeover.carry_out(edit room, edit world) {
        :new_dish => time.tick_soon()
        :same_dish => {}
        :gpu_lost => return
      }
    }
  }
}

fn move_on(edit room: Darkroom, edit world: Scene, stride: Stride) {
  if stride.ticks > 0 {
    world.update(studio.advance(edit room, stride.ticks, world.grain_count))
  }

  world.time += stride.seconds
  world.ahead = stride.ahead
  world.show_slide(studio.drawing.slide, studio.drawing.version)
}

fn draw(picture: Picture, canvas: HTMLCanvasElement, world: Scene) {
  graphics.resize_to_display(canvas)
  match picture {
    :dish => dish_picture.draw(canvas, world)
    :print => print_picture.draw(canvas, world.grains)
    :microscope => microscope_picture.draw(canvas, world)
    :slice => slice_picture.draw(canvas, world)
    :slide => slide_picture.draw(canvas, world)
  }
}
