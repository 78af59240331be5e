// Runs the world: it ticks 30 times a second, and is drawn on every frame.
import browser
import gpu
import graphics { Texture }
import ./darkroom { Darkroom }
import ./dish_picture
import ./drying_line
import ./lamp
import ./microscope_picture
import ./print_picture
import ./scene { Scene }
import ./slice_picture
import ./slide_picture
import ./studio

// A slow machine runs the world slowly, and doesn't fall ever further behind.
const most_ticks_per_frame = 3.0

const slow_pace = 0.2

pub type Picture = dish | slide | print | microscope | slice

pub var has_gpu: Bool? = none
pub var is_slow = false
var wants_hanging = false
var wants_fresh_dish = false
var canvases = Map<Picture, HTMLCanvasElement>()

pub fn show(picture: Picture, canvas: HTMLCanvasElement) { @canvases[picture] = canvas }

pub fn slow_down(is_slow: Bool) { @is_slow = is_slow }

// Hangs up the print after the next frame, and starts a fresh dish.
pub fn hang_up_print() { @wants_hanging = true }

// A browser may take its GPU away, as after a long sleep, and then have none for a while.
task find_gpu {
  loop {
    @has_gpu = await gpu.start()
    if @has_gpu == true {
      await gpu.lost()
      @has_gpu = none
    }

    await sleep(2s)
  }
}

task play {
  // The world isn't on the GPU, so it outlasts the loss of one.
  var room = fresh_dish()
  loop {
    await until @has_gpu == true
    await play_until_gpu_is_lost(edit room)
  }
}

fn play_until_gpu_is_lost(edit room: Darkroom) {
  var world = Scene.new()
  var last_frame = await Window.next_frame(), ticks_due = 1.0
  loop {
    now = await Window.next_frame()
    if @has_gpu != true { return }

    pace = if @is_slow { slow_pace } else { 1.0 }
    ticks = min((now - last_frame) / 1000 * lamp.ticks_per_second * pace, most_ticks_per_frame)
    last_frame = now
    ticks_due += ticks
    if ticks_due >= 1 {
      world.update(studio.advance(edit room, ticks_due.to_int_clamped(), world.grain_count))
    }

    ticks_due -= ticks_due.floor()
    world.time += F32(ticks) / lamp.ticks_per_second
    world.ahead = F32(ticks_due)
    world.show_slide(studio.slide, studio.slide_version)
    for picture, canvas in @canvases { draw(picture, canvas, world) }
    if replace(edit @wants_hanging, false) { hang(world.grains, world.grain_count) }
    if replace(edit @wants_fresh_dish, false) {
      (room, world, ticks_due) = (fresh_dish(), Scene.new(), 1.0)
    }
  }
}

// The dish is only emptied once its print is safely on the line.
action hang(grains: Texture, cells: Int) {
  skip if running

  @wants_fresh_dish = await drying_line.hang(grains, cells)
}

fn fresh_dish() -> Darkroom { darkroom.open(u32(Random.below(1_000_000)), studio.slide) }

fn draw(picture: Picture, canvas: HTMLCanvasElement, world: Scene) {
  graphics.resize_to_display(canvas)
  match picture {
    :dish => dish_picture.draw(canvas, world)
    :print => print_picture.draw(canvas, world.grains)
    :microscope => microscope_picture.draw(canvas, world)
    :slice => slice_picture.draw(canvas, world)
    :slide => slide_picture.draw(canvas, world)
  }
}
