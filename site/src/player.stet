// Runs the world: it ticks 30 times a second, and is drawn on every frame.
import browser
import gpu
import graphics { Texture }
import ./darkroom { Darkroom }
import ./dish_picture
import ./drying_line
import ./kept_slide
import ./microscope_picture
import ./print_picture
import ./scene { Scene }
import ./slice_picture
import ./slide_picture
import ./snapshot { Census }
import ./studio
import ./timekeeper { Stride, Timekeeper }

pub type Picture = dish | slide | print | microscope | slice

pub var has_gpu: Bool? = none
var gpus_lost = 0
pub var is_slow = false
pub var is_hanging = false
pub var is_fresh_dish_due = false
var canvases = Map<Picture, HTMLCanvasElement>()

pub fn show(picture: Picture, canvas: HTMLCanvasElement) { @canvases[picture] = canvas }

pub fn slow_down(is_slow: Bool) { @is_slow = is_slow }

// Hangs up the print once the last sinking cell has landed, and starts a fresh dish.
pub fn hang_up_print() {
  studio.stop_toning()
  studio.forget_empty_settle()
  @is_hanging = true
}

// Any print that's in the dish is hung up first, and stays whoever's it was.
pub fn ask_for_fresh_dish() {
  studio.stop_toning()
  studio.forget_empty_settle()
  if studio.has_print { hang_up_print() }
  @is_fresh_dish_due = true
}

// A browser may take its GPU away, as after a long sleep, and then have none for a while.
task find_gpu {
  loop {
    @has_gpu = await gpu.start()
    if @has_gpu == true {
      await gpu.lost()
      @has_gpu = none
      @gpus_lost += 1
    }

    await sleep(2s)
  }
}

task play {
  // The world isn't on the GPU, so it outlasts the loss of one.
  var room = fresh_dish()
  loop {
    await until @has_gpu == true
    await play_until_gpu_is_lost(edit room)
  }
}

fn play_until_gpu_is_lost(edit room: Darkroom) {
  lost_before = @gpus_lost
  var world = Scene.new()
  var time = Timekeeper(await Window.next_frame())
  loop {
    now = await Window.next_frame()

    // A hidden tab may have a new GPU by its next frame, which can't draw the old one's Scene.
    if @gpus_lost != lost_before { return }

    move_on(edit room, edit world, time.stride_to(now, @is_slow))
    for picture, canvas in @canvases { draw(picture, canvas, world) }
    if (@is_hanging or @is_fresh_dish_due) and not studio.is_settling {
      // The dish stands still meanwhile, and is only emptied once its print is safely on the line.
      is_hung = await hang(world.grains, world.grain_count) else return
      if is_hung or (@is_fresh_dish_due and world.grain_count == 0) {
        replace_dish(edit room, studio.census, world.grain_count)
        time.tick_soon()
      }

      // Only grains outlast a snapshot. A new Scene for blank paper would just make the glare jump.
      if is_hung { world = Scene.new() }
      (@is_hanging, @is_fresh_dish_due) = (false, false)
    }
  }
}

fn move_on(edit room: Darkroom, edit world: Scene, stride: Stride) {
  if stride.ticks > 0 {
    world.update(studio.advance(edit room, stride.ticks, world.grain_count))
  }

  world.time += stride.seconds
  world.ahead = stride.ahead
  world.show_slide(studio.drawing.slide, studio.drawing.version)
}

// Returns whether the print was hung, which blank paper isn't. It's none if the GPU is lost first,
// since a read from that would never end.
fn hang(grains: Texture, cells: Size) -> Bool? {
  if cells == 0 { return false }
  await race(
    () => some(await drying_line.hang(grains, cells)),
    () => {
      await until @has_gpu != true
      none
    },
  )
}

// This is the only way to be rid of a dish. Every cell that was let settle has to be on the line.
fn replace_dish(edit room: Darkroom, census: Census, cells_on_line: Int) {
  require census.settled + census.sinking == cells_on_line

  // A new dish changes nothing of the slide, Undo, Redo, the dials or the kept slide.
  claim identical((studio.drawing, studio.setting), old (studio.drawing, studio.setting))
  claim kept_slide.keep never called

  room = fresh_dish()
  studio.note_fresh_dish()

  // A drop or a stir that's still waiting for its tick would leave the new cells uneven.
  if @is_fresh_dish_due { studio.cancel_orders() }
}

fn fresh_dish() -> Darkroom {
  darkroom.open(u32(Random.below(1_000_000)), studio.drawing.slide)
}

fn draw(picture: Picture, canvas: HTMLCanvasElement, world: Scene) {
  graphics.resize_to_display(canvas)
  match picture {
    :dish => dish_picture.draw(canvas, world)
    :print => print_picture.draw(canvas, world.grains)
    :microscope => microscope_picture.draw(canvas, world)
    :slice => slice_picture.draw(canvas, world)
    :slide => slide_picture.draw(canvas, world)
  }
}
