// The visitor's hand: the tool that it holds, and what that does as it's moved over the dish.
import shading { Vec2, vec2 }
import ./closeup
import ./darkroom
import ./dish_picture { camera }
import ./kept_slide
import ./presses
import ./spots
import ./studio
import ./water

pub table Tool | label: Str | hint: Str {
  wipe         | "Wipe"     | "Draw on the dish to wipe soot off the slide, and let light in."
  soot         | "Soot"     | "Draw on the dish to put soot back, and shut the light out."
  stir         | "Stir"     | "Drag through the water to smear the picture, and watch it swim back."
  pour         | "Pour"     | "Hold the pointer down to pour in more cells."
  follow       | "Follow"   | "Touch the dish to put the cell there under the microscope."
}

pub var tool = Tool.wipe
pub var brush_radius = 3.0

// Where the hand is, while it's over the dish or the slide.
pub var place: Vec2? = none

type Grip = pointer(id: Int) | keys

// What's holding the tool down. A second finger is ignored, or a line would be drawn between the
// two.
var pressing: Grip? = none

// Whether this press has made a stroke yet. Any tool may be changed for a brush before it's lifted.
var has_painted = false

// How many spots an arrow key moves the hand, without Shift and with it.
const short_step: F32 = 2
const long_step: F32 = 8

// How far from the hand the tool has an effect.
pub live reach = match @tool {
  :wipe | :soot => @brush_radius
  :stir => F64(water.rod_reach) / 2
  :pour => F64(darkroom.drop_radius)
  :follow => F64(closeup.field_radius) / 2
}

task keep_pouring {
  run while @tool == :pour and @pressing is not none

  loop {
    await sleep(50ms)
    if @place is some(at) { studio.order(:visitor, :pour(at)) }
  }
}

pub fn pick_up(chosen: Tool) {
  claim identical(studio.drawing, old studio.drawing) and kept_slide.keep never called

  if chosen != :follow { presses.take_over() }
  @tool = chosen
}

pub fn resize_brush(radius: F64) { @brush_radius = radius }

pub fn press(event: PointerEvent) {
  if event.button == 0 { put_down(:pointer(event.id), place_of(event)) }
}

pub fn move(event: PointerEvent) { move_to(:pointer(event.id), place_of(event)) }

pub fn release(event: PointerEvent) { lift(:pointer(event.id)) }

// The arrows move the hand, and Space is its button.
pub fn press_key(event: KeyEvent) {
  if event.ctrl or event.alt or event.meta { return }

  at = @place else spots.center
  if event.key == " " {
    put_down(:keys, at)
  } else {
    step = (arrow(event.key) else return) * if event.shift { long_step } else { short_step }
    move_to(:keys, (at + step).max(Vec2.zero()).min(spots.center * 2))
  }

  event.prevent_default()
}

pub fn release_keys() { lift(:keys) }

pub fn leave() {
  if @pressing is none { @place = none }
}

// Whatever is done with any tool but a brush, the slide, Undo, Redo and the kept slide are as they
// were. That includes which step the artist's next stroke will belong to.
fn put_down(grip: Grip, at: Vec2) {
  claim if old @tool is not :wipe | :soot { identical(studio.drawing, old studio.drawing) }
  claim before kept_slide.keep(_) { @tool is :wipe | :soot }

  if @pressing is not none { return }

  if @tool != :follow { presses.take_over() }
  (@pressing, @place, @has_painted) = (grip, at, false)
  match @tool {
    :pour => studio.order(:visitor, :pour(at))
    :follow => studio.order(:visitor, :follow(at))
    :wipe | :soot | :stir => {}
  }

  drag(at, at)
}

fn move_to(grip: Grip, to: Vec2) {
  claim if old @tool is not :wipe | :soot { identical(studio.drawing, old studio.drawing) }
  claim before kept_slide.keep(_) { @tool is :wipe | :soot }

  if @pressing is some(holder) and holder != grip { return }

  if @pressing is not none { drag(@place else to, to) }
  @place = to
}

fn lift(grip: Grip) {
  claim identical(studio.drawing, old studio.drawing) and kept_slide.keep never called

  if @pressing == grip { @pressing = none }
}

fn drag(from: Vec2, to: Vec2) {
  claim if old @tool is not :wipe | :soot { identical(studio.drawing, old studio.drawing) }
  claim before kept_slide.keep(_) { @tool is :wipe | :soot }

  match @tool {
    :wipe => paint(from, to, 1)
    :soot => paint(from, to, 0)
    :stir => studio.order(:visitor, :stir(from, to))
    :pour | :follow => {}
  }
}

// All the strokes of one press are undone together.
fn paint(from: Vec2, to: Vec2, clarity: F32) {
  if not @has_painted { studio.begin_drawing() }
  @has_painted = true
  studio.stroke(:visitor, from, to, F32(@brush_radius), clarity)
}

fn place_of(event: PointerEvent) -> Vec2 {
  camera.top_left + vec2(F32(event.x), F32(event.y)) / F32(max(event.width, 1.0)) * camera.size
}

table arrow(key: Str) -> Vec2? {
  "ArrowLeft"  => vec2(-1, 0)
  "ArrowRight" => vec2(1, 0)
  "ArrowUp"    => vec2(0, -1)
  "ArrowDown"  => vec2(0, 1)
  else         => none
}
